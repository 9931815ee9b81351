import annotated { Annotated, Range, Span }
import ./model { Cell, Tag, text_of }
import ./samples { parsed, sentence }

test "spans gives each annotation's range and depth, in the order that they open" {
  expect sentence().spans() == [
    Span<Text> { annotation: "S", range: Range(0, 14), depth: 0 },
    Span<Text> { annotation: "D", range: Range(0, 3), depth: 1 },
    Span<Text> { annotation: "N", range: Range(4, 9), depth: 1 },
    Span<Text> { annotation: "V", range: Range(10, 14), depth: 1 },
  ]

  expect parsed("the café shut").spans().is_empty()
  expect parsed("").spans().is_empty()
}

// Reads each annotation's range off the events, by looking ahead from its open to its close.
fn rendered_spans(text: Annotated<Tag>) -> List<Span<Tag>> {
  events = text.render()
  depths = List.filled_by(
    events.size + 1,
    count => events[..count].count(event => event is :open(_))
      - events[..count].count(event => event is :close(_)),
  )
  offsets = List.filled_by(
    events.size + 1,
    count => events[..count].sum(event => if event is :text(plain) { plain.size } else { 0 }),
  )

  var spans = List<Span<Tag>>()
  for index, event in events {
    :open(annotation) = event else continue
    var after = index + 1
    while depths[after] > depths[index] { after += 1 }
    range = Range(offsets[index], offsets[after])
    spans.push(Span { annotation, range, depth: depths[index] })
  }

  spans
}

test "spans gives the annotations just as render opens and closes them" (cells: List<Cell>) {
  expect text_of(cells).spans() == rendered_spans(text_of(cells))
}

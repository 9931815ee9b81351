import annotated { Annotated, BadRange, Entry, Overlap, Range, Span }
import ./model { Cell, Stretch, Tag, expect_cells, offset_of, short_texts, text_of }
import ./samples { log_line, parsed, sentence }

test "spans gives each annotation's range and depth, in the order that they open" {
  expect sentence().spans() == [
    Span<Text> { annotation: "S", range: Range(0, 14), depth: 0 },
    Span<Text> { annotation: "D", range: Range(0, 3), depth: 1 },
    Span<Text> { annotation: "N", range: Range(4, 9), depth: 1 },
    Span<Text> { annotation: "V", range: Range(10, 14), depth: 1 },
  ]

  expect parsed("the café shut").spans().is_empty()
  expect parsed("").spans().is_empty()
}

// Reads each annotation's range off the events, by looking ahead from its open to its close.
fn rendered_spans(text: Annotated<Tag>) -> List<Span<Tag>> {
  events = text.render()
  depths = List.filled_by(
    events.size + 1,
    count => events[..count].count(event => event is :open(_))
      - events[..count].count(event => event is :close(_)),
  )
  offsets = List.filled_by(
    events.size + 1,
    count => events[..count].sum(event => if event is :text(plain) { plain.size } else { 0 }),
  )

  var spans = List<Span<Tag>>()
  for index, event in events {
    :open(annotation) = event else continue
    var after = index + 1
    while depths[after] > depths[index] { after += 1 }
    range = Range(offsets[index], offsets[after])
    spans.push(Span { annotation, range, depth: depths[index] })
  }

  spans
}

test "spans gives the annotations just as render opens and closes them" (cells: List<Cell>) {
  expect text_of(cells).spans() == rendered_spans(text_of(cells))
}

fn entry(annotation: Text, start: Int, end: Int) -> Entry<Text> {
  Entry { annotation, range: Range(start, end) }
}

test "a new annotation goes outside the old ones that it covers" {
  expect sentence().annotate_ranges([entry("VP", 10, 14), entry("NP", 0, 9)])
    == parsed("<S><NP><D>the</D> <N>café</N></NP> <VP><V>shut</V></VP></S>")
  expect log_line().annotate_ranges([entry("hit", 0, 11)])
    == parsed("<hit><red><b>error:</b> disk</red></hit> error")
}

test "entries nest by width and then by their order, and an empty one adds nothing" {
  entries = [entry("B", 0, 3), entry("C", 1, 2), entry("A", 0, 3), entry("D", 2, 2)]
  expect parsed("abcd").annotate_ranges(entries) == parsed("<B><A>a<C>b</C>c</A></B>d")
  expect parsed("").annotate_ranges([entry("A", 0, 0)]) == parsed("")
}

test "where an old annotation straddles an end, the new one is broken" {
  expect log_line().annotate_ranges([entry("hit", 3, 13)])
    == parsed("<red><b>err<hit>or:</hit></b><hit> disk</hit></red><hit> e</hit>rror")
}

test "the new annotations can go innermost" {
  expect log_line().annotate_ranges([entry("hit", 0, 11)], innermost: true)
    == parsed("<red><b><hit>error:</hit></b><hit> disk</hit></red> error")
}

test "every match can be highlighted" {
  hits = log_line().find_all("error").map(range => Entry<Text> { annotation: "hit", range })
  expect log_line().annotate_ranges(hits)
    == parsed("<red><b><hit>error</hit>:</b> disk</red> <hit>error</hit>")
}

test "a new annotation joins an equal one that it touches" {
  expect parsed("<N>a</N>bc").annotate_ranges([entry("N", 2, 3), entry("N", 1, 2)])
    == parsed("<N>abc</N>")
}

test "a bad range is reported before an overlap" {
  crossed = [entry("X", 0, 9), entry("Y", 4, 14)]
  expect sentence().annotate_ranges(crossed) fails Overlap { first: 0, second: 1 }
  expect sentence().annotate_ranges(crossed.reversed()) fails Overlap { first: 0, second: 1 }

  (start, end) = each((4, 8), (8, 8), (9, 4), (15, 15), (Int.min_value(), Int.max_value()))
  expect sentence()
    .annotate_ranges(crossed + [entry("Z", start, end), entry("W", 5, 99)]) fails BadRange {
      index: 2,
    }
}

test "the message for an overlap has both indexes, the lower first" {
  entries = [entry("X", 1, 3), entry("Y", 3, 4), entry("Z", 0, 2)]
  _ = parsed("abcd").annotate_ranges(entries) catch e {
    expect "{e}" == "ranges 0 and 2 overlap, and neither contains the other"
    return
  }

  panic("X and Z overlap")
}

test "putting a text's annotations on its string gives the text" (cells: List<Cell>) {
  expect_round_trip(text_of(cells))
  expect_round_trip(sentence())
}

fn expect_round_trip<A: Equal + Copy + Owned>(text: Annotated<A>) {
  expect Annotated<A>(text.plain).annotate_ranges(text.spans().map(span => span.entry())) == text
}

fn covers(range: Range, position: Int) -> Bool { range.start <= position < range.end }

fn contains(outer: Range, inner: Range) -> Bool {
  outer.start <= inner.start and inner.end <= outer.end
}

fn cross(first: Range, second: Range) -> Bool {
  max(first.start, second.start) < min(first.end, second.end)
    and not contains(first, second)
    and not contains(second, first)
}

// The model. On each character, each entry goes just inside the old tags that reach outside it.
fn annotated_cells(cells: [Cell], entries: [Entry<Tag>], innermost: Bool) -> List<Cell> {
  spans = rendered_spans(text_of(cells))
  widest_first = entries.sorted_by(entry => entry.range.start - entry.range.end)
  List.filled_by(cells.size, index => {
    position = offset_of(cells, index)
    olds = spans.filter(span => covers(span.range, position))
    var tags = copy cells[index].tags
    for placed, added in widest_first.filter(entry => covers(entry.range, position)) {
      outside = olds.count(span => innermost or not contains(added.range, span.range))
      tags.insert(outside + placed, added.annotation)
    }

    Cell { ..cells[index], tags }
  })
}

fn expect_put_on(cells: [Cell], entries: [Entry<Tag>], innermost: Bool) {
  annotated = text_of(cells).annotate_ranges(entries, innermost) catch Overlap(overlap) {
    expect overlap.first < overlap.second
    expect cross(entries[overlap.first].range, entries[overlap.second].range)
    return
  }

  expect not entries.any(first => entries.any(second => cross(first.range, second.range)))
  expect_cells(annotated, annotated_cells(cells, entries, innermost))
}

test "annotate_ranges agrees with the model" (
  cells: List<Cell>,
  drawn: List<(Tag, Stretch)>,
  innermost: Bool,
) {
  entries =
    drawn.map(((annotation, stretch)) => Entry { annotation, range: stretch.range_in(cells) })
  expect_put_on(cells, entries, innermost)

  // Most long lists overlap, so this also tries as much of the list as nests.
  var nesting = List<Entry<Tag>>()
  for added in entries {
    if not nesting.any(other => cross(added.range, other.range)) { nesting.push(added) }
  }

  expect_put_on(cells, nesting, innermost)
}

test "annotate_ranges agrees with the model on every short text, and breaks no old annotation" {
  cells = each(short_texts())
  ranges = [Range(0, 1), Range(0, 2), Range(0, 3), Range(1, 2), Range(1, 3), Range(2, 3)]
  innermost = each(false, true)
  for first in ranges {
    for second in ranges {
      link = Entry<Tag> { annotation: :link, range: first }
      expect_put_on(cells, [link, Entry { annotation: :red, range: second }], innermost)
      if cross(first, second) { continue }

      linked = text_of(cells).annotate_ranges([link, Entry { ..link, range: second }], innermost)
      expect linked.spans().filter(span => span.annotation != :link).map(span => span.entry())
        == text_of(cells).spans().map(span => span.entry())
    }
  }
}

test "unannotate takes the picked annotations off the whole text" {
  phrased = sentence().annotate_ranges([entry("VP", 10, 14), entry("NP", 0, 9)])
  expect phrased.unannotate(tag => tag == "NP" or tag == "VP") == sentence()
  expect parsed("<NP><N>a</N></NP><N>b</N>").unannotate(tag => tag == "NP") == parsed("<N>ab</N>")
  expect parsed("").unannotate(_ => true) == parsed("")
}

test "characters outside the range keep their annotations" {
  expect sentence().unannotate(tag => tag == "S", Range(4, 9))
    == parsed("<S><D>the</D> </S><N>café</N><S> <V>shut</V></S>")
}

test "clearing part of a highlight splits the annotations inside it, and no others" {
  (innermost, expected, phrases) = each(
    (false, "<NP>the </NP><hit><NP>heron</NP></hit>", 2),
    (true, "<NP>the <hit>heron</hit></NP>", 1),
  )

  lit = parsed("<NP>the heron</NP>").annotate_ranges([entry("hit", 0, 9)], innermost)
  cleared = lit.unannotate(tag => tag == "hit", Range(0, 4)) else panic("the range is valid")
  expect cleared == parsed(expected)
  expect cleared.spans().count(span => span.annotation == "NP") == phrases
}

test "clearing any part of an innermost highlight splits nothing that was there" {
  text = text_of(each(short_texts()))
  ranges = [Range(0, 1), Range(0, 2), Range(0, 3), Range(1, 2), Range(1, 3), Range(2, 3)]
  for range in ranges {
    lit = text.annotate_ranges([Entry<Tag> { annotation: :link, range }], innermost: true)
    for part in ranges {
      cleared = lit.unannotate(tag => tag == :link, part) else panic("the range is valid")
      expect cleared.spans().filter(span => span.annotation != :link) == text.spans()
    }
  }
}

test "unannotate gives none for a bad range" {
  bad = each(Range(9, 4), Range(4, 8), Range(8, 8), Range(0, 15), Range(Int.min_value(), 0))
  expect sentence().unannotate(tag => tag == "S", bad) is none
}

fn expect_taken_off(cells: [Cell], picked: [Tag], start: Int, end: Int) {
  stripped = cells.map(cell => Cell { ..cell, tags: cell.tags.filter(tag => not picked.has(tag)) })
  range = Range(offset_of(cells, start), offset_of(cells, end))
  edited = text_of(cells).unannotate(tag => picked.has(tag), range) else panic("the range is valid")
  expect_cells(edited, cells[..start] + stripped[start..end] + cells[end..])
  expect text_of(cells).unannotate(tag => picked.has(tag)) == text_of(stripped)
}

test "unannotate agrees with the model" (cells: List<Cell>, picked: List<Tag>, stretch: Stretch) {
  (start, end) = stretch.indexes(cells.size)
  expect_taken_off(cells, picked.first_items(2), start, end)
}

test "unannotate agrees with the model on every short text" {
  cells = each(short_texts())
  for end in 0..=cells.size {
    for start in 0..=end { expect_taken_off(cells, [:red], start, end) }
  }
}

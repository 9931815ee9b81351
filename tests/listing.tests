import annotated { Range, Span }
import ./model { Cell, rendered_spans, text_of }
import ./samples { parsed, sentence }

test "spans gives each annotation's range and depth, in the order that they open" {
  expect sentence().spans() == [
    Span<Text> { annotation: "S", range: Range(0, 14), depth: 0 },
    Span<Text> { annotation: "D", range: Range(0, 3), depth: 1 },
    Span<Text> { annotation: "N", range: Range(4, 9), depth: 1 },
    Span<Text> { annotation: "V", range: Range(10, 14), depth: 1 },
  ]

  expect parsed("the café shut").spans().is_empty()
  expect parsed("").spans().is_empty()
}

test "spans gives the annotations just as render opens and closes them" (cells: List<Cell>) {
  expect text_of(cells).spans() == rendered_spans(text_of(cells))
}

// The definitions behind the claims about listing annotations.

part of annotated

// The annotations of the spans that cover a position, in the list's order.
pub spec fn annotations_over<A: Equal + Copy + Owned>(spans: [Span<A>], position: Int) -> [A] {
  last = spans.last() else return []
  before = annotations_over(spans[..spans.size - 1], position)
  if last.range.covers(position) { before + [last.annotation] } else { before }
}

// Whether a range that opens later is either after this one or within it.
pub spec fn Range.nests_with(self, later: Range) -> Bool {
  @start <= later.start and (@end <= later.start or later.end <= @end)
}

// Whether the spans nest, and are in the order that they open.
pub spec fn spans_nest<A: Equal + Copy + Owned>(spans: [Span<A>]) -> Bool {
  every j in 0..spans.size {
    every i in 0..j { spans[i].range.nests_with(spans[j].range) }
  }
}

// Whether each span's depth is the number that are open when it opens.
pub spec fn have_their_depths<A: Equal + Copy + Owned>(spans: [Span<A>]) -> Bool {
  every i, span in spans {
    span.depth == annotations_over(spans[..i], span.range.start).size
  }
}

// Whether the span covers some text, and doesn't just carry on an annotation of the byte before it.
pub spec fn Annotated.opens(self, span: Span<A>) -> Bool {
  start = span.range.start
  0 <= start < span.range.end <= @plain.size
    and (start == 0 or span.depth >= common_depth(@layers()[start - 1], @layers()[start]))
}

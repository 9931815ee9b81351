// Lemmas that the proof in listing.stet cites.

part of annotated

proof fn same_spans_cover<A: Equal + Copy + Owned>(
  first: [Span<A>],
  at: Int,
  second: [Span<A>],
  other: Int,
) {
  require first.size == second.size
  require every i in 0..first.size {
    first[i].annotation == second[i].annotation
      and first[i].range.covers(at) == second[i].range.covers(other)
  }

  decreases first.size

  claim annotations_over(first, at) == annotations_over(second, other)

  if first.size > 0 {
    same_spans_cover(first[..first.size - 1], at, second[..first.size - 1], other)
  }
}

proof fn later_spans_miss<A: Equal + Copy + Owned>(spans: [Span<A>], count: Int, position: Int) {
  require 0 <= count <= spans.size,
    every i in count..spans.size { not spans[i].range.covers(position) }
  decreases spans.size

  claim annotations_over(spans, position) == annotations_over(spans[..count], position)

  if count < spans.size { later_spans_miss(spans[..spans.size - 1], count, position) }
}

// `after` is `before` with the innermost open span ended at `position`.
proof fn closing_keeps_listed<A: Equal + Copy + Owned>(
  text: Annotated<A>,
  before: [Span<A>],
  after: [Span<A>],
  open: [Size],
  closed: Size,
  position: Int,
) {
  require text.is_listed(before, open + [closed], position)
  require position < text.plain.size, text.plain.is_boundary(position)
  require every span in before { span.range.start < position }
  require after.size == before.size,
    every i, span in before {
      after[i].annotation == span.annotation
        and after[i].depth == span.depth
        and after[i].range.start == span.range.start
        and after[i].range.end == if i == closed { position } else { span.range.end }
    }

  claim text.is_listed(after, open, position)
  claim annotations_over(before, position)
    == annotations_over(after, position) + [before[closed].annotation]

  prove closed < before.size and before[closed].range.end == text.plain.size

  prove every i, span in after {
    span.depth == annotations_over(after[..i], span.range.start).size
  } by {
    same_spans_cover(before[..i], span.range.start, after[..i], span.range.start)
  }

  prove spans_nest(after)

  later_spans_miss(before, closed + 1, position)
}

// `after` is `before` with one more span, which opens at `position`.
proof fn opening_keeps_listed<A: Equal + Copy + Owned>(
  text: Annotated<A>,
  before: [Span<A>],
  was_open: [Size],
  after: [Span<A>],
  open: [Size],
  position: Int,
) {
  spec added = after[before.size]

  require after.size == before.size + 1, identical(after[..before.size], before)
  require open.size == was_open.size + 1,
    open[..was_open.size] == was_open,
    open[was_open.size] == before.size
  require text.is_listed(before, was_open, position), text.plain.is_boundary(position)
  require added.range.start == position, added.range.end == text.plain.size, text.opens(added)
  require added.depth == was_open.size, was_open.size == annotations_over(before, position).size

  claim text.is_listed(after, open, position)
  claim annotations_over(after, position) == annotations_over(before, position) + [added.annotation]
}

proof fn run_opens<A: Equal + Copy + Owned>(text: Annotated<A>, index: Int, span: Span<A>) {
  require 0 <= index < text.runs.size, span.depth >= text.runs[index].kept
  require span.range.start == text.runs[index].start, span.range.end == text.plain.size

  claim text.opens(span)

  spec start = span.range.start
  run_is_uniform(text, index, start, start + 1)
  if index > 0 { run_is_uniform(text, index - 1, start - 1, start) }
}

// Spans that are right at the start of a run are right up to its end.
proof fn run_keeps_listed<A: Equal + Copy + Owned>(
  text: Annotated<A>,
  spans: [Span<A>],
  open: [Size],
  index: Int,
  end: Int,
) {
  spec start = text.runs[index].start

  require 0 <= index < text.runs.size, text.is_listed(spans, open, start)
  require end
    == if index + 1 < text.runs.size { text.runs[index + 1].start } else { text.plain.size }
  require annotations_over(spans, start) == open_after(text.runs[..index + 1])

  claim text.is_listed(spans, open, end)
  claim every span in spans { span.range.start < end }
  claim if end < text.plain.size {
    annotations_over(spans, end) == annotations_over(spans, start)
  }

  run_is_uniform(text, index, start, end)
  prove every at in start..text.plain.size {
    annotations_over(spans, at) == annotations_over(spans, start)
  } by {
    same_spans_cover(spans, at, spans, start)
  }
}

// Lists a text's annotations, each with its range and depth.

part of annotated

// An annotation of a text, from where `render` opens it to where it closes it. Its depth is the
// number of annotations around it.
pub data Span<A: Equal + Copy + Owned> { annotation: A, range: Range, depth: Size }

// Returns the entry that would put this annotation back.
pub fn Span.entry(self) -> Entry<A> { Entry { annotation: @annotation, range: @range } }

// Returns the text's annotations, in the order that they open.
pub fn Annotated.spans(self) -> List<Span<A>> {
  claim every position, layer in @layers() { annotations_over(result, position) == layer }
  claim spans_nest(result) and have_their_depths(result)
  claim every span in result { @is_range(span.range.start, span.range.end) and @opens(span) }

  // This lets a proof compare the spans of two texts whose runs are alike.
  claim as_listed(result) == listing(@runs, @plain.size)

  // `open` holds indexes in `spans`. A span lasts to the end of the text until a run closes it.
  var spans = List<Span<A>>(), open = List<Size>()
  for index, run in @runs {
    spec done = if index < @runs.size { @runs[index].start } else { @plain.size }

    invariant @is_listed(spans, open, done)
    invariant every span in spans { span.range.start < done }
    invariant as_listed(spans) == listing(@runs[..index], @plain.size)
    invariant if index < @runs.size {
      annotations_over(spans, done) == open_after(@runs[..index])
        and open.size == open_after(@runs[..index]).size
    }

    while open.size > run.kept and open.pop() is some(closed) {
      invariant @is_listed(spans, open, run.start)
      invariant every span in spans { span.range.start < run.start }
      invariant run.kept <= open.size <= open_after(@runs[..index]).size
      invariant annotations_over(spans, run.start) == open_after(@runs[..index])[..open.size]
      invariant as_listed(spans)
        == closed_at(listing(@runs[..index], @plain.size), open.size, run.start, @plain.size)

      spec before = spans
      spans[closed].range.end = run.start
      proof closing_keeps_listed(self, before, spans, open, closed, run.start)
    }

    for count, annotation in run.opened {
      invariant @is_listed(spans, open, run.start) and open.size == run.kept + count
      invariant annotations_over(spans, run.start)
        == open_after(@runs[..index])[..run.kept] + run.opened[..count]
      invariant as_listed(spans)
        == closed_at(listing(@runs[..index], @plain.size), run.kept, run.start, @plain.size)
          + opened_by(run, count, @plain.size)

      spec before = spans
      spec was_open = open
      spans.push(Span { annotation, range: Range(run.start, @plain.size), depth: open.size })
      open.push(spans.size - 1)
      proof run_opens(self, index, spans[spans.size - 1])
      proof opening_keeps_listed(self, before, was_open, spans, open, run.start)
    }

    proof run_keeps_listed(self, spans, open, index, @run_end(index))
  }

  spans
}

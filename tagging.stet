// Lists a text's annotations, puts more on and takes some off, all by range.

part of annotated

// An annotation of a text, from where `render` opens it to where it closes it. Its depth is the
// number of annotations around it.
pub data Span<A: Equal + Copy + Owned> { annotation: A, range: Range, depth: Size }

// Returns the text's annotations, in the order that they open.
pub fn Annotated.spans(self) -> List<Span<A>> {
  // `open` holds indexes in `spans`. A span lasts to the end of the text until a run closes it.
  var spans = List<Span<A>>(), open = List<Size>()
  for run in @runs {
    while open.size > run.kept and open.pop() is some(closed) {
      spans[closed].range.end = run.start
    }

    for annotation in run.opened {
      spans.push(Span { annotation, range: Range(run.start, @plain.size), depth: open.size })
      open.push(spans.size - 1)
    }
  }

  spans
}

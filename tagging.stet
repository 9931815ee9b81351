// Lists a text's annotations, puts more on and takes some off, all by range.

part of annotated

// An annotation of a text, from where `render` opens it to where it closes it. Its depth is the
// number of annotations around it.
pub data Span<A: Equal + Copy + Owned> { annotation: A, range: Range, depth: Size }

// An annotation to put on a range.
pub data Entry<A: Equal + Copy + Owned> { annotation: A, range: Range }

// Returns the entry that would put this annotation back.
pub fn Span.entry(self) -> Entry<A> { Entry { annotation: @annotation, range: @range } }

// The entries at these indexes overlap, and neither contains the other. The lower index is first.
pub data Overlap { first: Size, second: Size }

Overlap is Shown {
  fn text(self) -> Text {
    "ranges {@first} and {@second} overlap, and neither contains the other"
  }
}

// Returns the text's annotations, in the order that they open.
pub fn Annotated.spans(self) -> List<Span<A>> {
  claim every position, layer in @layers() { annotations_over(result, position) == layer }
  claim spans_nest(result) and have_their_depths(result)
  claim every span in result { @is_range(span.range.start, span.range.end) and @opens(span) }

  // This lets a proof compare the spans of two texts whose runs are alike.
  claim as_listed(result) == listing(@runs, @plain.size)

  // `open` holds indexes in `spans`. A span lasts to the end of the text until a run closes it.
  var spans = List<Span<A>>(), open = List<Size>()
  for index, run in @runs {
    spec done = if index < @runs.size { @runs[index].start } else { @plain.size }

    invariant @is_listed(spans, open, done)
    invariant every span in spans { span.range.start < done }
    invariant as_listed(spans) == listing(@runs[..index], @plain.size)
    invariant if index < @runs.size {
      annotations_over(spans, done) == open_after(@runs[..index])
        and open.size == open_after(@runs[..index]).size
    }

    while open.size > run.kept and open.pop() is some(closed) {
      invariant @is_listed(spans, open, run.start)
      invariant every span in spans { span.range.start < run.start }
      invariant run.kept <= open.size <= open_after(@runs[..index]).size
      invariant annotations_over(spans, run.start) == open_after(@runs[..index])[..open.size]
      invariant as_listed(spans)
        == closed_at(listing(@runs[..index], @plain.size), open.size, run.start, @plain.size)

      spec before = spans
      spans[closed].range.end = run.start
      proof closing_keeps_listed(self, before, spans, open, closed, run.start)
    }

    for count, annotation in run.opened {
      invariant @is_listed(spans, open, run.start) and open.size == run.kept + count
      invariant annotations_over(spans, run.start)
        == open_after(@runs[..index])[..run.kept] + run.opened[..count]
      invariant as_listed(spans)
        == closed_at(listing(@runs[..index], @plain.size), run.kept, run.start, @plain.size)
          + opened_by(run, count, @plain.size)

      spec before = spans
      spec was_open = open
      spans.push(Span { annotation, range: Range(run.start, @plain.size), depth: open.size })
      open.push(spans.size - 1)
      proof run_opens(self, index, spans[spans.size - 1])
      proof opening_keeps_listed(self, before, was_open, spans, open, run.start)
    }

    proof run_keeps_listed(self, spans, open, index, @run_end(index))
  }

  spans
}

// Returns a copy that has each entry's annotation on its range. The entries may come in any order,
// and may nest: the wider is outside, or if their ranges are the same, the earlier.
//
// A new annotation goes inside the old ones that reach outside its range, and outside the rest.
// With `innermost`, it goes inside them all. Either way it's broken in pieces where an old one
// would be.
pub fn Annotated.annotate_ranges(self, entries: [Entry<A>], innermost: Bool = false) -> Annotated<A>
    fails BadRange | Overlap {
  spec are_valid = every entry in entries { @is_range(entry.range.start, entry.range.end) }
  claim succeeds == (are_valid and none_cross(entries))
  claim if fails BadRange { index } { @is_first_bad(entries.map(entry => entry.range), index) }
  claim if fails Overlap { first, second } {
    are_valid
      and first < second < entries.size
      and entries[first].range.crosses(entries[second].range)
  }

  claim if succeeds { result.plain == @plain }
  claim if succeeds {
    olds = entries_of(@spans())
    news = in_order(entries, opening_order(entries))
    every position, layer in result.layers() {
      layer == interleaved(covering(olds, position), covering(news, position), innermost)
    }
  }

  @check_ranges(entries, entry => entry.range)
  order = opening_order(entries)
  if find_overlap(entries, order) is some(overlap) { fail overlap }
  existing = @spans().map(span => span.entry())
  added = order.map(index => entries[index])
  prove entries_nest(added, @plain)
  interleave_text(@plain, existing, added, innermost)
}

// Putting annotations on leaves each character with all that it had, in the same order.
pub proof fn old_annotations_are_kept<A: Equal + Copy + Owned>(
  text: Annotated<A>,
  entries: [Entry<A>],
  innermost: Bool,
) {
  claim if text.annotate_ranges(entries, innermost) returns annotated {
    every position, layer in text.layers() { is_subsequence(layer, annotated.layers()[position]) }
  }

  if text.annotate_ranges(entries, innermost) returns annotated {
    spec olds = entries_of(text.spans())
    spec news = in_order(entries, opening_order(entries))
    prove every position, layer in text.layers() {
      is_subsequence(layer, annotated.layers()[position])
    } by {
      covering_spans(text.spans(), position)
      interleaved_has_olds(covering(olds, position), covering(news, position), innermost)
    }
  }
}

// Putting annotations on never breaks an old one: it still stays open across all of its range.
pub proof fn old_annotations_stay_whole<A: Equal + Copy + Owned>(
  text: Annotated<A>,
  entries: [Entry<A>],
  innermost: Bool,
) {
  claim if text.annotate_ranges(entries, innermost) returns annotated {
    every span in text.spans() {
      shared(annotated.layers()[span.range.start..span.range.end]).has(span.annotation)
    }
  }

  if text.annotate_ranges(entries, innermost) returns annotated {
    spec olds = entries_of(text.spans())
    spec news = in_order(entries, opening_order(entries))
    prove entries_nest(olds, text.plain) and entries_nest(news, text.plain)
    prove every index, span in text.spans() {
      shared(annotated.layers()[span.range.start..span.range.end]).has(span.annotation)
    } by {
      stays_whole(annotated.layers(), text.plain, olds, index, news, innermost)
    }
  }
}

// Putting a text's annotations on its stripped string gives an equal text.
pub proof fn spans_rebuild_the_text<A: Equal + Copy + Owned>(text: Annotated<A>, innermost: Bool) {
  spec entries = text.spans().map(span => span.entry())
  spec stripped = Annotated<A>.new(text.plain)
  claim not (stripped.annotate_ranges(entries, innermost) fails _)
  claim if stripped.annotate_ranges(entries, innermost) returns rebuilt { rebuilt == text }

  prove entries == entries_of(text.spans())
  prove none_cross(entries)
  if stripped.annotate_ranges(entries, innermost) returns rebuilt {
    nested_entries_keep_their_order(entries, text.plain, opening_order(entries))
    prove every position, layer in text.layers() { rebuilt.layers()[position] == layer } by {
      covering_spans(stripped.spans(), position)
      interleaved_without_olds(covering(entries, position), innermost)
    }

    equal_means_same_content(rebuilt, text)
  }
}

// Returns a copy in which each character in `range`, or in the whole text if that's left out, has
// lost the annotations that `is_picked` picks. It returns none if `slice` would refuse the range.
pub fn Annotated.unannotate(
  self,
  is_picked: pure fn(A) -> Bool,
  range: Range? = none,
) -> Annotated<A>? {
  spec start = range?.start else 0
  spec end = range?.end else @plain.size
  claim (result is not none) == @is_range(start, end)
  claim if result is some(edited) {
    before = @layers()
    edited.plain == @plain
      and edited.layers()
        == before[..start] + unpicked_layers(before[start..end], is_picked) + before[end..]
  }

  within = range else Range(0, @plain.size)
  if not @can_slice(within) { return none }
  if within.start == within.end { return self }

  var reader = Reader<A> {}
  var edited = @excerpt(edit reader, 0, within.start)
  edited.append_unpicked(self, edit reader, within.start, within.end, is_picked)
  edited.append_range(self, edit reader, within.end, @plain.size)
  edited
}

// Appends start..end of `source`, without the picked annotations. The reader mustn't have passed
// `start`.
inline fn Annotated.append_unpicked(
  edit self,
  source: Annotated<A>,
  edit reader: Reader<A>,
  start: Int,
  end: Int,
  is_picked: pure fn(A) -> Bool,
) {
  spec is_ready =
    source.is_range(start, end) and (old reader).can_continue(old self, source.runs, start)
  claim if is_ready { reader.can_continue(self, source.runs, end) }
  claim if is_ready { @plain == old @plain + source.plain.bytes[start..end] }
  claim if is_ready {
    @layers() == (old self).layers() + unpicked_layers(source.layers()[start..end], is_picked)
  }

  // Across each end of the range, only the annotations outside the first picked one stay open.
  reader.written = reader.open[..reader.written].find_where(is_picked) else reader.written

  // Of the reader's first n annotations, left[n] aren't picked.
  var left = List.filled_by(reader.written + 1, count => count), at = start
  while at < end {
    decreases end - at
    invariant if is_ready {
      start <= at <= end and source.plain.is_boundary(at) and reader.can_reach(source.runs, at)
    }

    invariant left.size == reader.written + 1
    invariant every n, count in left { count == unpicked(reader.open[..n], is_picked).size }
    invariant if is_ready {
      unpicked(reader.open[..reader.written], is_picked).is_prefix_of(@open_at_end)
    }

    invariant if is_ready { @plain == old @plain + source.plain.bytes[start..at] }
    invariant if is_ready {
      @layers() == (old self).layers() + unpicked_layers(source.layers()[start..at], is_picked)
    }

    reader.seek(source.runs, at)
    left.truncate(reader.written + 1)
    kept = left[reader.written]
    var opened = List<A>()
    for depth in reader.written..reader.open.size {
      invariant left.size == depth + 1
      invariant every n, count in left { count == unpicked(reader.open[..n], is_picked).size }
      invariant unpicked(reader.open[..depth], is_picked)
        == unpicked(reader.open[..reader.written], is_picked) + opened

      if not is_picked(reader.open[depth]) { opened.push(reader.open[depth]) }
      left.push(kept + opened.size)
    }

    stop = min(end, source.run_end(reader.next_run - 1))
    proof if is_ready { run_is_uniform(source, reader.next_run - 1, at, stop) }
    @push_run(source.plain[at..stop], kept, opened)
    reader.written = reader.open.size
    at = stop
  }

  spec written = reader.open[..reader.written]
  reader.written = reader.open[..reader.written].find_where(is_picked) else reader.written
  proof unpicked_keeps_prefix(written, reader.written, is_picked)
}

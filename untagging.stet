// Takes annotations off a range of a text.

part of annotated

// Returns a copy in which each character in `range`, or in the whole text if that's left out, has
// lost the annotations that `is_picked` picks. It returns none if `slice` would refuse the range.
pub fn Annotated.unannotate(
  self,
  is_picked: pure fn(A) -> Bool,
  range: Range? = none,
) -> Annotated<A>? {
  spec start = range?.start else 0
  spec end = range?.end else @plain.size
  claim (result is not none) == @is_range(start, end)
  claim if result is some(edited) {
    before = @layers()
    edited.plain == @plain
      and edited.layers()
        == before[..start] + unpicked_layers(before[start..end], is_picked) + before[end..]
  }

  within = range else Range(0, @plain.size)
  if not @can_slice(within) { return none }
  if within.start == within.end { return self }

  var reader = Reader<A> {}
  var edited = @excerpt(edit reader, 0, within.start)
  edited.append_unpicked(self, edit reader, within.start, within.end, is_picked)
  edited.append_range(self, edit reader, within.end, @plain.size)
  edited
}

// Appends start..end of `source`, without the picked annotations. The reader mustn't have passed
// `start`.
inline fn Annotated.append_unpicked(
  edit self,
  source: Annotated<A>,
  edit reader: Reader<A>,
  start: Int,
  end: Int,
  is_picked: pure fn(A) -> Bool,
) {
  spec is_ready =
    source.is_range(start, end) and (old reader).can_continue(old self, source.runs, start)
  claim if is_ready { reader.can_continue(self, source.runs, end) }
  claim if is_ready { @plain == old @plain + source.plain.bytes[start..end] }
  claim if is_ready {
    @layers() == (old self).layers() + unpicked_layers(source.layers()[start..end], is_picked)
  }

  reader.cross_range_edge(is_picked)

  // Of the reader's first n annotations, unpicked_counts[n] aren't picked.
  var unpicked_counts = List.filled_by(reader.written + 1, count => count), at = start
  while at < end {
    decreases end - at
    invariant if is_ready {
      start <= at <= end and source.plain.is_boundary(at) and reader.can_reach(source.runs, at)
    }

    invariant unpicked_counts.size == reader.written + 1
    invariant every n, count in unpicked_counts {
      count == unpicked(reader.open[..n], is_picked).size
    }

    invariant if is_ready {
      unpicked(reader.open[..reader.written], is_picked).is_prefix_of(@open_at_end)
    }

    invariant if is_ready { @plain == old @plain + source.plain.bytes[start..at] }
    invariant if is_ready {
      @layers() == (old self).layers() + unpicked_layers(source.layers()[start..at], is_picked)
    }

    reader.seek(source.runs, at)
    unpicked_counts.truncate(reader.written + 1)
    kept = unpicked_counts[reader.written]
    var opened = List<A>()
    for depth in reader.written..reader.open.size {
      invariant unpicked_counts.size == depth + 1
      invariant every n, count in unpicked_counts {
        count == unpicked(reader.open[..n], is_picked).size
      }

      invariant unpicked(reader.open[..depth], is_picked)
        == unpicked(reader.open[..reader.written], is_picked) + opened

      if not is_picked(reader.open[depth]) { opened.push(reader.open[depth]) }
      unpicked_counts.push(kept + opened.size)
    }

    stop = min(end, source.run_end(reader.next_run - 1))
    proof if is_ready { run_is_uniform(source, reader.next_run - 1, at, stop) }
    @push_run(source.plain[at..stop], kept, opened)
    reader.written = reader.open.size
    at = stop
  }

  spec written = reader.open[..reader.written]
  reader.cross_range_edge(is_picked)
  proof unpicked_keeps_prefix(written, reader.written, is_picked)
}

// Call this at each edge of the range that's being untagged. A picked annotation is on just one
// side of that edge, so only those outside the first picked one can stay open across it.
inline fn Reader.cross_range_edge(edit self, is_picked: pure fn(A) -> Bool) {
  @written = @open[..@written].find_where(is_picked) else @written
}

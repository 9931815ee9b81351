// Reads a text's runs from left to right, and copies ranges of them to another text. Cutting,
// replacing and untagging are all built on this.

part of annotated

// A place in a text's runs. It only moves forward, so an edit that makes many cuts with one reader
// replays each run once.
type Reader<A: Equal + Copy + Owned> {
  next_run: Size = 0,
  // The annotations of the run before next_run.
  open: List<A> = [],
  // How many of those are already open in the text that's being written.
  written: Size = 0,
} where written <= open.size

// Moves to the run that holds `position`.
fn Reader.seek(edit self, runs: [Run<A>], position: Int) {
  spec is_ready = (old self).can_reach(runs, position)
  claim if is_ready { @is_at(runs, position) }
  claim @written <= old @written and @open[..@written] == (old @open)[..@written]

  while @next_run < runs.size and runs[@next_run].start <= position {
    run = runs[@next_run]
    @written = min(@written, run.kept)
    @open.truncate(run.kept)
    @open.extend(run.opened)
    @next_run += 1
  }
}

// Returns start..end as a text of its own. The reader mustn't have passed `start`.
inline fn Annotated.excerpt(self, edit reader: Reader<A>, start: Int, end: Int) -> Annotated<A> {
  claim if @is_range(start, end) and (old reader).can_reach(@runs, start) {
    result.is_range_of(self, start, end) and reader.can_continue(result, @runs, end)
  }

  var excerpt = Annotated<A>.new()
  reader.written = 0
  excerpt.append_range(self, edit reader, start, end)
  excerpt
}

// Appends start..end of `source`, whose reader mustn't have passed `start`.
inline fn Annotated.append_range(
  edit self,
  source: Annotated<A>,
  edit reader: Reader<A>,
  start: Int,
  end: Int,
) {
  spec is_ready =
    source.is_range(start, end) and (old reader).can_continue(old self, source.runs, start)
  require end <= source.plain.size
  claim if is_ready { reader.can_continue(self, source.runs, end) }
  claim if is_ready { @plain == old @plain + source.plain.bytes[start..end] }
  claim if is_ready {
    @layers() == (old self).layers() + source.layers()[start..end]
  }

  var at = start
  while at < end {
    decreases end - at
    invariant if is_ready { reader.can_continue(self, source.runs, at) }

    // The string and the annotations of start..at have been copied.
    invariant if is_ready { @plain == old @plain + source.plain.bytes[start..at] }
    invariant if is_ready {
      @layers() == (old self).layers() + source.layers()[start..at]
    }

    reader.seek(source.runs, at)
    stop = min(end, source.run_end(reader.next_run - 1))
    proof if is_ready { run_is_uniform(source, reader.next_run - 1, at, stop) }
    @push_run(source.plain[at..stop], reader.written, reader.open[reader.written..])
    reader.written = reader.open.size
    at = stop
  }
}

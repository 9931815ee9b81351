// Replaces parts of annotated text.
//
// A replacement keeps its own annotations, and goes inside those that enclose all of the text that
// it replaces. So an annotation never spreads over text that stands for something it didn't cover.
// One that goes in as it is has only its own.

part of annotated

// Replaces each occurrence of `part`, as Str.replace does. Matches are found from left to right,
// whatever annotations they cross, and don't overlap. An empty `part` matches nowhere.
pub fn Annotated.replace(self, part: Str, by: Annotated<A>) -> Annotated<A> {
  claim result.plain == @plain.replace(part, by.plain)
  claim result.layers() == replaced_layers(@plain, @layers(), part, by.layers())

  var replaced = Annotated<A>.new(), reader = Reader<A> {}, copied = 0
  while not part.is_empty() and @plain.bytes[copied..].find_bytes(part) is some(distance) {
    invariant @plain.is_boundary(copied)
    invariant reader.can_continue(replaced, @runs, copied)
    invariant replaced.plain.bytes + @plain.bytes[copied..].replace(part, by.plain)
      == @plain.bytes.replace(part, by.plain)
    invariant replaced.layers()
        + replaced_layers(@plain.bytes[copied..], @layers()[copied..], part, by.layers())
      == replaced_layers(@plain, @layers(), part, by.layers())

    start = copied + distance
    replaced.append_range(self, edit reader, copied, start)
    copied = start + part.size
    replaced.append_replacement(self, edit reader, start, copied, by)
  }

  replaced.append_range(self, edit reader, copied, @plain.size)
  replaced
}

// Replaces the first occurrence of `part`, as Str.replace_first does.
pub fn Annotated.replace_first(self, part: Str, by: Annotated<A>) -> Annotated<A> {
  claim result.plain == @plain.replace_first(part, by.plain)
  claim if not part.is_empty() and @find(part) is some(start) {
    result.is_splice_of(self, start, start + part.size, by, as_is: false)
  } else {
    identical(result, self)
  }

  if part.is_empty() { return self }
  start = @find(part) else return self
  @splice(start, start + part.size, by)
}

// Replaces the text from byte offset `start` up to `end`, or returns none if `slice` would refuse
// that range. If the range is empty, this inserts `by`, inside the annotations that carry on from
// the character before it to the one after.
//
// With `as_is`, the characters of `by` have only their own annotations. That's how to put back an
// excerpt, which already has those that were around it.
pub fn Annotated.replace_range(
  self,
  start: Int,
  end: Int,
  by: Annotated<A>,
  as_is: Bool = false,
) -> Annotated<A>? {
  claim (result is not none) == (@plain.slice(start, end) is not none)
  claim if result is some(edited) { edited.is_splice_of(self, start, end, by, as_is) }

  if not @can_slice(Range(start, end)) { return none }
  @splice(start, end, by, as_is)
}

inline fn Annotated.splice(
  self,
  start: Int,
  end: Int,
  by: Annotated<A>,
  as_is: Bool = false,
) -> Annotated<A> {
  claim if @is_range(start, end) { result.is_splice_of(self, start, end, by, as_is) }

  var reader = Reader<A> {}
  var spliced = @excerpt(edit reader, 0, start)
  spliced.append_replacement(self, edit reader, start, end, by, as_is)
  spliced.append_range(self, edit reader, end, @plain.size)
  spliced
}

// Appends `by` in place of start..end of `source`, whose reader mustn't have passed `start`.
inline fn Annotated.append_replacement(
  edit self,
  source: Annotated<A>,
  edit reader: Reader<A>,
  start: Int,
  end: Int,
  by: Annotated<A>,
  as_is: Bool = false,
) {
  spec is_ready =
    source.is_range(start, end) and (old reader).can_continue(old self, source.runs, start)
  claim @plain == old @plain + by.plain
  claim if is_ready { reader.can_continue(self, source.runs, end) }
  claim if is_ready {
    @layers()
      == (old self).layers() + nested(taken_on(source.layers(), start, end, as_is), by.layers())
  }

  if by.plain.is_empty() { return }
  reader.seek(source.runs, start)
  depth = if as_is { 0 } else { source.enclosing_depth(reader, start, end) }
  kept = min(reader.written, depth)
  @append_inside(kept, reader.open[kept..depth], by)
  reader.written = depth
}

// Returns how many annotations enclose start..end. The reader has to be at `start`.
inline fn Annotated.enclosing_depth(self, reader: Reader<A>, start: Int, end: Int) -> Size {
  spec is_ready = @is_range(start, end) and reader.is_at(@runs, start)
  claim if is_ready {
    result <= reader.open.size and reader.open[..result] == enclosing(@layers(), start, end)
  }

  if start == @plain.size { return 0 }
  proof if is_ready { enclosing_within_run(self, reader.next_run - 1, start, end) }
  current = @runs[reader.next_run - 1]
  is_between_runs = start == end and start == current.start
  if is_between_runs { return current.kept }

  var depth = reader.open.size
  for index in reader.next_run..@runs.size {
    spec done = min(end, @run_end(index - 1))

    invariant if is_ready {
      depth == if start < end { shared_depth(@layers()[start..done]) } else { reader.open.size }
    }

    if @runs[index].start >= end { break }
    proof if is_ready {
      shared_depth_with_run(self, start, index, min(end, @run_end(index)))
    }

    depth = min(depth, @runs[index].kept)
  }

  depth
}

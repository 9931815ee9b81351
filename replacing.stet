// Replaces parts of annotated text.
//
// A replacement keeps its own annotations, and goes inside those that enclose all of the text that
// it replaces. So an annotation never spreads over text that stands for something it didn't cover.

part of annotated

// Replaces each occurrence of `part`, as Str.replace does. Matches are found from left to right,
// whatever annotations they cross, and don't overlap. An empty `part` matches nowhere.
pub fn Annotated.replace(self, part: Str, by: Annotated<A>) -> Annotated<A> {
  var replaced = Annotated<A>.new(), reader = Reader<A> {}, copied = 0
  while not part.is_empty() and @plain.bytes[copied..].find_bytes(part) is some(distance) {
    start = copied + distance
    replaced.append_range(self, edit reader, copied, start)
    copied = start + part.size
    replaced.append_replacement(self, edit reader, start, copied, by)
  }

  replaced.append_range(self, edit reader, copied, @plain.size)
  replaced
}

// Replaces the first occurrence of `part`, as Str.replace_first does.
pub fn Annotated.replace_first(self, part: Str, by: Annotated<A>) -> Annotated<A> {
  if part.is_empty() { return self }
  start = @find(part) else return self
  @splice(start, start + part.size, by)
}

// Replaces the text from byte offset `start` up to `end`, or returns none if `slice` would refuse
// that range. If the range is empty, this inserts `by`, inside the annotations that carry on from
// the character before it to the one after.
pub fn Annotated.replace_range(self, start: Int, end: Int, by: Annotated<A>) -> Annotated<A>? {
  if @plain.slice(start, end) is none { return none }
  @splice(start, end, by)
}

fn Annotated.splice(self, start: Int, end: Int, by: Annotated<A>) -> Annotated<A> {
  var reader = Reader<A> {}
  var spliced = @excerpt(edit reader, 0, start)
  spliced.append_replacement(self, edit reader, start, end, by)
  spliced.append_range(self, edit reader, end, @plain.size)
  spliced
}

// Appends `by` in place of start..end of `source`, whose reader mustn't have passed `start`.
fn Annotated.append_replacement(
  edit self,
  source: Annotated<A>,
  edit reader: Reader<A>,
  start: Int,
  end: Int,
  by: Annotated<A>,
) {
  if by.plain.is_empty() { return }
  reader.seek(source.runs, start)
  depth = source.enclosing_depth(reader, start, end)
  kept = min(reader.written, depth)
  @append_inside(kept, reader.open[kept..depth], by)
  reader.written = depth
}

// Returns how many annotations enclose start..end. The reader has to be at `start`.
fn Annotated.enclosing_depth(self, reader: Reader<A>, start: Int, end: Int) -> Size {
  if start == @plain.size { return 0 }
  current = @runs[reader.next_run - 1]
  is_between_runs = start == end and start == current.start
  if is_between_runs { return current.kept }

  var depth = reader.open.size
  for run in @runs[reader.next_run..] {
    if run.start >= end { break }
    depth = min(depth, run.kept)
  }

  depth
}

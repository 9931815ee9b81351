// Cuts excerpts out of annotated text. Each character in one keeps all of its annotations.

part of annotated

// Returns the text from byte offset `start` up to `end`. As with Str.slice, it returns none unless
// the offsets are in order, within the text and between characters.
pub fn Annotated.slice(self, start: Int, end: Int) -> Annotated<A>? {
  if @plain.slice(start, end) is none { return none }
  var reader = Reader<A> {}
  @excerpt(edit reader, start, end)
}

// Cuts the text in two at a byte offset, or returns none if `slice` would refuse that offset.
pub fn Annotated.split_at(self, position: Int) -> (Annotated<A>, Annotated<A>)? {
  (try @slice(0, position), try @slice(position, @plain.size))
}

// Returns the offset at which `part` first occurs, whatever annotations it crosses.
pub fn Annotated.find(self, part: Str) -> Int? { @plain.bytes.find_bytes(part) }

// Splits the text at each `separator`, as Str.split_text does. Empty parts are kept, and an empty
// separator splits nothing.
pub fn Annotated.split(self, separator: Str) -> List<Annotated<A>> {
  var parts = List<Annotated<A>>(), reader = Reader<A> {}, start = 0
  for part in @plain.split_text(separator) {
    parts.push(@excerpt(edit reader, start, start + part.size))
    start += part.size + separator.size
  }

  parts
}

// Splits the text into lines, as Str.lines does. A line ends with LF or CR LF, which is left out,
// as is a byte order mark at the start of the text.
pub fn Annotated.lines(self) -> List<Annotated<A>> {
  var lines = List<Annotated<A>>(), reader = Reader<A> {}
  var start = @plain.size - @plain.trim_prefix("\u{feff}").size
  for line in @plain.lines() {
    end = start + line.size
    lines.push(@excerpt(edit reader, start, end))
    start = end + if @plain.get(end) == '\r' { 2 } else { 1 }
  }

  lines
}

// Removes ASCII whitespace from both ends, as Str.trim does.
pub fn Annotated.trim(self) -> Annotated<A> { @trim_start().trim_end() }

// Removes ASCII whitespace from the start.
pub fn Annotated.trim_start(self) -> Annotated<A> {
  var reader = Reader<A> {}
  @excerpt(edit reader, @plain.size - @plain.trim_start().size, @plain.size)
}

// Removes ASCII whitespace from the end.
pub fn Annotated.trim_end(self) -> Annotated<A> {
  var reader = Reader<A> {}
  @excerpt(edit reader, 0, @plain.trim_end().size)
}

// A place in a text's runs. It only moves forward, so an edit that makes many cuts with one reader
// replays each run once.
type Reader<A: Equal + Copy + Owned> {
  next_run: Size = 0,
  // The annotations of the run before next_run.
  open: List<A> = [],
  // How many of those are already open in the text that's being written.
  written: Size = 0,
} where written <= open.size

// Moves to the run that holds `position`.
fn Reader.seek(edit self, runs: [Run<A>], position: Int) {
  while @next_run < runs.size and runs[@next_run].start <= position {
    run = runs[@next_run]
    @written = min(@written, run.kept)
    @open.truncate(run.kept)
    @open.extend(run.opened)
    @next_run += 1
  }
}

// Returns start..end as a text of its own. The reader mustn't have passed `start`.
fn Annotated.excerpt(self, edit reader: Reader<A>, start: Int, end: Int) -> Annotated<A> {
  var excerpt = Annotated<A>.new()
  reader.written = 0
  excerpt.append_range(self, edit reader, start, end)
  excerpt
}

// Appends start..end of `source`, whose reader mustn't have passed `start`.
fn Annotated.append_range(
  edit self,
  source: Annotated<A>,
  edit reader: Reader<A>,
  start: Int,
  end: Int,
) {
  var at = start
  while at < end {
    reader.seek(source.runs, at)
    stop = min(end, source.run_end(reader.next_run - 1))
    @push_run(source.plain[at..stop], reader.written, reader.open[reader.written..])
    reader.written = reader.open.size
    at = stop
  }
}

// Slices, splits and trims annotated text. Each character in an excerpt keeps all of its
// annotations.

part of annotated

// Returns the text from byte offset `start` up to `end`. As with Str.slice, it returns none unless
// the offsets are in order, within the text and between characters.
pub fn Annotated.slice(self, start: Int, end: Int) -> Annotated<A>? {
  claim (result is not none) == (@plain.slice(start, end) is not none)
  claim if result is some(excerpt) { excerpt.is_range_of(self, start, end) }

  if not @can_slice(Range(start, end)) { return none }
  var reader = Reader<A> {}
  @excerpt(edit reader, start, end)
}

// Returns what `slice` gives for each range, in the list's order, but reads the text only once. The
// ranges may overlap, repeat and come in any order. A failure names the first one that's bad.
pub fn Annotated.slices(self, ranges: [Range]) -> List<Annotated<A>> fails BadRange {
  claim succeeds == every range in ranges { @is_range(range.start, range.end) }
  claim if fails BadRange { index } { @is_first_bad(ranges, index) }
  claim if succeeds {
    result.size == ranges.size
      and every i, range in ranges { result[i].is_range_of(self, range.start, range.end) }
  }

  @check_ranges(ranges, range => range)

  var excerpts = List.filled(ranges.size, Annotated<A>.new()), reader = Reader<A> {}
  order = ranges.sorted_indexes((first, second) => first.start < second.start)
  for done, index in order {
    invariant every i in order[done..] { reader.can_reach(@runs, ranges[i].start) }
    invariant every i, range in ranges {
      if range.start == range.end or order[..done].has(i) {
        excerpts[i].is_range_of(self, range.start, range.end)
      }
    }

    range = ranges[index]

    // Copying the reader takes a step for each open annotation, and an empty excerpt has none.
    if range.start == range.end { continue }
    reader.seek(@runs, range.start)
    var ahead = copy reader
    excerpts[index] = @excerpt(edit ahead, range.start, range.end)
  }

  excerpts
}

// Cuts the text in two at a byte offset, or returns none if `slice` would refuse that offset.
pub fn Annotated.split_at(self, position: Int) -> (Annotated<A>, Annotated<A>)? {
  claim (result is not none) == @plain.is_boundary(position)
  claim if result is some((before, after)) {
    before.is_range_of(self, 0, position) and after.is_range_of(self, position, @plain.size)
  }

  (try @slice(0, position), try @slice(position, @plain.size))
}

// Splits the text at each `separator`, as Str.split_text does. Empty parts are kept, and an empty
// separator splits nothing.
pub fn Annotated.split(self, separator: Str) -> List<Annotated<A>> {
  spec pieces = @plain.text_parts(separator)
  claim result.size == pieces.size
  claim every i, part in result {
    part.plain == pieces[i] and part.is_excerpt_of(self, offset_of_piece(pieces, separator.size, i))
  }

  var parts = List<Annotated<A>>(), reader = Reader<A> {}, start = 0
  for index, part in @plain.split_text(separator) {
    invariant parts.size == index and start == offset_of_piece(pieces, separator.size, index)

    // The parts so far are as the claim says.
    invariant every i, done in parts {
      done.plain == pieces[i]
        and done.is_excerpt_of(self, offset_of_piece(pieces, separator.size, i))
    }

    proof piece_is_a_range(@plain, separator, index)
    parts.push(@excerpt(edit reader, start, start + part.size))
    start += part.size + separator.size
  }

  parts
}

// Splits the text into lines, as Str.lines does. A line ends with LF or CR LF, which is left out,
// as is a byte order mark at the start of the text.
pub fn Annotated.lines(self) -> List<Annotated<A>> {
  claim result.size == @plain.lines().size
  claim every i, line in result {
    line.plain == @plain.lines()[i] and line.is_excerpt_of(self, offset_of_line(@plain, i))
  }

  var lines = List<Annotated<A>>(), reader = Reader<A> {}
  var start = @plain.size - @plain.trim_prefix("\u{feff}").size
  for index, line in @plain.lines() {
    invariant lines.size == index and start == offset_of_line(@plain, index)
    invariant reader.can_reach(@runs, start)
    invariant every i, done in lines {
      done.plain == @plain.lines()[i] and done.is_excerpt_of(self, offset_of_line(@plain, i))
    }

    proof line_is_at_its_offset(@plain, index)
    end = start + line.size
    lines.push(@excerpt(edit reader, start, end))
    start = end + if @plain.get(end) == '\r' { 2 } else { 1 }
  }

  lines
}

// Removes ASCII whitespace from both ends, as Str.trim does.
pub fn Annotated.trim(self) -> Annotated<A> {
  claim result.plain == @plain.trim()
  claim result.is_excerpt_of(self, @plain.size - @plain.trim_start().size)

  @trim_start().trim_end()
}

// Removes ASCII whitespace from the start.
pub fn Annotated.trim_start(self) -> Annotated<A> {
  claim result.plain == @plain.trim_start()
  claim result.is_range_of(self, @plain.size - result.plain.size, @plain.size)

  var reader = Reader<A> {}
  @excerpt(edit reader, @plain.size - @plain.trim_start().size, @plain.size)
}

// Removes ASCII whitespace from the end.
pub fn Annotated.trim_end(self) -> Annotated<A> {
  claim result.plain == @plain.trim_end()
  claim result.is_range_of(self, 0, result.plain.size)

  var reader = Reader<A> {}
  @excerpt(edit reader, 0, @plain.trim_end().size)
}

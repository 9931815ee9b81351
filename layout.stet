// Pads and truncates annotated text to a width in terminal columns, as the package unicode does a
// string. The text should be one line, without tabs or escape sequences.
//
// Padding has no annotations. To give a whole cell a background, pad it first and then annotate it.

part of annotated

// Returns the number of columns that the text takes in a terminal.
pub fn Annotated.width(self) -> Int { unicode.display_width(@plain) }

// Adds `fill` after the text until it's `columns` wide. Text that's already wider is unchanged, and
// a column that a wide `fill` doesn't fit in gets a space.
pub fn Annotated.pad_end(self, columns: Int, fill: Char = ' ') -> Annotated<A> {
  claim result.plain == unicode.pad_end(@plain, columns, fill)
  claim result.is_padding_of(self, 0)
  claim if fill == ' ' { result.plain == @plain + spaces(columns - @width()) }

  @between("", padding_after(@plain, columns, fill))
}

// Adds `fill` before the text until it's `columns` wide.
pub fn Annotated.pad_start(self, columns: Int, fill: Char = ' ') -> Annotated<A> {
  claim result.plain == unicode.pad_start(@plain, columns, fill)
  claim result.is_padding_of(self, result.plain.size - @plain.size)
  claim if fill == ' ' { result.plain == spaces(columns - @width()) + @plain }

  @between(padding_before(@plain, columns, fill), "")
}

// Adds `fill` on both sides until the text is `columns` wide. An odd column goes at the end.
pub fn Annotated.center(self, columns: Int, fill: Char = ' ') -> Annotated<A> {
  spec spare = max(columns - unicode.display_width(@plain), 0)
  spec before = unicode.pad_end("", spare / 2, fill)
  claim result.plain == before + @plain + unicode.pad_end("", spare - spare / 2, fill)
  claim result.is_padding_of(self, before.size)
  claim if fill == ' ' {
    result.plain == spaces(spare / 2) + @plain + spaces(spare - spare / 2)
  }

  // The prover can't match those two halves with the ones that unicode.center makes.
  tested claim result.plain == unicode.center(@plain, columns, fill)

  missing = @missing_columns(columns)
  @between(padding_after("", missing / 2, fill), padding_after("", missing - missing / 2, fill))
}

// Cuts the text to at most `columns` wide, without splitting a character that a person sees. If
// anything is lost, `ellipsis` replaces it as in `replace_range`, unless that doesn't fit either.
pub fn Annotated.truncate(self, columns: Int, ellipsis: Str = "…") -> Annotated<A> {
  claim result.plain == unicode.truncate(@plain, columns, ellipsis)
  claim if result.plain == @plain {
    identical(result, self)
  } else {
    fits = unicode.display_width(ellipsis) <= max(columns, 0)
    result.is_truncation_of(self, if fits { ellipsis } else { "" })
  }

  (kept, marker) = find_cut(@plain, columns, ellipsis) else return self
  @splice(kept, @plain.size, Annotated<A>.new(marker))
}

// Truncates or pads the text, to make it `columns` wide.
pub fn Annotated.fit(self, columns: Int, ellipsis: Str = "…") -> Annotated<A> {
  claim result.plain == unicode.fit(@plain, columns, ellipsis)
  claim result.is_padding_of(@truncate(columns, ellipsis), 0)

  @truncate(columns, ellipsis).pad_end(columns)
}

// Returns where the package unicode cuts a string and what it adds there, or none if it doesn't.
fn find_cut(plain: Str, columns: Int, ellipsis: Str) -> (Size, Str)? {
  spec expected = unicode.truncate(plain, columns, ellipsis)
  claim (result is none) == (expected == plain)
  claim if result is some((kept, marker)) {
    plain.is_boundary(kept)
      and expected == plain.bytes[..kept] + marker.bytes
      and marker == if unicode.display_width(ellipsis) <= max(columns, 0) { ellipsis } else { "" }
  }

  truncated = unicode.truncate(plain, columns, ellipsis)
  if truncated == plain { return none }
  room = max(columns, 0)  // A negative width counts as 0, as it does for a string.
  marker = if unicode.display_width(ellipsis) <= room { ellipsis } else { "" }
  (truncated.size - marker.size, marker)
}

fn Annotated.missing_columns(self, columns: Int) -> Int {
  width = @width()
  if columns > width { columns - width } else { 0 }
}

// These return just what the package unicode adds to a string.
fn padding_after(plain: Str, columns: Int, fill: Char) -> Text {
  claim plain + result == unicode.pad_end(plain, columns, fill)
  claim if fill == ' ' { result == spaces(columns - unicode.display_width(plain)) }

  unicode.pad_end(plain, columns, fill)[plain.size..]
}

fn padding_before(plain: Str, columns: Int, fill: Char) -> Text {
  claim result + plain == unicode.pad_start(plain, columns, fill)
  claim if fill == ' ' { result == spaces(columns - unicode.display_width(plain)) }

  padded = unicode.pad_start(plain, columns, fill)
  padded[..padded.size - plain.size]
}

fn Annotated.between(self, before: Str, after: Str) -> Annotated<A> {
  claim result.is_padding_of(self, before.size)
  claim result.plain == before + @plain + after

  var padded = Annotated<A>.new(before)
  padded.append(self)
  padded.add(after)
  padded
}

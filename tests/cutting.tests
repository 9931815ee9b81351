import annotated { Annotated, BadRange, Range, concat }
import ./model {
  Cell, Pattern, Stretch, Tag, expect_cells, markup, offset_of, split_cells, string_of, tagged,
  text_of,
}
import ./samples { parsed, sentence }

test "a cut inside several annotations closes and reopens them all" {
  text = concat([tagged<Tag>("ab", [:red]), tagged<Tag>("cdef", [:red, :link, :bold])])
  (before, after) = text.split_at(4) else panic("4 is inside the text")
  expect markup(before) == "<red>ab<link><bold>cd</bold></link></red>"
  expect markup(after) == "<red><link><bold>ef</bold></link></red>"
}

test "a slice has the characters in its range" (
  before: List<Cell>,
  middle: List<Cell>,
  after: List<Cell>,
) {
  cells = before + middle + after
  start = offset_of(cells, before.size)
  end = offset_of(cells, before.size + middle.size)
  expect_cells(text_of(cells).slice(start, end) else panic("the range is valid"), middle)
}

test "slice refuses the ranges that a string refuses" {
  text = concat([tagged<Tag>("a日", [:red]), tagged<Tag>("b", [:bold])])
  start = each(Int.min_value(), -1, 0, 1, 2, 4, 5, 6, Int.max_value())
  end = each(Int.min_value(), -1, 0, 1, 3, 4, 5, 6, Int.max_value())
  expect text.slice(start, end)?.plain == text.plain.slice(start, end)
  expect (text.split_at(end) is not none) == text.plain.is_boundary(end)
}

test "slices gives the excerpts in the list's order" {
  expect sentence().slices([Range(10, 14), Range(1, 7), Range(0, 3), Range(3, 3)]) == [
    parsed("<S><V>shut</V></S>"),
    parsed("<S><D>he</D> <N>caf</N></S>"),
    parsed("<S><D>the</D></S>"),
    parsed(""),
  ]

  expect sentence().slices([]).is_empty()
}

test "slices names the first bad range" {
  bad = each(Range(0, 15), Range(4, 8), Range(8, 8), Range(9, 4), Range(Int.min_value(), 3))
  expect sentence().slices([Range(0, 3), bad]) fails BadRange { index: 1 }
  expect sentence().slices([Range(0, 3), bad, Range(-1, 0)]) fails BadRange { index: 1 }
}

test "the message for a bad range has its index" {
  _ = parsed("a日").slices([Range(0, 1), Range(0, 2)]) catch e {
    expect "{e}" == "range 1 is backward, outside the text or inside a character"
    return
  }

  panic("the second range ends inside a character")
}

test "slices gives what slice does, for ranges that overlap, repeat and are out of order" (
  cells: List<Cell>,
  stretches: List<Stretch>,
) {
  text = text_of(cells)
  ranges = (stretches + stretches).map(stretch => stretch.range_in(cells))
  expect text.slices(ranges)
    == ranges.map(range => text.slice(range.start, range.end) else panic("the range is valid"))
}

test "cutting anywhere and rejoining gives the same text" (cells: List<Cell>) {
  text = text_of(cells)
  for index in 0..=cells.size {
    (before, after) = text.split_at(offset_of(cells, index)) else panic("the offset is valid")
    expect before == text_of(cells[..index]) and after == text_of(cells[index..])
    expect concat([before, after]) == text
  }
}

test "split gives the parts that a string would" (cells: List<Cell>, separator: Pattern) {
  text = text_of(cells)
  parts = text.split(string_of(separator))
  expect parts == split_cells(cells, separator).map(part => text_of(part))
  expect parts.map(part => part.plain[..]) == text.plain.split_text(string_of(separator))
}

test "separators don't overlap" {
  text = concat([tagged<Tag>("aa", [:red]), tagged<Tag>("aaa", [:bold])])
  expect text.split("aa").map(part => markup(part)) == ["", "", "<bold>a</bold>"]
}

test "each line balances by itself" {
  text = concat([tagged<Tag>("\u{feff}a\r", [:red]), tagged<Tag>("\n\nb\r\r\nc\r", [:bold])])
  expect text.lines().map(line => markup(line))
    == ["<red>a</red>", "", "<bold>b\r</bold>", "<bold>c\r</bold>"]
}

test "lines gives the lines that a string would" (cells: List<Cell>) {
  text = text_of(cells)
  expect text.lines().map(line => line.plain) == text.plain.lines().map(line => "{line}")

  has_mark = cells.first()?.symbol == :order_mark
  rows = split_cells(cells[if has_mark { 1 } else { 0 }..], [:line_feed])
  for index, line in text.lines() { expect_cells(line, rows[index][..line.plain.char_count()]) }
}

test "the empty text has no lines, but splits into one empty part" {
  expect parsed("").lines().is_empty()
  expect parsed("").split(",") == [parsed("")]
}

test "trimming leaves a no-break space, and drops the annotations of what it removes" {
  expect parsed("<u>\t</u><b> \u{a0}a</b><i>\r\n</i>").trim() == parsed("<b>\u{a0}a</b>")
}

test "trimming removes just the whitespace at the ends" (cells: List<Cell>) {
  text = text_of(cells)
  start = cells.find_where(cell => not cell.symbol.char.is_space()) else cells.size
  end = (cells.find_last_where(cell => not cell.symbol.char.is_space()) else -1) + 1
  expect_cells(text.trim_start(), cells[start..])
  expect_cells(text.trim_end(), cells[..end])
  expect_cells(text.trim(), cells[min(start, end)..end])
  expect text.trim().plain == text.plain.trim()
}

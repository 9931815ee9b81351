import annotated { Annotated, concat }
import ./model { Cell, expect_cells, markup, offset_of, tagged, text_of }

test "a cut inside several annotations closes and reopens them all" {
  text = concat([tagged("ab", [:red]), tagged("cdef", [:red, :link, :bold])])
  (before, after) = text.split_at(4) else panic("4 is inside the text")
  expect markup(before) == "<red>ab<link><bold>cd</bold></link></red>"
  expect markup(after) == "<red><link><bold>ef</bold></link></red>"
}

test "a slice has the characters in its range" (
  before: List<Cell>,
  middle: List<Cell>,
  after: List<Cell>,
) {
  cells = before + middle + after
  start = offset_of(cells, before.size)
  end = offset_of(cells, before.size + middle.size)
  expect_cells(text_of(cells).slice(start, end) else panic("the range is valid"), middle)
}

test "slice refuses the ranges that a string refuses" {
  text = concat([tagged("a日", [:red]), tagged("b", [:bold])])
  start = each(Int.min_value(), -1, 0, 1, 2, 4, 5, 6, Int.max_value())
  end = each(Int.min_value(), -1, 0, 1, 3, 4, 5, 6, Int.max_value())
  expect text.slice(start, end)?.plain == text.plain.slice(start, end)
  expect (text.split_at(end) is not none) == text.plain.is_boundary(end)
}

test "cutting anywhere and rejoining gives the same text" (cells: List<Cell>) {
  text = text_of(cells)
  for index in 0..=cells.size {
    (before, after) = text.split_at(offset_of(cells, index)) else panic("the offset is valid")
    expect before == text_of(cells[..index]) and after == text_of(cells[index..])
    expect concat([before, after]) == text
  }
}

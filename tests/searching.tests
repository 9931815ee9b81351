import annotated { Range, concat }
import ./model { Cell, Pattern, Tag, markup, offset_of, split_cells, string_of, tagged, text_of }
import ./samples { log_line, parsed }

test "a search matches across style boundaries" {
  text = concat([tagged<Tag>("a,", [:red]), tagged<Tag>(" b, c", [:bold])])
  expect text.find(", b") == 1
  expect text.find("d") is none
  expect text.split(", ").map(part => markup(part))
    == ["<red>a</red>", "<bold>b</bold>", "<bold>c</bold>"]
}

test "find gives the first match, and finds an empty string at 0" (
  cells: List<Cell>,
  part: Pattern,
) {
  before = split_cells(cells, part)[0]
  expected: Int? = if part.is_empty() {
    0
  } else if before.size < cells.size {
    offset_of(cells, before.size)
  } else {
    none
  }

  expect text_of(cells).find(string_of(part)) == expected
}

test "find_all gives matches that cross annotations and don't overlap" {
  expect log_line().find_all("error") == [Range(0, 5), Range(12, 17)]
  expect parsed("a<b>aa</b>aa").find_all("aa") == [Range(0, 2), Range(2, 4)]
  expect log_line().find_all("").is_empty()
  expect log_line().find_all("warning").is_empty()
}

test "replacing each range from find_all is replacing everywhere" (
  cells: List<Cell>,
  part: Pattern,
  by: List<Cell>,
) {
  text = text_of(cells)
  matches = text.find_all(string_of(part))
  expect matches.size == split_cells(cells, part).size - 1

  var edited = text
  for _, range in reverse matches {
    edited = edited.replace_range(range.start, range.end, text_of(by)) else panic("a bad match")
  }

  expect edited == text.replace(string_of(part), text_of(by))
}

import annotated { Annotated, concat }
import ./model {
  Cell, Pattern, Symbol, Tag, expect_cells, inside, markup, offset_of, short_texts, split_cells,
  string_of, tagged, tags_taken_on, text_of,
}
import ./samples { heron, in_capitals, parsed }

test "a replacement goes inside the annotations that enclose the whole match" {
  text = concat([tagged<Tag>("in New", [:link, :bold]), tagged<Tag>(" York now", [:link, :red])])
  expect markup(text.replace("New York", tagged<Tag>("Paris", [])))
    == "<link><bold>in </bold>Paris<red> now</red></link>"
  expect markup(text.replace("York", tagged<Tag>("Delhi", [:bold])))
    == "<link><bold>in New</bold><red> <bold>Delhi</bold> now</red></link>"
}

test "a replacement doesn't take on an annotation that's closed and reopened in the match" {
  expect parsed("<red><b>x</b></red><b>y</b>").replace("xy", parsed("z")) == parsed("z")
  expect parsed("<b><red>x</red>y</b>").replace("xy", parsed("z")) == parsed("<b>z</b>")
}

test "deleting what separates equal annotations joins them" {
  text = concat([tagged<Tag>("a", [:red]), tagged<Tag>("-", []), tagged<Tag>("b", [:red])])
  expect markup(text.replace("-", tagged<Tag>("", []))) == "<red>ab</red>"
}

test "a replacement that meets an equal annotation joins it" {
  text = concat([tagged<Tag>("a", [:red]), tagged<Tag>("-", []), tagged<Tag>("b", [:red])])
  expect markup(text.replace("-", tagged<Tag>("+", [:red]))) == "<red>a+b</red>"
}

test "matches don't overlap, and a replacement isn't searched" {
  expect markup(tagged<Tag>("aaa", [:red]).replace("aa", tagged<Tag>("aaa", [:bold])))
    == "<red><bold>aaa</bold>a</red>"
}

// Replaces the first `limit` occurrences of `part` in the model.
fn replace_cells(cells: [Cell], part: [Symbol], by: [Cell], limit: Int) -> List<Cell> {
  var replaced = List<Cell>(), at = 0
  for index, between in split_cells(cells, part) {
    if index > 0 {
      end = at + part.size
      replacement = inside(tags_taken_on(cells, at, end), by)
      replaced += if index <= limit { replacement } else { copy cells[at..end] }
      at = end
    }

    replaced += between
    at += between.size
  }

  replaced
}

test "replace changes what it would in a string" (
  cells: List<Cell>,
  part: Pattern,
  by: List<Cell>,
) {
  expect_replaced(cells, part, by)
}

test "replace agrees with the model on every stretch of the text itself" (
  cells: List<Cell>,
  by: List<Cell>,
) {
  for start in 0..cells.size {
    expect_replaced(cells, cells[start..].first_items(3).map(cell => cell.symbol), by)
  }
}

fn expect_replaced(cells: [Cell], part: [Symbol], by: [Cell]) {
  (text, wanted, replacement) = (text_of(cells), string_of(part), text_of(by))
  everywhere = text.replace(wanted, replacement)
  expect everywhere.plain == text.plain.replace(wanted, replacement.plain)
  expect everywhere == text_of(replace_cells(cells, part, by, cells.size))

  once = text.replace_first(wanted, replacement)
  expect once.plain == text.plain.replace_first(wanted, replacement.plain)
  expect once == text_of(replace_cells(cells, part, by, 1))
}

test "replace_range changes just its range" (
  before: List<Cell>,
  middle: List<Cell>,
  after: List<Cell>,
  by: List<Cell>,
  as_is: Bool,
) {
  cells = before + middle + after
  enclosing = tags_taken_on(cells, before.size, before.size + middle.size, as_is)
  start = offset_of(cells, before.size)
  end = offset_of(cells, before.size + middle.size)
  replaced =
    text_of(cells).replace_range(start, end, text_of(by), as_is) else panic("the range is valid")
  expect_cells(replaced, before + inside(enclosing, by) + after)
}

test "an insertion takes on the annotations that carry on across it" {
  text = concat([tagged<Tag>("ab", [:red, :bold]), tagged<Tag>("c", [:red])])
  (position, expected) = each(
    (0, "_<red><bold>ab</bold>c</red>"),
    (1, "<red><bold>a_b</bold>c</red>"),
    (2, "<red><bold>ab</bold>_c</red>"),
    (3, "<red><bold>ab</bold>c</red>_"),
  )

  expect text.replace_range(position, position, tagged<Tag>("_", [])).map(edited => markup(edited))
    == expected
}

test "replace_range refuses the ranges that slice refuses" {
  (start, end) = each((-1, 0), (1, 0), (0, 2), (2, 4), (0, 5), (Int.min_value(), Int.max_value()))
  expect tagged<Tag>("a日", [:red])
      .replace_range(start, end, tagged<Tag>("b", []), each(false, true))
    is none
}

test "replace agrees with the model on every short text" {
  part: List<Symbol> = each([:a], [:a, :a], [:a, :b])
  by: List<Cell> = each(
    [],
    [Cell { symbol: :b, tags: [] }],
    [Cell { symbol: :b, tags: [:red, :bold] }, Cell { symbol: :b, tags: [:bold] }],
  )

  for cells in short_texts(4, [:a, :b]) { expect_replaced(cells, part, by) }
}

test "an excerpt that's edited and put back as it is has its tags once, however often" {
  (start, end, expected) = each(
    (4, 9, "<S><NP>the <N>HERON</N></NP> waits</S>"),
    (6, 12, "<S><NP>the <N>heRON</N></NP> WAits</S>"),
  )

  var text = heron()
  for _ in 0..3 {
    text = text.replace_range(start, end, in_capitals(text, start, end), as_is: true)
      else panic("the range is valid")
    expect text.spans().size == 3
    expect text == parsed(expected)
  }
}

test "a replacement only goes in as it is if the caller asks" {
  expect heron().replace_range(4, 9, in_capitals(heron(), 4, 9))
    == parsed("<S><NP>the <N><S><NP><N>HERON</N></NP></S></N></NP> waits</S>")
  expect heron().replace_range(4, 9, parsed("egret"), as_is: true)
    == parsed("<S><NP>the </NP></S>egret<S> waits</S>")
}

test "a plain insertion that goes in as it is splits what's around it, unless it's empty" {
  text = parsed("<b>ab</b>")
  expect text.replace_range(1, 1, parsed("-"), as_is: true) == parsed("<b>a</b>-<b>b</b>")
  expect text.replace_range(1, 1, parsed(""), as_is: true) == parsed("<b>ab</b>")
}

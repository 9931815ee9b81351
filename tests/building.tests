import annotated { Annotated, concat, join }
import ./model { Cell, Symbol, Tag, expect_cells, inside, string_of, tagged, text_of }
import ./samples { parsed }

test "a later annotation goes outside the earlier ones" {
  text = concat([tagged<Tag>("a", []), tagged<Tag>("b", [:bold])]).annotate(:red)
  expect text.plain == "ab"
  expect text.annotations_at(0) == [:red]
  expect text.annotations_at(1) == [:red, :bold]
}

test "there are no annotations outside the text" {
  expect tagged<Tag>("ab", [:bold]).annotations_at(each(Int.min_value(), -1, 2, Int.max_value()))
    is none
}

test "an annotation on no text is dropped" { expect tagged<Tag>("", [:bold]) == Annotated<Tag>() }

test "texts are equal when their characters and annotations are" (
  first: List<Cell>,
  second: List<Cell>,
) {
  expect (text_of(first) == text_of(second)) == (first == second)
  expect concat([tagged<Tag>("a", [:bold]), tagged<Tag>("b", [:bold])])
    == tagged<Tag>("ab", [:bold])
  expect tagged<Tag>("a", [:bold, :red]) != tagged<Tag>("a", [:red, :bold])
  expect tagged<Tag>("a", [:bold, :bold]) != tagged<Tag>("a", [:bold])
}

test "annotate wraps every character" (cells: List<Cell>, tag: Tag) {
  expect_cells(text_of(cells).annotate(tag), inside([tag], cells))
}

test "append keeps the annotations of both sides" (first: List<Cell>, second: List<Cell>) {
  var text = text_of(first)
  text.append(text_of(second))
  expect_cells(text, first + second)
}

test "an added string has no annotations" (cells: List<Cell>, added: List<Symbol>) {
  var text = text_of(cells)
  text.add(string_of(added))
  expect_cells(text, cells + added.map(symbol => Cell { symbol, tags: [] }))
}

test "join puts the separator between the parts" (parts: List<List<Cell>>, separator: List<Cell>) {
  expect_cells(join(parts.map(part => text_of(part)), text_of(separator)), parts.join(separator))
}

test "an empty part has a separator on each side, and equal annotations join across them" {
  parts = [parsed("<b>a</b>"), parsed(""), parsed("<b>c</b>")]
  expect join(parts, parsed("<b>,</b>")) == parsed("<b>a,,c</b>")
  expect join(parts, parsed(",")) == parsed("<b>a</b>,,<b>c</b>")
}

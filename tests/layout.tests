import annotated { Annotated, concat }
import unicode
import ./model {
  Cell, Symbol, Tag, expect_cells, inside, markup, string_of, tagged, tags_taken_on, text_of,
}
import ./samples { parsed }

type Columns = Int where -2 <= it <= 16

test "padding has no annotations" {
  text = tagged<Tag>("日a", [:red])
  expect text.width() == 3
  expect markup(text.pad_end(5)) == "<red>日a</red>  "
  expect markup(text.pad_start(5, '.')) == "..<red>日a</red>"
  expect markup(text.center(6, '─')) == "─<red>日a</red>──"
}

test "the empty text is fitted with plain spaces" { expect parsed("").fit(2) == parsed("  ") }

test "a tab takes no columns, and padding keeps it" {
  text = parsed("<b>a\tb</b>")
  expect text.width() == 2
  expect text.pad_end(4) == parsed("<b>a\tb</b>  ")
}

test "a column that a wide fill doesn't fit in gets a space" {
  text = tagged<Tag>("日", [:red])
  expect markup(text.pad_end(5, '日')) == "<red>日</red>日 "
  expect markup(text.pad_start(5, '日')) == "日 <red>日</red>"
  expect markup(text.center(9, '日')) == "日 <red>日</red>日日"
}

test "padding adds what it would to a string" (cells: List<Cell>, columns: Columns) {
  text = text_of(cells)
  fill: Char = each(' ', '─', '日', '\u{301}')
  expect text.pad_end(columns, fill).plain == unicode.pad_end(text.plain, columns, fill)
  expect text.pad_start(columns, fill).plain == unicode.pad_start(text.plain, columns, fill)
  expect text.center(columns, fill).plain == unicode.center(text.plain, columns, fill)
}

test "padding leaves the text's own annotations alone" (cells: List<Cell>, columns: Columns) {
  text = text_of(cells)
  missing = max(columns - text.width(), 0)
  expect_cells(text.pad_end(columns), cells + spaces(missing))
  expect_cells(text.pad_start(columns), spaces(missing) + cells)
  expect_cells(text.center(columns), spaces(missing / 2) + cells + spaces(missing.ceil_div(2)))
}

fn spaces(count: Int) -> List<Cell> { List.filled(count, Cell { symbol: :space, tags: [] }) }

test "an ellipsis goes inside the annotations that enclose all that was cut" {
  text = concat([tagged<Tag>("disk ", [:red]), tagged<Tag>("is full", [:red, :bold])])
  expect markup(text.truncate(12)) == "<red>disk <bold>is full</bold></red>"
  expect markup(text.truncate(8)) == "<red>disk <bold>is…</bold></red>"
  expect markup(text.truncate(3)) == "<red>di…</red>"
  expect markup(text.truncate(2, "...")) == "<red>di</red>"
}

test "a character that a person sees isn't split, even across annotations" {
  text = concat([
    tagged<Tag>("e", [:red]),
    tagged<Tag>("\u{301}👩", [:bold]),
    tagged<Tag>("\u{200d}🚀!!", []),
  ])
  expect text.width() == 5
  expect markup(text.fit(3)) == "<red>e</red><bold>\u{301}</bold>… "
  expect text.truncate(4).plain == "e\u{301}👩\u{200d}🚀…"
}

test "truncating keeps what it would of a string" (cells: List<Cell>, columns: Columns) {
  text = text_of(cells)
  ellipsis = each("…", "", "...", "日", "\u{301}")
  expect text.truncate(columns, ellipsis).plain == unicode.truncate(text.plain, columns, ellipsis)
  expect text.fit(columns, ellipsis).plain == unicode.fit(text.plain, columns, ellipsis)
}

test "any string is truncated as unicode would" (plain: Text, ellipsis: Text, columns: Columns) {
  expect tagged<Tag>(plain, [:red]).truncate(columns, ellipsis).plain
    == unicode.truncate(plain, columns, ellipsis)
}

test "truncating leaves the annotations of what it keeps" (cells: List<Cell>, columns: Columns) {
  text = text_of(cells)
  if columns < 1 or text.width() <= columns { return }
  truncated = text.truncate(columns, " ")
  kept = truncated.plain.char_count() - 1
  ellipsis = inside(tags_taken_on(cells, kept, cells.size), spaces(1))
  expect_cells(truncated, cells[..kept] + ellipsis)
}

// These don't lean on unicode.truncate, which the code and its claims both call.
test "a cell never overflows its column, and loses no more than it has to" (
  cells: List<Cell>,
  columns: Columns,
) {
  (text, room) = (text_of(cells), max(columns, 0))
  ellipsis = each("…", "", "...", "日")
  truncated = text.truncate(columns, ellipsis)
  expect text.fit(columns, ellipsis).width() == room
  if text.width() <= room {
    expect truncated == text
  } else {
    // A wide character can't be split, so one column may be left over.
    expect room - 1 <= truncated.width() <= room
  }
}

// Characters that a person sees, most of which are several Chars. None joins the one after it.
table Glyph  | plain: Str                 | width: Int {
  letter     | "a"                        | 1
  wide       | "日"                       | 2
  accented   | "e\u{301}"                 | 1
  flag       | "🇫🇷"                       | 2
  astronaut  | "👩\u{200d}🚀"             | 2
  skin_tone  | "👍\u{1f3fd}"              | 2
  heart      | "❤\u{fe0f}"                | 2
  keycap     | "1\u{fe0f}\u{20e3}"        | 2
  devanagari | "क\u{93f}"                 | 2
  hangul     | "\u{1112}\u{1161}\u{11ab}" | 2
}

// Each Char has an annotation of its own, so there's a boundary inside every longer glyph.
fn numbered(glyphs: [Glyph]) -> Annotated<Int> {
  var text = Annotated<Int>()
  for glyph in glyphs {
    for char in glyph.plain.chars {
      text.append(Annotated<Int>("{char}").annotate(text.plain.size))
    }
  }

  text
}

test "truncating keeps just the whole characters that fit" (glyphs: List<Glyph>, columns: Columns) {
  (text, room) = (numbered(glyphs), max(columns, 0))
  expect text.width() == glyphs.sum(glyph => glyph.width)
  expect text.fit(columns).width() == room

  var kept = glyphs.size
  while glyphs[..kept].sum(glyph => glyph.width) > room { kept -= 1 }
  expect text.truncate(columns, "") == numbered(glyphs[..kept])

  if kept == glyphs.size or room == 0 { return }
  while glyphs[..kept].sum(glyph => glyph.width) > room - 1 { kept -= 1 }
  expect text.truncate(columns).plain == numbered(glyphs[..kept]).plain + "…"
}

test "fit keeps the annotations of what it keeps, and gives its padding none" {
  text = concat([tagged<Tag>("a", [:red]), tagged<Tag>("日本", [:red, :bold])])
  expect markup(text.fit(3)) == "<red>a<bold>…</bold></red> "
  expect markup(text.fit(6)) == "<red>a<bold>日本</bold></red> "
}

test "text that already ends with the ellipsis is cut like any other" {
  text = concat([tagged<Tag>("a.", [:red]), tagged<Tag>("..", [:bold])])
  expect markup(text.truncate(3, "..")) == "<red>a</red>.."
  expect text.truncate(4, "..") == text
}

test "extreme widths don't overflow" {
  text = tagged<Tag>("ab", [:red])
  lowest = Int.min_value()
  expect text.pad_end(lowest) == text
    and text.pad_start(lowest) == text
    and text.center(lowest) == text
  expect text.fit(lowest) == Annotated<Tag>()
  expect text.truncate(Int.max_value()) == text
}

test "a negative width counts as 0" {
  expect markup(tagged<Tag>(" ", [:red]).truncate(-1, "\u{301}")) == "<red>\u{301}</red>"
  expect markup(tagged<Tag>("\u{301}", [:red]).truncate(-1)) == "<red>\u{301}</red>"
}

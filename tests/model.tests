// A slow, obvious model of annotated text: a list of characters, each with all of its annotations.
import annotated { Annotated }

// There are few tags and few characters, so that generated neighbors and searches often match.
pub type Tag = bold | red | link

pub table Symbol | char: Char {
  a              | 'a'
  b              | 'b'
  space          | ' '
  line_feed      | '\n'
  return_key     | '\r'
  accent         | '\u{301}'
  wide           | '日'
  order_mark     | '\u{feff}'
}

pub data Cell { symbol: Symbol, tags: List<Tag> }

pub fn string_of(symbols: [Symbol]) -> Text { symbols.map(symbol => "{symbol.char}").join("") }

pub fn plain_of(cells: [Cell]) -> Text { string_of(cells.map(cell => cell.symbol)) }

// The cells, with `outer` around their own tags.
pub fn inside(outer: [Tag], cells: [Cell]) -> List<Cell> {
  cells.map(cell => Cell { symbol: cell.symbol, tags: outer + cell.tags })
}

// Builds the real text that the cells stand for.
pub fn text_of(cells: [Cell]) -> Annotated<Tag> {
  annotated.concat(cells.map(cell => tagged("{cell.symbol.char}", cell.tags)))
}

pub fn tagged(plain: Str, tags: [Tag]) -> Annotated<Tag> {
  var text = Annotated<Tag>(plain)
  for _, tag in reverse tags { text = text.annotate(tag) }
  text
}

// Expects the text to have just these characters and tags, in the same form as any equal text.
pub fn expect_cells(text: Annotated<Tag>, cells: [Cell]) {
  expect text.plain == plain_of(cells)
  var position = 0
  for cell in cells {
    for _ in 0..cell.symbol.char.utf8_size() {
      expect text.annotations_at(position) == cell.tags
      position += 1
    }
  }

  expect text == text_of(cells)
}

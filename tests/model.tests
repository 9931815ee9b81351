// A slow, obvious model of annotated text: a list of characters, each with all of its annotations.
import annotated { Annotated, Range, Span }

// There are few tags and few characters, so that generated neighbors and searches often match.
pub type Tag = bold | red | link

pub table Symbol | char: Char {
  a              | 'a'
  b              | 'b'
  space          | ' '
  line_feed      | '\n'
  return_key     | '\r'
  accent         | '\u{301}'
  wide           | '日'
  order_mark     | '\u{feff}'
}

// Something to search for, which is short enough to be found often.
pub type Pattern = List<Symbol> where it.size <= 2

pub data Cell { symbol: Symbol, tags: List<Tag> }

pub fn string_of(symbols: [Symbol]) -> Text { symbols.map(symbol => "{symbol.char}").join("") }

pub fn plain_of(cells: [Cell]) -> Text { string_of(cells.map(cell => cell.symbol)) }

// The byte offset at which the cell at `index` starts.
pub fn offset_of(cells: [Cell], index: Int) -> Int { plain_of(cells[..index]).size }

// Every text of `size` of these symbols, where each has one of a few lists of tags. Generated texts
// seldom have long annotations or ranges that touch, so tests try all of these as well.
pub fn short_texts(size: Int = 3, symbols: [Symbol] = [:a]) -> List<List<Cell>> {
  stacks: List<List<Tag>> = [[], [:red], [:bold], [:red, :red], [:red, :bold], [:bold, :red, :bold]]
  choices = stacks.flat_map(tags => symbols.map(symbol => Cell { symbol, tags }))
  var texts: List<List<Cell>> = [[]]
  for _ in 0..size {
    texts = texts.flat_map(cells => choices.map(cell => cells + [cell]))
  }

  texts
}

// Two places in a text. They wrap around its length, so that any generated pair is a valid range.
pub data Stretch { one: u8, other: u8 }

// The index of the first cell in the stretch, and of the one after its last.
pub fn Stretch.indexes(self, count: Int) -> (Int, Int) {
  (one, other) = (Int(@one) % (count + 1), Int(@other) % (count + 1))
  (min(one, other), max(one, other))
}

pub fn Stretch.range_in(self, cells: [Cell]) -> Range {
  (start, end) = @indexes(cells.size)
  Range(offset_of(cells, start), offset_of(cells, end))
}

// The cells, with `outer` around their own tags.
pub fn inside(outer: [Tag], cells: [Cell]) -> List<Cell> {
  cells.map(cell => Cell { symbol: cell.symbol, tags: outer + cell.tags })
}

// The cells between the occurrences of `separator`, which are found from left to right.
pub fn split_cells(cells: [Cell], separator: [Symbol]) -> List<List<Cell>> {
  var parts: List<List<Cell>> = [[]], index = 0
  while index < cells.size {
    ahead = cells[index..].first_items(separator.size).map(cell => cell.symbol)
    if not separator.is_empty() and ahead == separator {
      parts.push([])
      index += separator.size
    } else {
      parts[parts.size - 1].push(cells[index])
      index += 1
    }
  }

  parts
}

// The tags that a replacement for the cells from `start` up to `end` takes on: those that they all
// share, or for an insertion, those that the cells on both sides do.
pub fn tags_taken_on(cells: [Cell], start: Int, end: Int, as_is: Bool = false) -> List<Tag> {
  if as_is { return [] }
  if start < end { return shared_tags(cells[start..end]) }
  if 0 < start < cells.size { shared_tags(cells[start - 1..start + 1]) } else { [] }
}

// The outer tags that all of the cells share.
fn shared_tags(cells: [Cell]) -> List<Tag> {
  var tags = copy cells[0].tags
  while cells.any(cell => cell.tags.first_items(tags.size) != tags) { _ = tags.pop() }
  tags
}

// Builds the real text that the cells stand for.
pub fn text_of(cells: [Cell]) -> Annotated<Tag> {
  annotated.concat(cells.map(cell => tagged("{cell.symbol.char}", cell.tags)))
}

// A string inside these annotations, outermost first.
pub fn tagged<A: Equal + Copy + Owned>(plain: Str, annotations: [A]) -> Annotated<A> {
  var text = Annotated<A>(plain)
  for _, annotation in reverse annotations { text = text.annotate(annotation) }
  text
}

// Writes a text's events as markup, such as "<bold>a</bold>b". A text event that's empty or follows
// another would be invisible, so it gets a | before it.
pub fn markup<A: Equal + Copy + Owned + Shown>(
  text: Annotated<A>,
  name_of: fn(A) -> Text = printed,
) -> Text {
  events = text.render()
  var output = ""
  for index, event in events {
    output.add(match event {
      :open(annotation) => "<{name_of(annotation)}>"
      :text(plain) => {
        is_needless = plain.is_empty() or events.get(index - 1) is some(:text(_))
        if is_needless { "|{plain}" } else { "{plain}" }
      }
      :close(annotation) => "</{name_of(annotation)}>"
    })
  }

  output
}

pub fn printed<A: Shown>(annotation: A) -> Text { "{annotation}" }

// The shortest markup that puts each character inside its tags.
fn markup_of_cells(cells: [Cell]) -> Text {
  var output = "", open = List<Tag>()
  for cell in cells {
    while open != cell.tags.first_items(open.size) {
      output.add("</{open[open.size - 1].name}>")
      _ = open.pop()
    }

    for tag in cell.tags[open.size..] { output.add("<{tag.name}>") }
    open = cell.tags
    output.push_char(cell.symbol.char)
  }

  for _, tag in reverse open { output.add("</{tag.name}>") }
  output
}

// Reads each annotation's range off the events, by looking ahead from its open to its close.
pub fn rendered_spans(text: Annotated<Tag>) -> List<Span<Tag>> {
  events = text.render()
  depths = List.filled_by(
    events.size + 1,
    count => events[..count].count(event => event is :open(_))
      - events[..count].count(event => event is :close(_)),
  )
  offsets = List.filled_by(
    events.size + 1,
    count => events[..count].sum(event => if event is :text(plain) { plain.size } else { 0 }),
  )

  var spans = List<Span<Tag>>()
  for index, event in events {
    :open(annotation) = event else continue
    var after = index + 1
    while depths[after] > depths[index] { after += 1 }
    range = Range(offsets[index], offsets[after])
    spans.push(Span { annotation, range, depth: depths[index] })
  }

  spans
}

// Expects the text to have just these characters and tags, and to render as they should.
pub fn expect_cells(text: Annotated<Tag>, cells: [Cell]) {
  expect text.plain == plain_of(cells)
  var position = 0
  for cell in cells {
    for _ in 0..cell.symbol.char.utf8_size() {
      expect text.annotations_at(position) == cell.tags
      position += 1
    }
  }

  expect text == text_of(cells)
  expect markup(text) == markup_of_cells(cells)
  expect not text.render().has(:text(""))
}

import annotated { Annotated, BadRange, Clash, Range, Replacement }
import ./model {
  Cell, Stretch, Tag, expect_cells, inside, offset_of, short_texts, tags_taken_on, text_of,
}
import ./samples { heron, in_capitals, log_line, parsed }

fn put(start: Int, end: Int, markup: Str = "x") -> Replacement<Text> {
  Replacement { range: Range(start, end), by: parsed(markup) }
}

test "each range gets its own replacement, in whatever order they come" {
  expect log_line().replace_ranges([put(12, 17, "E2"), put(0, 5, "<u>E1</u>")])
    == parsed("<red><b><u>E1</u>:</b> disk</red> E2")
  expect log_line().replace_ranges([], each(false, true)) == log_line()
}

test "edited excerpts can all be put back as they are" {
  replacements = [Range(10, 15), Range(0, 3)].map(range => {
    Replacement { range, by: in_capitals(heron(), range.start, range.end) }
  })

  expect heron().replace_ranges(replacements, as_is: true)
    == parsed("<S><NP>THE <N>heron</N></NP> WAITS</S>")
}

test "excerpts that swap places as they are take their own annotations along" {
  excerpts = heron().slices([Range(0, 3), Range(10, 15)])
  swapped = [
    Replacement { range: Range(0, 3), by: excerpts[1] },
    Replacement { range: Range(10, 15), by: excerpts[0] },
  ]

  expect heron().replace_ranges(swapped, as_is: true)
    == parsed("<S>waits<NP> <N>heron</N></NP> <NP>the</NP></S>")
}

test "insertions go in the list's order, between the ranges that touch there" {
  touching = [put(2, 4, "X"), put(2, 2, "1"), put(1, 2, ""), put(2, 2, "2"), put(4, 4, "3")]
  expect parsed("<b>ab</b><i>cd</i>").replace_ranges(touching) == parsed("<b>a</b>12<i>X</i>3")
  expect parsed("").replace_ranges([put(0, 0, "1"), put(0, 0, "2")]) == parsed("12")
}

test "a replacement takes on what it would if it were the only one" {
  expect parsed("<b>a</b>-<b>c</b>").replace_ranges([put(1, 2, ""), put(1, 1, "+")])
    == parsed("<b>a</b>+<b>c</b>")
}

test "the first bad range is reported before a clash" {
  (start, end) = each((0, 2), (2, 2), (4, 1), (7, 7), (Int.min_value(), Int.max_value()))
  replacements: List<Replacement<Text>> = [put(0, 4), put(1, 5), put(start, end)]
  text = parsed("a日bc")
  expect text.replace_ranges(replacements) fails BadRange { index: 2 }
  expect text.replace_ranges(replacements + [put(-1, 0)]) fails BadRange { index: 2 }
}

test "ranges clash if they share a character, or an empty one is inside another" {
  text = parsed("a日bc")
  expect text.replace_ranges([put(4, 6), put(0, 1), put(5, 5)]) fails Clash { first: 0, second: 2 }
  expect text.replace_ranges([put(0, 1), put(0, 1)]) fails Clash { first: 0, second: 1 }
  expect text.replace_ranges([put(1, 4), put(0, 6)]) fails Clash { first: 0, second: 1 }

  clash = Clash { first: 0, second: 2 }
  expect "{clash}" == "ranges 0 and 2 overlap, so they can't both be replaced"
}

// A replacement in the model, whose positions count cells.
data Edit { start: Int, end: Int, by: List<Cell> }

fn Edit.covers(self, index: Int) -> Bool { @start <= index < @end }

fn Edit.is_insertion_in(self, other: Edit) -> Bool {
  @start == @end and other.start < @start < other.end
}

fn Edit.clashes_with(self, other: Edit) -> Bool {
  max(@start, other.start) < min(@end, other.end)
    or @is_insertion_in(other)
    or other.is_insertion_in(self)
}

// The model. Each position gets its insertions, then the replacement that starts there, and then
// its own cell if that's kept.
fn edited_cells(cells: [Cell], edits: [Edit], as_is: Bool) -> List<Cell> {
  var edited = List<Cell>()
  for at in 0..=cells.size {
    here = edits.filter(change => change.start == at)
    for change in here.filter(one => one.end == at) + here.filter(one => one.end > at) {
      edited += inside(tags_taken_on(cells, change.start, change.end, as_is), change.by)
    }

    if at < cells.size and not edits.any(change => change.covers(at)) { edited.push(cells[at]) }
  }

  edited
}

fn expect_ranges_replaced(cells: [Cell], edits: [Edit], as_is: Bool) {
  replacements = edits.map(change => Replacement {
    range: Range(offset_of(cells, change.start), offset_of(cells, change.end)),
    by: text_of(change.by),
  })

  replaced = text_of(cells).replace_ranges(replacements, as_is) catch Clash(clash) {
    expect clash.first < clash.second and edits[clash.first].clashes_with(edits[clash.second])
    return
  }

  expect without_clashes(edits) == edits
  expect_cells(replaced, edited_cells(cells, edits, as_is))
}

fn without_clashes(edits: [Edit]) -> List<Edit> {
  var apart = List<Edit>()
  for change in edits {
    if not apart.any(other => change.clashes_with(other)) { apart.push(change) }
  }

  apart
}

// Short replacements keep a long list of them quick to check.
type FewCells = List<Cell> where it.size <= 3

test "replace_ranges agrees with the model" (
  cells: List<Cell>,
  drawn: List<(Stretch, FewCells)>,
  as_is: Bool,
) {
  edits = drawn.map(((stretch, by)) => {
    (start, end) = stretch.indexes(cells.size)
    Edit { start, end, by }
  })

  expect_ranges_replaced(cells, edits, as_is)
  expect_ranges_replaced(cells, without_clashes(edits), as_is)
}

test "replace_ranges agrees with the model on every short text" {
  cells = each(short_texts())
  as_is = each(false, true)
  var edits = List<Edit>()
  for end in 0..=cells.size {
    for start in 0..=end {
      edits.push(Edit { start, end, by: [] })
      edits.push(Edit { start, end, by: [Cell { symbol: :b, tags: [:red] }] })
    }
  }

  for first in edits {
    for second in edits { expect_ranges_replaced(cells, [first, second], as_is) }
  }
}

test "excerpts that are put back as they are give an equal text" (
  cells: List<Cell>,
  drawn: List<Stretch>,
) {
  var ranges = List<Range>()
  for range in drawn.map(stretch => stretch.range_in(cells)) {
    if ranges.all(other => other.end <= range.start or range.end <= other.start) {
      ranges.push(range)
    }
  }

  text = text_of(cells)
  excerpts = text.slices(ranges)
  replacements = List.filled_by(ranges.size, i => Replacement { range: ranges[i], by: excerpts[i] })
  expect text.replace_ranges(replacements, as_is: true) == text
}

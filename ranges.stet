// Ranges of a text, and the one rule for which of them the calls accept.

part of annotated

// The byte offsets from `start` up to, but not including, `end`.
pub data Range { start: Int, end: Int }

pub fn Range.new(start: Int, end: Int) -> Range { Range { start, end } }

// `slice` would refuse the range at this index of a list.
pub data BadRange { index: Size }

BadRange is Shown {
  fn text(self) -> Text {
    "range {@index} is backward, outside the text or inside a character"
  }
}

// Whether the range's offsets are in order, within the text and between characters.
fn Annotated.can_slice(self, range: Range) -> Bool {
  @plain.slice(range.start, range.end) is not none
}

// Fails with the index of the first item whose range is bad.
inline fn Annotated.check_ranges<A: Equal + Copy + Owned, Item>(
  self,
  items: [Item],
  range_of: pure fn(Item) -> Range,
) fails BadRange {
  if items.find_where(item => not @can_slice(range_of(item))) is some(index) {
    fail BadRange { index }
  }
}

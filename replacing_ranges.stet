// Replaces many ranges of a text in one pass, each by its own replacement.

part of annotated

// A text to put in place of a range.
pub data Replacement<A: Equal + Copy + Owned> { range: Range, by: Annotated<A> }

// The ranges at these indexes share a character, or one is empty and lies strictly inside the
// other. The lower index is first. Unlike in an Overlap, one may contain the other.
pub data Clash { first: Size, second: Size }

Clash is Shown {
  fn text(self) -> Text {
    "ranges {@first} and {@second} overlap, so they can't both be replaced"
  }
}

// Returns a copy that has each replacement in place of its range. The ranges are all positions in
// this text, and may touch and come in any order. Each replacement gets the annotations that
// `replace_range` would give it, with the same `as_is`.
//
// Insertions at one position go in the list's order, after the replacement of a range that ends
// there, and before that of one that starts there.
pub fn Annotated.replace_ranges(
  self,
  replacements: [Replacement<A>],
  as_is: Bool = false,
) -> Annotated<A> fails BadRange | Clash {
  spec are_valid = every one in replacements { @is_range(one.range.start, one.range.end) }
  spec sorted = replacing_order(replacements).map(index => replacements[index])
  claim succeeds == (are_valid and none_clash(replacements))
  claim if fails BadRange { index } { @is_first_bad(replacements.map(one => one.range), index) }
  claim if fails Clash { first, second } {
    are_valid
      and first < second < replacements.size
      and replacements[first].range.clashes_with(replacements[second].range)
  }

  claim if succeeds { are_in_a_row(sorted, @plain.size) }
  claim if succeeds { result.plain == edited_plain(@plain, sorted, @plain.size) }
  claim if succeeds {
    result.layers() == edited_layers(@layers(), sorted, @plain.size, as_is)
  }

  @check_ranges(replacements, replacement => replacement.range)
  order = replacing_order(replacements)
  if find_clash(replacements, order) is some(clash) { fail clash }

  prove are_in_a_row(sorted, @plain.size)
  var replaced = Annotated<A>.new(), reader = Reader<A> {}, copied = 0
  for done, index in order {
    invariant copied == if done == 0 { 0 } else { sorted[done - 1].range.end }
    invariant @plain.is_boundary(copied) and reader.can_continue(replaced, @runs, copied)
    invariant are_in_a_row(sorted[..done], copied)
    invariant replaced.plain == edited_plain(@plain, sorted[..done], copied)
    invariant replaced.layers() == edited_layers(@layers(), sorted[..done], copied, as_is)

    Replacement { range, by } = replacements[index]
    replaced.append_range(self, edit reader, copied, range.start)
    replaced.append_replacement(self, edit reader, range.start, range.end, by, as_is)
    copied = range.end
  }

  replaced.append_range(self, edit reader, copied, @plain.size)
  replaced
}

// A byte that's in none of the ranges is kept, with the annotations that it had.
pub proof fn unreplaced_bytes_are_kept<A: Equal + Copy + Owned>(
  text: Annotated<A>,
  replacements: [Replacement<A>],
  as_is: Bool,
  position: Int,
) {
  spec sorted = replacing_order(replacements).map(index => replacements[index])
  spec after = shifted(sorted, position)

  require 0 <= position < text.plain.size
  require every one in replacements { not one.range.covers(position) }

  claim if text.replace_ranges(replacements, as_is) returns replaced {
    0 <= after < replaced.plain.size
      and replaced.plain.bytes[after] == text.plain.bytes[position]
      and replaced.layers()[after] == text.layers()[position]
  }

  if text.replace_ranges(replacements, as_is) returns _ {
    edits_keep_byte(text.plain, sorted, text.plain.size, position)
    edits_keep_layer(text.layers(), sorted, text.plain.size, as_is, position)
  }
}

// Putting excerpts that don't overlap back in their places, as they are, gives an equal text.
pub proof fn excerpts_go_back<A: Equal + Copy + Owned>(
  text: Annotated<A>,
  excerpts: [Replacement<A>],
) {
  require none_clash(excerpts)
  require every one in excerpts {
    text.is_range(one.range.start, one.range.end)
      and one.by.is_range_of(text, one.range.start, one.range.end)
  }

  claim not (text.replace_ranges(excerpts, as_is: true) fails _)
  claim if text.replace_ranges(excerpts, as_is: true) returns restored { restored == text }

  if text.replace_ranges(excerpts, as_is: true) returns restored {
    spec sorted = replacing_order(excerpts).map(index => excerpts[index])
    excerpts_change_nothing(text, sorted, text.plain.size)
    equal_means_same_content(restored, text)
  }
}

// Returns the replacements' indexes in the order that they go in. Ties stay in the list's order.
fn replacing_order<A: Equal + Copy + Owned>(replacements: [Replacement<A>]) -> List<Int> {
  claim is_replacing_order(replacements, result)

  replacements.sorted_indexes((first, second) => first.range.is_replaced_before(second.range))
}

fn Range.is_replaced_before(self, other: Range) -> Bool {
  @start < other.start or (@start == other.start and @end < other.end)
}

// Returns two ranges that clash, if there are any. If any do, so do two neighbors in `order`.
inline fn find_clash<A: Equal + Copy + Owned>(
  replacements: [Replacement<A>],
  order: [Int],
) -> Clash? {
  spec is_ready = is_replacing_order(replacements, order)
    and every one in replacements { one.range.start <= one.range.end }
  claim if is_ready and result is none { none_clash(replacements) }
  claim if is_ready and result is some(Clash { first, second }) {
    first < second < replacements.size
      and replacements[first].range.clashes_with(replacements[second].range)
  }

  for place in 1..order.size {
    invariant if is_ready {
      every j in 0..min(place, order.size) {
        every i in 0..j {
          replacements[order[i]].range.end <= replacements[order[j]].range.start
        }
      }
    }

    (earlier, later) = (order[place - 1], order[place])
    if replacements[later].range.start < replacements[earlier].range.end {
      return Clash { first: min(earlier, later), second: max(earlier, later) }
    }
  }

  none
}

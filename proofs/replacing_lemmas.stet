// Lemmas that the laws of replace_ranges cite. A reader of its claims can skip them.

part of annotated

// From `end` on, every position moves by the same amount.
proof fn edited_plain_size<A: Equal + Copy + Owned>(
  plain: [u8],
  sorted: [Replacement<A>],
  end: Int,
  position: Int,
) {
  require are_in_a_row(sorted, end), end <= plain.size, end <= position
  decreases sorted.size

  claim edited_plain(plain, sorted, end).size - end == shifted(sorted, position) - position

  if sorted.last() is some(last) {
    edited_plain_size(plain, sorted[..sorted.size - 1], last.range.start, position)
  }
}

proof fn edited_layers_size<A: Equal + Copy + Owned>(
  layers: [[A]],
  sorted: [Replacement<A>],
  end: Int,
  as_is: Bool,
  position: Int,
) {
  require are_in_a_row(sorted, end), end <= layers.size, end <= position
  decreases sorted.size

  claim edited_layers(layers, sorted, end, as_is).size - end == shifted(sorted, position) - position

  if sorted.last() is some(last) {
    edited_layers_size(layers, sorted[..sorted.size - 1], last.range.start, as_is, position)
  }
}

proof fn edits_keep_byte<A: Equal + Copy + Owned>(
  plain: [u8],
  sorted: [Replacement<A>],
  end: Int,
  position: Int,
) {
  require are_in_a_row(sorted, end), 0 <= position < end <= plain.size
  require every one in sorted { not one.range.covers(position) }
  decreases sorted.size

  claim edited_plain(plain, sorted, end).get(shifted(sorted, position)) == plain[position]

  if sorted.last() is some(last) {
    spec before = sorted[..sorted.size - 1]
    if position < last.range.start {
      edits_keep_byte(plain, before, last.range.start, position)
    } else {
      edited_plain_size(plain, before, last.range.start, position)
    }
  }
}

proof fn edits_keep_layer<A: Equal + Copy + Owned>(
  layers: [[A]],
  sorted: [Replacement<A>],
  end: Int,
  as_is: Bool,
  position: Int,
) {
  require are_in_a_row(sorted, end), 0 <= position < end <= layers.size
  require every one in sorted { not one.range.covers(position) }
  decreases sorted.size

  claim edited_layers(layers, sorted, end, as_is).get(shifted(sorted, position)) == layers[position]

  if sorted.last() is some(last) {
    spec before = sorted[..sorted.size - 1]
    if position < last.range.start {
      edits_keep_layer(layers, before, last.range.start, as_is, position)
    } else {
      edited_layers_size(layers, before, last.range.start, as_is, position)
    }
  }
}

proof fn excerpts_change_nothing<A: Equal + Copy + Owned>(
  text: Annotated<A>,
  sorted: [Replacement<A>],
  end: Int,
) {
  require are_in_a_row(sorted, end), end <= text.plain.size
  require every one in sorted { one.by.is_range_of(text, one.range.start, one.range.end) }
  decreases sorted.size

  claim edited_plain(text.plain, sorted, end) == text.plain.bytes[..end]
  claim edited_layers(text.layers(), sorted, end, true) == text.layers()[..end]

  if sorted.last() is some(last) {
    excerpts_change_nothing(text, sorted[..sorted.size - 1], last.range.start)
  }
}

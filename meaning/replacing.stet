// The definitions behind the claims about replacing.

part of annotated

// --- What a replacement takes on ---

// The annotations that a replacement for a range goes inside.
pub spec fn taken_on<A: Equal + Copy + Owned>(
  layers: [[A]],
  start: Int,
  end: Int,
  as_is: Bool,
) -> [A] {
  require 0 <= start <= end <= layers.size

  if as_is { [] } else { enclosing(layers, start, end) }
}

// The annotations that enclose a range, or if it's empty, the bytes on both sides of it.
pub spec fn enclosing<A: Equal + Copy + Owned>(layers: [[A]], start: Int, end: Int) -> [A] {
  require 0 <= start <= end <= layers.size

  if start < end { return shared(layers[start..end]) }
  if 0 < start < layers.size { shared(layers[start - 1..start + 1]) } else { [] }
}

// --- Replacing one range, or every match ---

// Whether this text is `source` with `by` in place of start..end. Unless it goes in as it is, `by`
// is inside what enclosed that range.
pub spec fn Annotated.is_splice_of(
  self,
  source: Annotated<A>,
  start: Int,
  end: Int,
  by: Annotated<A>,
  as_is: Bool,
) -> Bool {
  before = source.layers()
  0 <= start <= end <= source.plain.size
    and @plain == source.plain.bytes[..start] + by.plain.bytes + source.plain.bytes[end..]
    and @layers()
      == before[..start] + nested(taken_on(before, start, end, as_is), by.layers()) + before[end..]
}

// The layers of a text after each occurrence of `part` is replaced.
pub spec fn replaced_layers<A: Equal + Copy + Owned>(
  plain: [u8],
  layers: [[A]],
  part: [u8],
  by: [[A]],
) -> [[A]] {
  require layers.size == plain.size
  decreases plain.size

  start = plain.find_bytes(part) else return layers
  if part.size == 0 { return layers }
  end = start + part.size
  layers[..start]
    + nested(shared(layers[start..end]), by)
    + replaced_layers(plain[end..], layers[end..], part, by)
}

// --- Replacing many ranges ---

// Whether the ranges share a byte, or one is empty and lies strictly inside the other.
pub spec fn Range.clashes_with(self, other: Range) -> Bool {
  max(@start, other.start) < min(@end, other.end)
    or (@start == @end and other.start < @start < other.end)
    or (other.start == other.end and @start < other.start < @end)
}

pub spec fn none_clash<A: Equal + Copy + Owned>(replacements: [Replacement<A>]) -> Bool {
  every j in 0..replacements.size {
    every i in 0..j {
      not replacements[i].range.clashes_with(replacements[j].range)
    }
  }
}

// Whether `order` has each replacement's index once: by start, then by end, then as in the list.
pub spec fn is_replacing_order<A: Equal + Copy + Owned>(
  replacements: [Replacement<A>],
  order: [Int],
) -> Bool {
  order.size == replacements.size
    and (every index in order { 0 <= index < replacements.size })
    and (every index in 0..replacements.size { order.has(index) })
    and every j in 0..order.size {
      every i in 0..j {
        earlier = replacements[order[i]].range
        later = replacements[order[j]].range
        earlier.start < later.start
          or (earlier.start == later.start and earlier.end < later.end)
          or (earlier == later and order[i] < order[j])
      }
    }
}

// Whether the ranges are within 0..end, and each ends by the time that the later ones start.
pub spec fn are_in_a_row<A: Equal + Copy + Owned>(sorted: [Replacement<A>], end: Int) -> Bool {
  0 <= end
    and (every one in sorted { 0 <= one.range.start <= one.range.end <= end })
    and every j in 0..sorted.size {
      every i in 0..j { sorted[i].range.end <= sorted[j].range.start }
    }
}

// What a string becomes up to `end`, after these replacements, which are in order.
pub spec fn edited_plain<A: Equal + Copy + Owned>(
  plain: [u8],
  sorted: [Replacement<A>],
  end: Int,
) -> [u8] {
  require are_in_a_row(sorted, end), end <= plain.size

  last = sorted.last() else return plain[..end]
  edited_plain(plain, sorted[..sorted.size - 1], last.range.start)
    + last.by.plain.bytes
    + plain[last.range.end..end]
}

// The same for its layers. What a replacement takes on goes by the original layers alone.
pub spec fn edited_layers<A: Equal + Copy + Owned>(
  layers: [[A]],
  sorted: [Replacement<A>],
  end: Int,
  as_is: Bool,
) -> [[A]] {
  require are_in_a_row(sorted, end), end <= layers.size

  last = sorted.last() else return layers[..end]
  edited_layers(layers, sorted[..sorted.size - 1], last.range.start, as_is)
    + nested(taken_on(layers, last.range.start, last.range.end, as_is), last.by.layers())
    + layers[last.range.end..end]
}

// Where a byte that's kept goes: it moves by what the replacements before it add or take away.
pub spec fn shifted<A: Equal + Copy + Owned>(replacements: [Replacement<A>], position: Int) -> Int {
  position + replacements.sum(one => {
    if one.range.end <= position {
      one.by.plain.size - (one.range.end - one.range.start)
    } else {
      0
    }
  })
}

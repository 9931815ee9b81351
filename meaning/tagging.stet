// The definitions behind the claims about putting annotations on.

part of annotated

// Whether the ranges overlap, and neither contains the other.
pub spec fn Range.crosses(self, other: Range) -> Bool {
  max(@start, other.start) < min(@end, other.end)
    and not @contains(other)
    and not other.contains(self)
}

pub spec fn none_cross<A: Equal + Copy + Owned>(entries: [Entry<A>]) -> Bool {
  every first in entries {
    every second in entries { not first.range.crosses(second.range) }
  }
}

// Whether `order` has each entry's index once: by start, then widest first, then as in the list.
pub spec fn is_opening_order<A: Equal + Copy + Owned>(entries: [Entry<A>], order: [Int]) -> Bool {
  order.size == entries.size
    and (every index in order { 0 <= index < entries.size })
    and (every index in 0..entries.size { order.has(index) })
    and every j in 0..order.size {
      every i in 0..j {
        earlier = entries[order[i]].range
        later = entries[order[j]].range
        earlier.start < later.start
          or (earlier.start == later.start and earlier.end > later.end)
          or (earlier == later and order[i] < order[j])
      }
    }
}

pub spec fn in_order<A: Equal + Copy + Owned>(entries: [Entry<A>], order: [Int]) -> [Entry<A>] {
  require every index in order { 0 <= index < entries.size }

  order.map(index => entries[index])
}

pub spec fn entries_of<A: Equal + Copy + Owned>(spans: [Span<A>]) -> [Entry<A>] {
  spans.map(span => Entry { annotation: span.annotation, range: span.range })
}

// The entries that cover a position, in the list's order.
pub spec fn covering<A: Equal + Copy + Owned>(entries: [Entry<A>], position: Int) -> [Entry<A>] {
  claim every entry in result { entry.range.covers(position) and entries.has(entry) }

  last = entries.last() else return []
  before = covering(entries[..entries.size - 1], position)
  if last.range.covers(position) { before + [last] } else { before }
}

// Whether a new annotation belongs inside an old one, on a character that they both cover.
pub spec fn is_inside(new_range: Range, old_range: Range, innermost: Bool) -> Bool {
  innermost or not new_range.contains(old_range)
}

// One character's old and new annotations, merged without changing the order of either.
pub spec fn interleaved<A: Equal + Copy + Owned>(
  olds: [Entry<A>],
  news: [Entry<A>],
  innermost: Bool,
) -> [A] {
  decreases olds.size + news.size
  claim result.size == olds.size + news.size

  if news.last() is some(new_entry)
      and (olds.size == 0 or is_inside(new_entry.range, olds[olds.size - 1].range, innermost)) {
    return interleaved(olds, news[..news.size - 1], innermost) + [new_entry.annotation]
  }

  old_entry = olds.last() else return []
  interleaved(olds[..olds.size - 1], news, innermost) + [old_entry.annotation]
}

// Whether `whole` has all of `part` in the same order, perhaps with others among them.
pub spec fn is_subsequence<A: Equal>(part: [A], whole: [A]) -> Bool {
  decreases whole.size

  wanted = part.last() else return true
  last = whole.last() else return false
  is_subsequence(part, whole[..whole.size - 1])
    or (wanted == last and is_subsequence(part[..part.size - 1], whole[..whole.size - 1]))
}

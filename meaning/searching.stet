// The definition behind the claims about searching.

part of annotated

// The matches that a search from `position` finds, if it goes on from the end of each.
pub spec fn matches_from(plain: Str, part: [u8], position: Int) -> [Range] {
  require 0 <= position <= plain.size
  decreases plain.size - position

  distance = plain.bytes[position..].find_bytes(part) else return []
  if part.size == 0 { return [] }
  start = position + distance
  [Range { start, end: start + part.size }] + matches_from(plain, part, start + part.size)
}

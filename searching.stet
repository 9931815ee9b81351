// Searches annotated text. A search only looks at the string, so a match can cross annotations.

part of annotated

// Returns the offset at which `part` first occurs, whatever annotations it crosses.
pub fn Annotated.find(self, part: Str) -> Int? {
  claim (result is not none) == any start in 0..=@plain.size { appears_at(@plain, part, start) }
  claim if result is some(start) {
    appears_at(@plain, part, start)
      and every earlier in 0..start { not appears_at(@plain, part, earlier) }
  }

  // A match can always be cut out.
  claim if result is some(start) { @plain.slice(start, start + part.size) == part }

  @plain.bytes.find_bytes(part)
}

// Returns the ranges that `replace` would replace. Matches are found from left to right, whatever
// annotations they cross, and don't overlap. An empty `part` matches nowhere.
pub fn Annotated.find_all(self, part: Str) -> List<Range> {
  claim result == matches_from(@plain, part, 0)
  claim every range in result { @plain.slice(range.start, range.end) == part }

  var matches = List<Range>(), searched = 0
  while not part.is_empty() and @plain.bytes[searched..].find_bytes(part) is some(distance) {
    invariant @plain.is_boundary(searched)
    invariant matches + matches_from(@plain, part, searched) == matches_from(@plain, part, 0)

    start = searched + distance
    searched = start + part.size
    matches.push(Range(start, searched))
  }

  matches
}

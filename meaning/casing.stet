// The definitions behind the claims about changing case.

part of annotated

// What `unicode.upper` or `unicode.lower` gives, in the terms of that package's own claims.
spec fn in_case(letter_case: LetterCase, plain: [u8]) -> [u8] {
  match letter_case {
    :upper => unicode.utf8_of_chars(forms.apply_mapping(:upper, utf8_chars(plain)))
    :lower => unicode.lowered(plain)
  }
}

// Where a position goes when a string changes case: to the end of what the text before it becomes.
spec fn moved(letter_case: LetterCase, plain: [u8], position: Int) -> Int {
  in_case(letter_case, plain.slice(0, position) else []).size
}

// Whether a character starts at `start`, and the byte at `at` is part of what it becomes.
spec fn becomes(letter_case: LetterCase, plain: [u8], start: Int, at: Int) -> Bool {
  lead = plain.get(start) else return false
  plain.is_boundary(start)
    and moved(letter_case, plain, start) <= at < moved(letter_case, plain, start + utf8_width(lead))
}

// Whether all that each character of `source` becomes has that character's annotations here.
spec fn Annotated.has_layers_of(self, source: Annotated<A>, letter_case: LetterCase) -> Bool {
  every start in 0..source.plain.size {
    every at in 0..@plain.size {
      if becomes(letter_case, source.plain, start, at) { @layers()[at] == source.layers()[start] }
    }
  }
}

// Whether `after` has the same annotations as `before`, in the same order and at the same depths,
// each on just what its own characters of `plain` become.
spec fn are_moved_spans<A: Equal + Copy + Owned>(
  after: [Span<A>],
  before: [Span<A>],
  letter_case: LetterCase,
  plain: [u8],
) -> Bool {
  after.size == before.size and every i, span in before {
    after[i].annotation == span.annotation
      and after[i].depth == span.depth
      and after[i].range.start == moved(letter_case, plain, span.range.start)
      and after[i].range.end == moved(letter_case, plain, span.range.end)
  }
}

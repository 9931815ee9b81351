// Lemmas that the proofs in casing.stet cite.

part of annotated

// What a string becomes in lower case when it follows `context`. One character of context, or none,
// can stand for any text before it, since all that matters is whether a Σ would be inside a word.
spec fn lowered_after(context: [u8], plain: [u8]) -> [u8] {
  whole = unicode.lowered(context + plain)
  whole[min(unicode.lowered(context).size, whole.size)..]
}

proof fn context_keeps_size(context: [u8], plain: [u8]) {
  require is_utf8(context), utf8_chars(context).size <= 1

  claim unicode.lowered(context + plain) == unicode.lowered(context) + lowered_after(context, plain)
  claim lowered_after(context, plain).size == unicode.lowered(plain).size
  claim unicode.lowered(context + plain).is_boundary(unicode.lowered(context).size)

  utf8_chars_join(context, plain)
  if utf8_chars(context).size == 1 {
    prove utf8_chars(context + plain)[1..] == utf8_chars(plain)
    unfold unicode.lowered(context) 3
    unfold unicode.lowered(context + plain) 2
    unfold unicode.lowered(plain)
  }
}

// The next character either becomes the context, or is passed over, as an accent is.
proof fn context_moves_on(context: [u8], first: [u8], rest: [u8]) {
  spec whole = lowered_after(context, first + rest)
  spec size = unicode.lowered(first).size

  require is_utf8(context), utf8_chars(context).size <= 1
  require is_utf8(first), utf8_chars(first).size == 1

  claim size <= whole.size
  claim whole[size..] == lowered_after(first, rest) or whole[size..] == lowered_after(context, rest)

  utf8_chars_join(first, rest)
  utf8_chars_join(context, rest)
  utf8_chars_join(context, first + rest)
  context_keeps_size(first, rest)
  context_keeps_size(context, rest)
  context_keeps_size(context, first + rest)
  if utf8_chars(context).size == 1 {
    prove utf8_chars(first + rest)[1..] == utf8_chars(rest)
    prove utf8_chars(context + rest)[1..] == utf8_chars(rest)
    prove utf8_chars(context + (first + rest))[1..] == utf8_chars(first + rest)
    unfold unicode.lowered(first) 3
    unfold unicode.lowered(context) 3
    unfold unicode.lowered(first + rest) 2
    unfold unicode.lowered(context + rest) 2
    unfold unicode.lowered(context + (first + rest)) 3
  }
}

proof fn lowered_sizes_add_up(context: [u8], before: [u8], after: [u8]) {
  spec whole = lowered_after(context, before + after)

  require is_utf8(context), utf8_chars(context).size <= 1, is_utf8(before), is_utf8(after)
  decreases before.size

  claim whole.size == unicode.lowered(before).size + unicode.lowered(after).size
  claim whole.is_boundary(unicode.lowered(before).size)

  context_keeps_size(context, before + after)
  if before.size > 0 {
    spec first = before[..utf8_width(before[0])]
    spec rest = before[first.size..]
    context_keeps_size(first, rest)
    context_moves_on(context, first, rest + after)
    lowered_sizes_add_up(context, rest, after)
    lowered_sizes_add_up(first, rest, after)
  }
}

proof fn upper_joins(before: [u8], after: [u8]) {
  require is_utf8(before), is_utf8(after)

  claim in_case(:upper, before + after) == in_case(:upper, before) + in_case(:upper, after)
  claim is_utf8(in_case(:upper, after))

  utf8_chars_join(before, after)
  forms.mapping_matches_utf8(:upper, after)
  spec first = forms.apply_mapping(:upper, utf8_chars(before))
  spec second = forms.apply_mapping(:upper, utf8_chars(after))
  prove forms.apply_mapping(:upper, utf8_chars(before) + utf8_chars(after)) == first + second
  prove unicode.utf8_of_chars(first + second)
    == unicode.utf8_of_chars(first) + unicode.utf8_of_chars(second)
  unicode.utf8_round_trips_chars(second)
}

// The two halves of a string take as many bytes together as they do apart.
proof fn sizes_add_up(letter_case: LetterCase, plain: [u8], position: Int) {
  spec whole = in_case(letter_case, plain)
  spec before = in_case(letter_case, plain[..position])

  require is_utf8(plain), plain.is_boundary(position)

  claim whole.size == before.size + in_case(letter_case, plain[position..]).size
  claim whole.is_boundary(before.size)

  if letter_case == :upper {
    upper_joins(plain[..position], plain[position..])
  } else {
    lowered_sizes_add_up([], plain[..position], plain[position..])
    prove lowered_after([], plain) == unicode.lowered(plain)
  }
}

proof fn upper_is_not_empty(code: Int) {
  require unicode.is_scalar_value(code)

  claim forms.apply_mapping(:upper, [code]).size > 0

  unfold forms.apply_mapping(:upper, [code]) 3
}

proof fn no_character_vanishes(letter_case: LetterCase, plain: [u8]) {
  require is_utf8(plain)

  claim (in_case(letter_case, plain).size == 0) == (plain.size == 0)

  if letter_case == :upper and plain.size > 0 { upper_is_not_empty(utf8_chars(plain)[0]) }
}

// A range moves to a range of the converted string, of the size that it has if it's converted
// alone.
proof fn range_is_moved(letter_case: LetterCase, plain: Str, start: Int, end: Int) {
  spec from = moved(letter_case, plain, start)
  spec to = moved(letter_case, plain, end)

  require start <= end, plain.is_boundary(start), plain.is_boundary(end)

  claim to == from + in_case(letter_case, plain.bytes[start..end]).size
  claim (from < to) == (start < end)
  claim in_case(letter_case, plain).is_boundary(from)
    and in_case(letter_case, plain).is_boundary(to)

  sizes_add_up(letter_case, plain, start)
  sizes_add_up(letter_case, plain, end)
  sizes_add_up(letter_case, plain.bytes[..end], start)
  no_character_vanishes(letter_case, plain.bytes[start..end])
}

proof fn same_runs_are_open<A: Equal + Copy + Owned>(
  first: [Run<A>],
  at: Int,
  second: [Run<A>],
  other: Int,
) {
  require first.size == second.size
  require every i in 0..first.size {
    first[i].kept == second[i].kept
      and first[i].opened == second[i].opened
      and (first[i].start <= at) == (second[i].start <= other)
  }

  decreases first.size

  claim open_after(first) == open_after(second) and open_at(first, at) == open_at(second, other)

  if first.size > 0 {
    same_runs_are_open(first[..first.size - 1], at, second[..first.size - 1], other)
  }
}

proof fn character_keeps_layer<A: Equal + Copy + Owned>(
  text: Annotated<A>,
  source: Annotated<A>,
  letter_case: LetterCase,
  start: Int,
  at: Int,
) {
  spec end = start + utf8_width(source.plain[start])

  require text.plain == in_case(letter_case, source.plain)
  require text.runs.size == source.runs.size, are_moved(text.runs, source, letter_case)
  require becomes(letter_case, source.plain, start, at)

  claim text.layers().get(at) == source.layers()[start]

  prove source.plain.is_boundary(end)
  range_is_moved(letter_case, source.plain, start, end)
  prove every i, run in source.runs { (text.runs[i].start <= at) == (run.start <= start) } by {
    if run.start <= start {
      range_is_moved(letter_case, source.plain, run.start, start)
    } else {
      prove end <= run.start
      range_is_moved(letter_case, source.plain, end, run.start)
    }
  }

  same_runs_are_open(text.runs, at, source.runs, start)
}

proof fn moved_runs_have_layers<A: Equal + Copy + Owned>(
  text: Annotated<A>,
  source: Annotated<A>,
  letter_case: LetterCase,
) {
  require text.plain == in_case(letter_case, source.plain)
  require text.runs.size == source.runs.size, are_moved(text.runs, source, letter_case)

  claim text.has_layers_of(source, letter_case)

  prove every start in 0..source.plain.size {
    every at in 0..text.plain.size {
      if becomes(letter_case, source.plain, start, at) {
        text.layers()[at] == source.layers()[start]
      }
    }
  } by {
    character_keeps_layer(text, source, letter_case, start, at)
  }
}

// The spans of the first `count` runs move with those runs.
proof fn moved_runs_have_listing<A: Equal + Copy + Owned>(
  text: Annotated<A>,
  source: Annotated<A>,
  letter_case: LetterCase,
  count: Int,
) {
  spec before = listing(source.runs[..count], source.plain.size)
  spec after = listing(text.runs[..count], text.plain.size)

  require text.plain == in_case(letter_case, source.plain)
  require text.runs.size == source.runs.size, are_moved(text.runs, source, letter_case)
  require 0 <= count <= source.runs.size
  decreases count

  claim after.size == before.size
  claim every i, span in before {
    after[i].annotation == span.annotation
      and after[i].depth == span.depth
      and after[i].start == moved(letter_case, source.plain, span.start)
      and after[i].end == moved(letter_case, source.plain, span.end)
      and (after[i].end == text.plain.size) == (span.end == source.plain.size)
  }

  prove moved(letter_case, source.plain, source.plain.size) == text.plain.size
  if count > 0 {
    moved_runs_have_listing(text, source, letter_case, count - 1)
  }
}

// Changes annotated text to upper or lower case, as the package unicode does a string.
//
// What a character becomes has that character's annotations, however many characters that is.

part of annotated

// Returns the text in upper case, by Unicode's full conversion, so that ß becomes SS. Its size may
// change, so a range that was taken before the call may not fit the result.
pub fn Annotated.upper(self) -> Annotated<A> {
  claim result.plain == unicode.upper(@plain)
  claim result.has_layers_of(self, :upper)
  claim are_moved_spans(result.spans(), @spans(), :upper, @plain)

  @converted(:upper)
}

// Returns the text in lower case, by Unicode's full conversion. A Σ that ends a word becomes ς,
// whatever annotations the word crosses. As with `upper`, an earlier range may not fit the result.
pub fn Annotated.lower(self) -> Annotated<A> {
  claim result.plain == unicode.lower(@plain)
  claim result.has_layers_of(self, :lower)
  claim are_moved_spans(result.spans(), @spans(), :lower, @plain)

  @converted(:lower)
}

type LetterCase = upper | lower

fn LetterCase.convert(self, plain: Str) -> Text {
  claim result == in_case(self, plain)

  proof forms.mapping_matches_utf8(:upper, plain)
  converted = match self {
    :upper => unicode.upper(plain)
    :lower => unicode.lower(plain)
  }

  proof unicode.utf8_round_trips_text(converted)
  converted
}

// The string is converted whole, since what a Σ becomes depends on letters that may be in other
// runs. A run is converted alone just to measure it, which works because σ and ς are the same size.
fn Annotated.converted(self, letter_case: LetterCase) -> Annotated<A> {
  claim result.plain == letter_case.convert(@plain)
  claim result.has_layers_of(self, letter_case)
  claim are_moved_spans(result.spans(), @spans(), letter_case, @plain)

  plain = letter_case.convert(@plain)
  var converted = Annotated<A>.new()
  for index, run in @runs {
    spec done = if index < @runs.size { @runs[index].start } else { @plain.size }

    invariant converted.plain == plain.bytes[..moved(letter_case, @plain, done)]
    invariant converted.runs.size == index and are_moved(converted.runs, self, letter_case)
    invariant converted.open_at_end == open_after(@runs[..index])

    proof range_is_moved(letter_case, @plain, run.start, @run_end(index))
    start = converted.plain.size
    size = letter_case.convert(@plain[run.start..@run_end(index)]).size
    converted.push_run(plain[start..start + size], run.kept, run.opened)
  }

  proof moved_runs_have_layers(converted, self, letter_case)
  proof moved_runs_have_listing(converted, self, letter_case, @runs.size)
  converted
}

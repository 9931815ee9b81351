// Changes annotated text to upper or lower case, as the package unicode does a string.
//
// What a character becomes has that character's annotations. It may have more or fewer bytes, so a
// range that was taken before the conversion may not fit the result.

part of annotated

// Returns the text in upper case, by Unicode's full conversion, so that ß becomes SS.
pub fn Annotated.upper(self) -> Annotated<A> { @converted(plain => unicode.upper(plain)) }

// Returns the text in lower case, by Unicode's full conversion. A Σ that ends a word becomes ς,
// whatever annotations the word crosses.
pub fn Annotated.lower(self) -> Annotated<A> { @converted(plain => unicode.lower(plain)) }

// The string is converted whole, since what a Σ becomes depends on letters that may be in other
// runs. A run is converted alone just to measure it, which works because σ and ς are the same size.
fn Annotated.converted(self, convert: pure fn(Str) -> Text) -> Annotated<A> {
  plain = convert(@plain)
  var converted = Annotated<A>.new()
  for index, run in @runs {
    start = converted.plain.size
    size = convert(@plain[run.start..@run_end(index)]).size
    converted.push_run(plain[start..start + size], run.kept, run.opened)
  }

  converted
}

// Times large jobs such as a user would run, and checks their answers.
//
// To add one, write a function that builds its input, does the work inside `timed` and checks the
// answer, and call that from main.
import annotated { Annotated, Entry, Event, Range, Replacement, Span, concat, join }
import ./stopwatch { check, timed }

const copies = 200_000

fn main() {
  tag_and_cut_phrases()
  capitalize_sentences()
  capitalize_nested_letters()
  number_matches_in_log()
  replace_nested_letters()
}

// Tags a phrase in each sentence, lists the annotations and cuts every phrase out.
fn tag_and_cut_phrases() {
  subject = spaced([word("D", "the"), word("N", "café")])
  line = sentence([subject, word("V", "shut")])
  (span_count, excerpts) = timed("tag and cut phrases", () => {
    entries = List.filled_by(copies, index => {
      start = index * line.plain.size
      Entry<Text> { annotation: "NP", range: Range(start, start + 9) }
    })

    tagged = repeated(line).annotate_ranges(entries)
    spans = tagged.spans()
    phrases = spans.filter(span => span.annotation == "NP").map(span => span.range)
    (spans.size, tagged.slices(phrases.reversed()))
  })

  check(span_count == 5 * copies, "the list of annotations is wrong")
  phrase = subject.annotate("NP").annotate("S")
  check(excerpts == List.filled(copies, phrase), "the excerpts are wrong")
}

fn capitalize_sentences() {
  corpus = repeated(sentence([word("N", "Straße"), word("V", "\u{fb01}el")]))
  upper = timed("capitalize sentences", () => corpus.upper())

  check(upper.plain.size == 2_600_000, "the sentences have the wrong number of bytes")
  check(upper.spans().size == 600_000, "the sentences have the wrong number of annotations")
  expected = repeated(sentence([word("N", "STRASSE"), word("V", "FIEL")]))
  check(upper == expected, "the sentences are wrong")
}

// Each letter has an annotation of its own, inside all the others.
fn capitalize_nested_letters() {
  letters = List.filled_by(copies, index => Annotated<Int>("ß").annotate(copies + index))
  text = deeply_nested(concat(letters))
  upper = timed("capitalize nested letters", () => text.upper())

  outer = List.filled_by(copies, level => {
    Span<Int> { annotation: level, range: Range(0, 2 * copies), depth: level }
  })

  innermost = List.filled_by(copies, index => {
    Span<Int> { annotation: copies + index, range: Range(2 * index, 2 * index + 2), depth: copies }
  })

  check(upper.plain == "SS".repeat(copies), "the capitals are wrong")
  check(upper.spans() == outer + innermost, "the capitals have the wrong annotations")
}

fn number_matches_in_log() {
  log = repeated(log_line("disk"))
  numbered = timed("number matches in log", () => replace_matches(log, "disk", n => "disk {n}"))

  check(numbered.plain.size == 5_488_895, "the log has the wrong number of bytes")
  check(numbered.spans().size == 400_000, "the log has the wrong number of annotations")
  expected = concat(List.filled_by(copies, index => log_line("disk {index + 1}")))
  check(numbered == expected, "the log is wrong")
}

fn replace_nested_letters() {
  text = deeply_nested(Annotated<Int>("a".repeat(copies)))
  replaced = timed("replace nested letters", () => replace_matches(text, "a", _ => "bc"))

  check(replaced.spans().size == copies, "the replacements have the wrong number of annotations")
  expected = deeply_nested(Annotated<Int>("bc".repeat(copies)))
  check(replaced == expected, "the replacements are wrong")
}

// Replaces the matches of `part` by the strings for 1, 2 and so on.
fn replace_matches<A: Equal + Copy + Owned>(
  text: Annotated<A>,
  part: Str,
  string_for: fn(Int) -> Text,
) -> Annotated<A> {
  var replacements = List<Replacement<A>>()
  for index, range in text.find_all(part) {
    replacements.push(Replacement { range, by: Annotated<A>(string_for(index + 1)) })
  }

  text.replace_ranges(replacements)
}

fn word(tag: Text, plain: Str) -> Annotated<Text> { Annotated<Text>(plain).annotate(tag) }

fn spaced(words: [Annotated<Text>]) -> Annotated<Text> { join(words, Annotated<Text>(" ")) }

fn sentence(words: [Annotated<Text>]) -> Annotated<Text> {
  concat([spaced(words).annotate("S"), Annotated<Text>("\n")])
}

fn log_line(disk: Str) -> Annotated<Text> {
  message = concat([word("b", "error:"), Annotated<Text>(" {disk} full")])
  concat([message.annotate("red"), Annotated<Text>(" now\n")])
}

fn repeated(line: Annotated<Text>) -> Annotated<Text> { concat(List.filled(copies, line)) }

// The text inside `copies` more annotations, which are numbered from the outermost.
fn deeply_nested(text: Annotated<Int>) -> Annotated<Int> {
  var events = List<Event<Int>>()
  for level in 0..copies { events.push(:open(level)) }
  events += text.render()
  for level in reverse 0..copies { events.push(:close(level)) }
  Annotated<Int>.from_events(events)
}

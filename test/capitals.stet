// Puts 200,000 sentences in upper case, and then 200,000 letters that are 200,000 annotations deep.
import annotated { Annotated, Event, Range, Span, concat, join }

const copies = 200_000

// Each job takes well under a second. This has to hold on a slow or busy machine too.
const time_limit = 10s

type Failed { why: Text }

Failed is Shown {
  fn text(self) -> Text { @why }
}

fn timed_upper<A: Equal + Copy + Owned>(name: Str, text: Annotated<A>) -> Annotated<A> {
  started = Clock.monotonic()
  upper = text.upper()
  elapsed = Clock.monotonic() - started
  Console.print("{name}: {elapsed.ms()} ms")
  if elapsed > time_limit { fail Failed { why: "the {name} took too long" } }
  upper
}

fn corpus_of(noun: Str, verb: Str) -> Annotated<Text> {
  words = [Annotated<Text>(noun).annotate("N"), Annotated<Text>(verb).annotate("V")]
  line = concat([join(words, Annotated<Text>(" ")).annotate("S"), Annotated<Text>("\n")])
  concat(List.filled(copies, line))
}

fn check_sentences() {
  upper = timed_upper("sentences", corpus_of("Straße", "\u{fb01}el"))
  if upper.plain.size != 2_600_000 or upper.spans().size != 600_000 {
    fail Failed { why: "the sentences have the wrong number of bytes or annotations" }
  }

  if upper != corpus_of("STRASSE", "FIEL") { fail Failed { why: "the sentences are wrong" } }
}

fn check_nested_letters() {
  var events = List<Event<Int>>()
  for level in 0..copies { events.push(:open(level)) }
  for own in copies..2 * copies { events += [:open(own), :text("ß"), :close(own)] }
  for level in reverse 0..copies { events.push(:close(level)) }
  upper = timed_upper("nested letters", Annotated<Int>.from_events(events))

  outer = List.filled_by(copies, level => Span<Int> {
    annotation: level,
    range: Range(0, 2 * copies),
    depth: level,
  })

  innermost = List.filled_by(copies, index => {
    Span<Int> { annotation: copies + index, range: Range(2 * index, 2 * index + 2), depth: copies }
  })

  if upper.plain != "SS".repeat(copies) or upper.spans() != outer + innermost {
    fail Failed { why: "the nested letters are wrong" }
  }
}

fn main() {
  check_sentences()
  check_nested_letters()
}

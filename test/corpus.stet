// Tags a phrase in each of 200,000 sentences, lists the annotations and cuts every phrase out.
import annotated { Annotated, Entry, Range, concat, join }

const copies = 200_000

// The job takes about a second. This has to hold on a slow or busy machine too.
const time_limit = 10s

type Failed { why: Text }

Failed is Shown {
  fn text(self) -> Text { @why }
}

fn word(tag: Text, plain: Str) -> Annotated<Text> { Annotated<Text>(plain).annotate(tag) }

fn main() {
  started = Clock.monotonic()
  space = Annotated<Text>(" ")
  subject = join([word("D", "the"), word("N", "café")], space)
  line = concat([join([subject, word("V", "shut")], space).annotate("S"), Annotated<Text>("\n")])
  corpus = concat(List.filled(copies, line))

  entries = List.filled_by(copies, index => {
    start = index * line.plain.size
    Entry<Text> { annotation: "NP", range: Range(start, start + 9) }
  })

  tagged = corpus.annotate_ranges(entries)
  spans = tagged.spans()
  phrases = spans.filter(span => span.annotation == "NP").map(span => span.range)
  excerpts = tagged.slices(phrases.reversed())
  elapsed = Clock.monotonic() - started
  Console.print("{spans.size} annotations and {excerpts.size} excerpts: {elapsed.ms()} ms")

  if spans.size != 5 * copies { fail Failed { why: "the list of annotations is wrong" } }
  if excerpts != List.filled(copies, subject.annotate("NP").annotate("S")) {
    fail Failed { why: "the excerpts are wrong" }
  }

  if elapsed > time_limit { fail Failed { why: "the job was too slow" } }
}

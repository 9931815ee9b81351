// Two uses of the package: coloured output for a terminal, and excerpts from a tagged sentence.
import annotated { Annotated, Entry, Range, join }

table Style | code: Int {
  bold      | 1
  red       | 31
  green     | 32
  yellow    | 33
}

// A terminal can't end one style of several, so each close resets them all and restores the rest.
fn to_ansi(text: Annotated<Style>) -> Text {
  var output = "", open = List<Style>()
  for event in text.render() {
    match event {
      :open(style) => {
        open.push(style)
        output.add("\u{1b}[{style.code}m")
      }
      :text(plain) => output.add(plain)
      :close(_) => {
        _ = open.pop()
        output.add("\u{1b}[0{open.map(style => ";{style.code}").join("")}m")
      }
    }
  }

  output
}

// A report with a tab between its columns, as a parser of its markup would give it.
fn read_report() -> Annotated<Style> {
  Annotated<Style>.from_events([
    :text("build\t"),
    :open(:green),
    :text("passed"),
    :close(:green),
    :text("\n配置\t"),
    :open(:red),
    :open(:bold),
    :text("failed:"),
    :close(:bold),
    :text(" no space left on the disk\n"),
    :close(:red),
  ])
}

fn print_table() {
  for row in read_report().lines() {
    [job, status] = row.split("\t") else panic("each row has two columns")
    cells = [job.annotate(:bold).pad_end(6), status.fit(18)]
    Console.print("| {to_ansi(join(cells, Annotated<Style>(" | ")))} |")
  }
}

// The hits go innermost, so that their colour wins.
fn highlight(text: Annotated<Style>, wanted: Str) -> Annotated<Style> {
  hits = text.find_all(wanted).map(range => Entry<Style> { annotation: :yellow, range })
  text.annotate_ranges(hits, innermost: true)
}

fn print_hits() {
  for row in highlight(read_report(), "ed").lines() { Console.print(to_ansi(row)) }
}

fn phrase(tag: Text, words: [Annotated<Text>]) -> Annotated<Text> {
  join(words, Annotated<Text>(" ")).annotate(tag)
}

fn word(tag: Text, plain: Str) -> Annotated<Text> { Annotated<Text>(plain).annotate(tag) }

fn to_brackets(text: Annotated<Text>) -> Text {
  var output = ""
  for event in text.render() {
    match event {
      :open(tag) => output.add("[{tag} ")
      :text(plain) => output.add(plain)
      :close(_) => output.add("]")
    }
  }

  output
}

fn print_excerpts() {
  subject = phrase("NP", [word("Det", "the"), word("N", "heron")])
  sentence = phrase("S", [subject, phrase("VP", [word("V", "waits"), word("Adv", "alone")])])
  Console.print(to_brackets(sentence))

  // The search crosses several tags, and the excerpt keeps all of those around it.
  wanted = "heron waits"
  start = sentence.find(wanted) else panic("the sentence has those words")
  excerpt = sentence.slice(start, start + wanted.size) else panic("a match is a valid range")
  Console.print(to_brackets(excerpt))
  Console.print(to_brackets(sentence.replace("the heron", word("Pron", "it"))))
}

fn phrases_tagged(text: Annotated<Text>, tag: Str) -> List<Annotated<Text>> {
  text.slices(text.spans().filter(span => span.annotation == tag).map(span => span.range))
}

fn print_phrases() {
  // A tagger gives its ranges in any order.
  tagged = Annotated<Text>("the heron eats a fish").annotate_ranges([
    Entry<Text> { annotation: "NP", range: Range(15, 21) },
    Entry<Text> { annotation: "VP", range: Range(10, 21) },
    Entry<Text> { annotation: "NP", range: Range(0, 9) },
  ])

  for excerpt in phrases_tagged(tagged, "NP") { Console.print(to_brackets(excerpt)) }
  flat = tagged.unannotate(tag => tag == "VP") else panic("the whole text is a valid range")
  Console.print(to_brackets(flat))
}

fn main() {
  print_table()
  print_hits()
  print_excerpts()
  print_phrases()
}

// Gives each of 200,000 matches its own replacement, in a styled log and then in a text that's
// 200,000 annotations deep.
import annotated { Annotated, Entry, Range, Replacement, concat }

const copies = 200_000

// Each job takes well under a second. This has to hold on a slow or busy machine too.
const time_limit = 10s

type Failed { why: Text }

Failed is Shown {
  fn text(self) -> Text { @why }
}

// Replaces the matches of `part` by the strings for 1, 2 and so on.
fn timed_replace<A: Equal + Copy + Owned>(
  name: Str,
  text: Annotated<A>,
  part: Str,
  string_for: fn(Int) -> Text,
) -> Annotated<A> {
  started = Clock.monotonic()
  var replacements = List<Replacement<A>>()
  for index, range in text.find_all(part) {
    replacements.push(Replacement { range, by: Annotated<A>(string_for(index + 1)) })
  }

  replaced = text.replace_ranges(replacements)
  elapsed = Clock.monotonic() - started
  Console.print("{name}: {elapsed.ms()} ms")
  if elapsed > time_limit { fail Failed { why: "the {name} took too long" } }
  replaced
}

fn log_line(disk: Str) -> Annotated<Text> {
  message = concat([Annotated<Text>("error:").annotate("b"), Annotated<Text>(" {disk} full")])
  concat([message.annotate("red"), Annotated<Text>(" now\n")])
}

fn check_log() {
  log = concat(List.filled(copies, log_line("disk")))
  numbered = timed_replace("log", log, "disk", number => "disk {number}")
  if numbered.plain.size != 5_488_895 or numbered.spans().size != 400_000 {
    fail Failed { why: "the log has the wrong number of bytes or annotations" }
  }

  if numbered != concat(List.filled_by(copies, index => log_line("disk {index + 1}"))) {
    fail Failed { why: "the log is wrong" }
  }
}

fn nested(plain: Str) -> Annotated<Int> {
  range = Range(0, plain.size)
  levels = List.filled_by(copies, level => Entry<Int> { annotation: level, range })
  Annotated<Int>(plain).annotate_ranges(levels)
}

fn check_nested_letters() {
  replaced = timed_replace("nested letters", nested("a".repeat(copies)), "a", _ => "bc")
  if replaced.spans().size != copies or replaced != nested("bc".repeat(copies)) {
    fail Failed { why: "the nested letters are wrong" }
  }
}

fn main() {
  check_log()
  check_nested_letters()
}

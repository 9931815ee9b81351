// Runs each call on texts so large that quadratic work would take hours, and checks its answer.
import annotated { Annotated, Event, concat, join }

const size = 500_000

// Each call needs a small fraction of this, even on a slow machine.
const time_limit = 20s

type Failed { name: Text }

Failed is Shown {
  fn text(self) -> Text { "{@name} was wrong or too slow" }
}

fn check<E>(name: Str, is_right: fn() -> Bool fails E) {
  started = Clock.monotonic()
  was_right = is_right()
  elapsed = Clock.monotonic() - started
  Console.print("{name}: {elapsed.ms()} ms")
  if not was_right or elapsed > time_limit { fail Failed { name } }
}

// Every "ab" is one level deeper than the last, and then every "c" is one level shallower.
fn staircase() -> Annotated<Int> {
  var events = List<Event<Int>>()
  for level in 0..size { events += [:open(level), :text("ab")] }
  for level in reverse 0..size { events += [:text("c"), :close(level)] }
  Annotated<Int>.from_events(events)
}

fn check_deep_text() {
  text = staircase()
  middle = 2 * size
  check("deep render", () => text.render().size == 4 * size - 1)
  check("deep from_events", () => Annotated<Int>.from_events(text.render()) == text)
  check("deep slice", () => text.slice(middle, middle + 1)?.annotations_at(0)?.size == size)
  check("deep annotate", () => text.annotate(-1).annotations_at(middle)?.size == size + 1)
  check("deep cut and rejoin", () => {
    text.split_at(middle) is some((before, after)) and concat([before, after]) == text
  })

  check("deep replace", () => text.replace("a", Annotated<Int>("a")) == text)
  check(
    "deep replace across runs",
    () => text.replace("ba", Annotated<Int>("-")).plain.count("-") == size - 1,
  )
  check("deep delete", () => text.replace("ab", Annotated<Int>("")).render().size == 3 * size)
  check("deep split", () => text.split("ab").size == size + 1)
  check("deep truncate", () => text.truncate(middle).width() == middle)
  check("deep center", () => text.center(4 * size).width() == 4 * size)
}

fn check_wide_text() {
  words = List.filled_by(size, index => Annotated<Int>("word").annotate(index))
  text = join(words, Annotated<Int>("\n"))
  check("wide join", () => join(words, Annotated<Int>("\n")).plain.size == 5 * size - 1)
  check("wide render", () => text.render().size == 4 * size - 1)
  check("wide slice", () => text.slice(5, text.plain.size)?.render().size == 4 * size - 5)
  check("wide split", () => text.split("\n") == words)
  check("wide lines", () => text.lines() == words)
  check("wide replace", () => text.replace("\n", Annotated<Int>("")) == concat(words))
}

fn main() {
  check_deep_text()
  check_wide_text()
}

// How the scripts time their work and check its answers. To time a new large job, add it to
// time_jobs.stet.

// Nothing takes much over a second. This only catches a gross slowdown, since it has to hold on a
// slow or busy machine.
const time_limit = 10s

pub type Failed { why: Text }

Failed is Shown {
  fn text(self) -> Text { @why }
}

// Does the work, prints how long it took and returns its answer. It fails if that was too long.
pub fn timed<T: Owned, E>(name: Str, work: fn() -> T fails E) -> T {
  started = Clock.monotonic()
  answer = work()
  elapsed = Clock.monotonic() - started
  Console.print("{name}: {elapsed.ms()} ms")
  check(elapsed <= time_limit, "{name} took too long")
  answer
}

pub fn check(is_right: Bool, why: Text) {
  if not is_right { fail Failed { why } }
}

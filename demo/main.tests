import system { FakeLog, FakeStdout }

test "the demo prints a table that lines up, search hits, and excerpts that keep their tags" {
  var stdout = FakeStdout.new()
  with Console = edit stdout, Log = FakeLog.new() { expect main() == 0 }
  expect stdout.out.utf8_lossy().lines() == [
    "| \u{1b}[1mbuild\u{1b}[0m  | \u{1b}[32mpassed\u{1b}[0m             |",
    "| \u{1b}[1m配置\u{1b}[0m   | \u{1b}[31m\u{1b}[1mfailed:\u{1b}[0;31m no space …\u{1b}[0m |",
    "build\t\u{1b}[32mpass\u{1b}[33med\u{1b}[0;32m\u{1b}[0m",
    "配置\t\u{1b}[31m\u{1b}[1mfail\u{1b}[33med\u{1b}[0;31;1m:\u{1b}[0;31m"
      + " no space left on the disk\u{1b}[0m",
    "[S [NP [Det the] [N heron]] [VP [V waits] [Adv alone]]]",
    "[S [NP [N heron]] [VP [V waits]]]",
    "[S [NP [Pron it]] [VP [V waits] [Adv alone]]]",
    "[NP the heron]",
    "[VP [NP a fish]]",
    "[NP the heron] eats [NP a fish]",
  ]
}

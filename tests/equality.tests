// Annotations that have their own `equals`. The proofs don't cover those, so each call is tried.
import annotated { Annotated, Entry, Event, Overlap, Range, Replacement, concat, join }
import ./model { Pattern, Stretch, Symbol, Tag, markup, string_of, tagged }

type Id = Int where 0 <= it <= 2

// Marks with the same tag are equal. The id shows which of them a text has kept.
type Mark { tag: Tag, id: Id }

Mark is Equal {
  fn equals(self, other: Self) -> Bool { @tag == other.tag }
}

Mark is Shown {
  fn text(self) -> Text { "{@tag.name}{@id}" }
}

data Letter { symbol: Symbol, marks: List<Mark> }

fn with_marks(letters: [Letter]) -> Annotated<Mark> {
  concat(letters.map(letter => tagged("{letter.symbol.char}", letter.marks)))
}

fn with_tags(letters: [Letter]) -> Annotated<Tag> {
  concat(letters.map(letter => tagged("{letter.symbol.char}", letter.marks.map(mark => mark.tag))))
}

fn markup_without_ids(text: Annotated<Mark>) -> Text { markup(text, mark => mark.tag.name) }

// The results of the edits that a string has too, at every position and width that makes a
// difference. range_call_results has those of the calls that take a Range.
fn string_edit_results<A: Equal + Copy + Owned>(
  text: Annotated<A>,
  other: Annotated<A>,
  part: Str,
) -> List<Annotated<A>> {
  var results = text.split(part) + text.lines()
  results += [text.trim(), text.trim_start(), text.trim_end(), join([text, text], other)]
  results += [text.replace(part, other), text.replace_first(part, other)]
  results += [text.upper(), text.upper().lower()]
  results.push(Annotated<A>.from_events(text.render() + other.render()))
  for start in 0..=text.plain.size {
    results += [text.truncate(start), text.fit(start), text.center(start + 1)]
    if text.split_at(start) is some((before, after)) { results.push(concat([after, before])) }
    for end in start..=start + 3 {
      if text.slice(start, end) is some(excerpt) { results.push(excerpt) }
      results += [false, true].filter_map(as_is => text.replace_range(start, end, other, as_is))
    }
  }

  results
}

// Short texts keep the tests that try every position quick.
type Letters = List<Letter> where it.size <= 6

test "each string edit treats equal annotations as it does identical ones" (
  letters: Letters,
  other: Letters,
  part: Pattern,
) {
  marked = string_edit_results(with_marks(letters), with_marks(other), string_of(part))
  expected = string_edit_results(with_tags(letters), with_tags(other), string_of(part))
  expect marked.map(text => markup_without_ids(text)) == expected.map(text => markup(text))
}

// The results of the calls that take ranges, with the matches of `part` and the text's own spans.
fn range_call_results<A: Equal + Copy + Owned>(
  text: Annotated<A>,
  annotation: A,
  part: Str,
) -> List<Annotated<A>> {
  own = text.spans().map(span => span.entry())
  ranges = text.find_all(part) + own.map(entry => entry.range)
  var results = text.slices(ranges)
  for innermost in [false, true] {
    results.push(text.annotate_ranges(own, innermost))
    for range in ranges {
      results.push(text.annotate_ranges([Entry { annotation, range }], innermost))
    }
  }

  // Each match is replaced, and has an insertion before it.
  places = text.find_all(part).flat_map(range => [range, Range(range.start, range.start)])
  replacements = places.map(range => Replacement { range, by: tagged("x", [annotation]) })
  results += [false, true].map(as_is => text.replace_ranges(replacements, as_is))

  results + ranges.filter_map(range => text.unannotate(other => other == annotation, range))
}

test "each call that takes ranges treats equal annotations as it does identical ones" (
  letters: Letters,
  mark: Mark,
  part: Pattern,
) {
  marked = range_call_results(with_marks(letters), mark, string_of(part))
  expected = range_call_results(with_tags(letters), mark.tag, string_of(part))
  expect marked.map(text => markup_without_ids(text)) == expected.map(text => markup(text))
}

test "texts are equal when their annotations are, by the user's equality" (
  first: Letters,
  second: Letters,
  id: Id,
) {
  renumbered =
    first.map(letter => Letter { ..letter, marks: letter.marks.map(mark => Mark { ..mark, id }) })

  expect with_marks(renumbered) == with_marks(first)
  expect (with_marks(first) == with_marks(second)) == (with_tags(first) == with_tags(second))
}

// The letters as a text holds them, where a mark that carries on from the letter before is that
// one.
fn merged(letters: [Letter]) -> List<Letter> {
  var result = copy letters
  for index in 1..result.size {
    before = result[index - 1].marks
    for depth in 0..min(before.size, result[index].marks.size) {
      if before[depth].tag != result[index].marks[depth].tag { break }
      result[index].marks[depth] = before[depth]
    }
  }

  result
}

fn offset_of(letters: [Letter], index: Int) -> Int {
  letters[..index].sum(letter => letter.symbol.char.utf8_size())
}

fn spelled(marks: [Mark]) -> List<(Tag, Id)> { marks.map(mark => (mark.tag, mark.id)) }

// Expects these very marks, and not just equal ones, both in the text and in its events.
fn expect_letters(text: Annotated<Mark>, letters: [Letter]) {
  expect text.plain == string_of(letters.map(letter => letter.symbol))
  var expected = List<List<(Tag, Id)>>()
  for letter in merged(letters) {
    expected.grow_by(letter.symbol.char.utf8_size(), spelled(letter.marks))
  }

  expect List.filled_by(text.plain.size, at => spelled(text.annotations_at(at) else [])) == expected

  var open = List<(Tag, Id)>(), rendered = List<List<(Tag, Id)>>()
  for event in text.render() {
    match event {
      :open(mark) => open.push((mark.tag, mark.id))
      :text(plain) => rendered.grow_by(plain.size, open)
      :close(mark) => { expect open.pop() == (mark.tag, mark.id) }
    }
  }

  expect open.is_empty() and rendered == expected
}

test "a cut and its rejoining keep each character's very annotations" (drawn: Letters) {
  (text, letters) = (with_marks(drawn), merged(drawn))
  for index in 0..=letters.size {
    (before, after) = text.split_at(offset_of(letters, index)) else panic("the offset is valid")
    expect_letters(before, letters[..index])
    expect_letters(after, letters[index..])
    expect_letters(concat([before, after]), letters)
  }
}

test "a replacement goes inside the very annotations of what it replaces" (
  drawn: Letters,
  by: Letters,
) {
  (text, letters) = (with_marks(drawn), merged(drawn))
  inside = letters.map(outer => merged(by)
    .map(inner => Letter { ..inner, marks: outer.marks + inner.marks }))

  for index, letter in letters {
    (start, end) = (offset_of(letters, index), offset_of(letters, index + 1))
    edited = text.replace_range(start, end, with_marks(by)) else panic("the range is valid")
    expect_letters(edited, letters[..index] + inside[index] + letters[index + 1..])

    var everywhere = List<Letter>()
    for at, other in letters {
      if other.symbol == letter.symbol { everywhere += inside[at] } else { everywhere.push(other) }
    }

    expect_letters(text.replace("{letter.symbol.char}", with_marks(by)), everywhere)
  }
}

test "the calls that take ranges keep each character's very annotations" (drawn: Letters, id: Id) {
  (text, letters) = (with_marks(drawn), merged(drawn))
  entries = text.spans().map(span => span.entry())
  expect_letters(Annotated<Mark>(text.plain).annotate_ranges(entries), letters)

  for index in 0..=letters.size {
    range = Range(offset_of(letters, index), text.plain.size)
    expect_letters(text.slices([Range(0, text.plain.size), range])[1], letters[index..])

    added = Mark { tag: :red, id }
    inside = letters.map(letter => Letter { ..letter, marks: letter.marks + [added] })
    annotated = text.annotate_ranges([Entry { annotation: added, range }], innermost: true)
    expect_letters(annotated, letters[..index] + inside[index..])

    // The test can tell apart marks that are equal.
    left =
      letters.map(letter => Letter { ..letter, marks: letter.marks.filter(mark => mark.id != id) })
    edited = text.unannotate(mark => mark.id == id, range) else panic("the range is valid")
    expect_letters(edited, letters[..index] + left[index..])
  }
}

test "many replacements each get the very annotations that one would" (
  drawn: Letters,
  choices: [Letters?; 6],
  as_is: Bool,
) {
  (text, letters) = (with_marks(drawn), merged(drawn))
  var replacements = List<Replacement<Mark>>(), expected = List<Letter>()
  for index, letter in letters {
    if choices[index] is some(by) {
      range = Range(offset_of(letters, index), offset_of(letters, index + 1))
      replacements.insert(0, Replacement { range, by: with_marks(by) })
      outer: List<Mark> = if as_is { [] } else { letter.marks }
      expected += merged(by).map(inner => Letter { ..inner, marks: outer + inner.marks })
    } else {
      expected.push(letter)
    }
  }

  expect_letters(text.replace_ranges(replacements, as_is), expected)
}

// An element's name is the same in either case.
type Element { name: Text }

Element is Equal {
  fn equals(self, other: Self) -> Bool { @name.equals_no_case_ascii(other.name) }
}

Element is Shown {
  fn text(self) -> Text { @name }
}

test "the user's equality decides which annotations become one" {
  text = concat(["em", "EM", "b"].map(name => tagged("x", [Element { name }])))
  expect markup(text) == "<em>xx</em><b>x</b>"
}

const red_0 = Mark { tag: :red, id: 0 }
const red_1 = Mark { tag: :red, id: 1 }
const bold_0 = Mark { tag: :bold, id: 0 }

test "when an edit makes equal annotations meet, the earlier is kept" {
  text = concat([tagged("a", [red_0]), tagged<Mark>("-", []), tagged("b", [red_1])])
  expect markup(text) == "<red0>a</red0>-<red1>b</red1>"
  expect markup(text.replace("-", Annotated<Mark>())) == "<red0>ab</red0>"
  expect markup(text.replace("a-", Annotated<Mark>())) == "<red1>b</red1>"
  expect markup(text.replace("a-", tagged("c", [red_0]))) == "<red0>cb</red0>"
}

test "a replacement that goes in as it is joins equal annotations, and the earlier is kept" {
  (text, by) = (tagged("abc", [red_0]), tagged("x", [red_1]))
  (start, expected) = each((0, "<red1>xbc</red1>"), (1, "<red0>axc</red0>"))
  edited = text.replace_range(start, start + 1, by, as_is: true) else panic("the range is valid")
  expect markup(edited) == expected
}

test "changing case keeps each character's very annotations" {
  text = concat([tagged("ß", [red_0]), tagged("İ", [red_1, bold_0]), tagged("Σ", [bold_0, red_1])])
  expect markup(text.upper()) == "<red0>SS<bold0>İ</bold0></red0><bold0><red1>Σ</red1></bold0>"
  expect markup(text.lower())
    == "<red0>ß<bold0>i\u{307}</bold0></red0><bold0><red1>ς</red1></bold0>"
}

test "from_events lets an equal annotation close one, and keeps the one that opened" (
  letters: Letters,
  id: Id,
) {
  strings = letters.map(letter => "{letter.symbol.char}")
  var events = List<Event<Mark>>()
  for index, letter in letters {
    for mark in letter.marks { events.push(:open(mark)) }
    events.push(:text(strings[index]))
    for _, mark in reverse letter.marks { events.push(:close(Mark { ..mark, id })) }
  }

  expect_letters(Annotated<Mark>.from_events(events), letters)
}

test "from_events refuses a close that the user's equality tells apart" {
  expect Annotated<Mark>.from_events([:open(red_0), :close(bold_0)]) fails :unexpected_close(1)
}

test "an annotation that isn't even equal to itself stays on its characters" {
  text = tagged("abc", [1.0, 0.0 / 0.0, 2.0])
  (before, after) = text.split_at(1) else panic("1 is inside the text")
  expect markup(concat([before, after])) == "<1><NaN><2>a</2></NaN><NaN><2>bc</2></NaN></1>"
  expect markup(text.replace("b", Annotated<F64>("-"))) == "<1><NaN><2>a-c</2></NaN></1>"
  expect Annotated<F64>.from_events(text.render()) fails :unexpected_close(5)
}

test "tagging a range doesn't break an annotation that isn't equal to itself" {
  text = tagged("abc", [0.0 / 0.0, 2.0])
  annotated =
    text.annotate_ranges([Entry { annotation: 1.0, range: Range(1, 2) }], each(false, true))
  expect markup(annotated) == "<NaN><2>a<1>b</1>c</2></NaN>"

  edited = text.unannotate(number => number == 2.0, Range(1, 2)) else panic("the range is valid")
  expect markup(edited) == "<NaN><2>a</2>b<2>c</2></NaN>"
}

test "replacing many ranges doesn't break an annotation that isn't equal to itself" {
  text = tagged("abc", [0.0 / 0.0])
  ranges = [Range(0, 1), Range(1, 1), Range(1, 2)]
  dashes = text.replace_ranges(ranges.map(range => Replacement { range, by: Annotated<F64>("-") }))
  expect markup(dashes) == "<NaN>---c</NaN>"

  deletion = Replacement { range: Range(1, 2), by: Annotated<F64>() }
  expect markup(text.replace_ranges([deletion], as_is: true)) == "<NaN>ac</NaN>"
}

test "changing case neither breaks nor joins annotations that aren't equal to themselves" {
  first = concat([tagged("ß", [1.0]), tagged("A", [2.0])]).annotate(0.0 / 0.0)
  text = concat([first, tagged("b", [0.0 / 0.0])])
  expect markup(text.upper()) == "<NaN><1>SS</1><2>A</2></NaN><NaN>B</NaN>"
  expect markup(text.lower()) == "<NaN><1>ß</1><2>a</2></NaN><NaN>b</NaN>"
}

// Equal annotations that touch become one, which would hide a needless break from the other tests.
test "annotate_ranges breaks no old annotation, even if none is equal to itself" (
  letters: Letters,
  drawn: List<Stretch>,
  innermost: Bool,
) {
  plain = with_tags(letters).plain
  existing =
    with_tags(letters).spans().map(span => Entry { annotation: 0.0 / 0.0, range: span.range })
  text = Annotated<F64>(plain).annotate_ranges(existing)
  entries = drawn.first_items(3).map(stretch => {
    (start, end) = stretch.indexes(letters.size)
    Entry { annotation: 1.0, range: Range(offset_of(letters, start), offset_of(letters, end)) }
  })

  annotated = text.annotate_ranges(entries, innermost) catch Overlap(_) { return }
  expect annotated.spans().filter(span => span.annotation.is_nan()).map(span => span.range)
    == existing.map(entry => entry.range)
}

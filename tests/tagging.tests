import annotated { Annotated, BadRange, Entry, Overlap, Range }
import ./model { Cell, Stretch, Tag, expect_cells, offset_of, rendered_spans, short_texts, text_of }
import ./samples { entry, log_line, parsed, sentence }

test "a new annotation goes outside the old ones that it covers" {
  expect sentence().annotate_ranges([entry("VP", 10, 14), entry("NP", 0, 9)])
    == parsed("<S><NP><D>the</D> <N>café</N></NP> <VP><V>shut</V></VP></S>")
  expect log_line().annotate_ranges([entry("hit", 0, 11)])
    == parsed("<hit><red><b>error:</b> disk</red></hit> error")
}

test "entries nest by width and then by their order, and an empty one adds nothing" {
  entries = [entry("B", 0, 3), entry("C", 1, 2), entry("A", 0, 3), entry("D", 2, 2)]
  expect parsed("abcd").annotate_ranges(entries) == parsed("<B><A>a<C>b</C>c</A></B>d")
  expect parsed("").annotate_ranges([entry("A", 0, 0)]) == parsed("")
}

test "where an old annotation straddles an end, the new one is broken" {
  expect log_line().annotate_ranges([entry("hit", 3, 13)])
    == parsed("<red><b>err<hit>or:</hit></b><hit> disk</hit></red><hit> e</hit>rror")
}

test "the new annotations can go innermost" {
  expect log_line().annotate_ranges([entry("hit", 0, 11)], innermost: true)
    == parsed("<red><b><hit>error:</hit></b><hit> disk</hit></red> error")
}

test "every match can be highlighted" {
  hits = log_line().find_all("error").map(range => Entry<Text> { annotation: "hit", range })
  expect log_line().annotate_ranges(hits)
    == parsed("<red><b><hit>error</hit>:</b> disk</red> <hit>error</hit>")
}

test "a new annotation joins an equal one that it touches" {
  expect parsed("<N>a</N>bc").annotate_ranges([entry("N", 2, 3), entry("N", 1, 2)])
    == parsed("<N>abc</N>")
}

test "a bad range is reported before an overlap" {
  crossed = [entry("X", 0, 9), entry("Y", 4, 14)]
  expect sentence().annotate_ranges(crossed) fails Overlap { first: 0, second: 1 }
  expect sentence().annotate_ranges(crossed.reversed()) fails Overlap { first: 0, second: 1 }

  (start, end) = each((4, 8), (8, 8), (9, 4), (15, 15), (Int.min_value(), Int.max_value()))
  expect sentence()
    .annotate_ranges(crossed + [entry("Z", start, end), entry("W", 5, 99)]) fails BadRange {
      index: 2,
    }
}

test "the message for an overlap has both indexes, the lower first" {
  entries = [entry("X", 1, 3), entry("Y", 3, 4), entry("Z", 0, 2)]
  _ = parsed("abcd").annotate_ranges(entries) catch e {
    expect "{e}" == "ranges 0 and 2 overlap, and neither contains the other"
    return
  }

  panic("X and Z overlap")
}

test "putting a text's annotations on its string gives the text" (cells: List<Cell>) {
  expect_round_trip(text_of(cells))
  expect_round_trip(sentence())
}

fn expect_round_trip<A: Equal + Copy + Owned>(text: Annotated<A>) {
  expect Annotated<A>(text.plain).annotate_ranges(text.spans().map(span => span.entry())) == text
}

fn covers(range: Range, position: Int) -> Bool { range.start <= position < range.end }

fn contains(outer: Range, inner: Range) -> Bool {
  outer.start <= inner.start and inner.end <= outer.end
}

fn cross(first: Range, second: Range) -> Bool {
  max(first.start, second.start) < min(first.end, second.end)
    and not contains(first, second)
    and not contains(second, first)
}

// The model. On each character, each entry goes just inside the old tags that reach outside it.
fn annotated_cells(cells: [Cell], entries: [Entry<Tag>], innermost: Bool) -> List<Cell> {
  spans = rendered_spans(text_of(cells))
  widest_first = entries.sorted_by(entry => entry.range.start - entry.range.end)
  List.filled_by(cells.size, index => {
    position = offset_of(cells, index)
    olds = spans.filter(span => covers(span.range, position))
    var tags = copy cells[index].tags
    for placed, added in widest_first.filter(entry => covers(entry.range, position)) {
      outside = olds.count(span => innermost or not contains(added.range, span.range))
      tags.insert(outside + placed, added.annotation)
    }

    Cell { ..cells[index], tags }
  })
}

fn expect_put_on(cells: [Cell], entries: [Entry<Tag>], innermost: Bool) {
  annotated = text_of(cells).annotate_ranges(entries, innermost) catch Overlap(overlap) {
    expect overlap.first < overlap.second
    expect cross(entries[overlap.first].range, entries[overlap.second].range)
    return
  }

  expect not entries.any(first => entries.any(second => cross(first.range, second.range)))
  expect_cells(annotated, annotated_cells(cells, entries, innermost))
}

test "annotate_ranges agrees with the model" (
  cells: List<Cell>,
  drawn: List<(Tag, Stretch)>,
  innermost: Bool,
) {
  entries =
    drawn.map(((annotation, stretch)) => Entry { annotation, range: stretch.range_in(cells) })
  expect_put_on(cells, entries, innermost)

  // Most long lists overlap, so this also tries as much of the list as nests.
  var nesting = List<Entry<Tag>>()
  for added in entries {
    if not nesting.any(other => cross(added.range, other.range)) { nesting.push(added) }
  }

  expect_put_on(cells, nesting, innermost)
}

test "annotate_ranges agrees with the model on every short text, and breaks no old annotation" {
  cells = each(short_texts())
  ranges = [Range(0, 1), Range(0, 2), Range(0, 3), Range(1, 2), Range(1, 3), Range(2, 3)]
  innermost = each(false, true)
  for first in ranges {
    for second in ranges {
      link = Entry<Tag> { annotation: :link, range: first }
      expect_put_on(cells, [link, Entry { annotation: :red, range: second }], innermost)
      if cross(first, second) { continue }

      linked = text_of(cells).annotate_ranges([link, Entry { ..link, range: second }], innermost)
      expect linked.spans().filter(span => span.annotation != :link).map(span => span.entry())
        == text_of(cells).spans().map(span => span.entry())
    }
  }
}

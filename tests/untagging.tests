import annotated { Entry, Range }
import ./model { Cell, Stretch, Tag, expect_cells, offset_of, short_texts, text_of }
import ./samples { entry, parsed, sentence }

test "unannotate takes the picked annotations off the whole text" {
  phrased = sentence().annotate_ranges([entry("VP", 10, 14), entry("NP", 0, 9)])
  expect phrased.unannotate(tag => tag == "NP" or tag == "VP") == sentence()
  expect parsed("<NP><N>a</N></NP><N>b</N>").unannotate(tag => tag == "NP") == parsed("<N>ab</N>")
  expect parsed("").unannotate(_ => true) == parsed("")
}

test "characters outside the range keep their annotations" {
  expect sentence().unannotate(tag => tag == "S", Range(4, 9))
    == parsed("<S><D>the</D> </S><N>café</N><S> <V>shut</V></S>")
}

test "clearing part of a highlight splits the annotations inside it, and no others" {
  (innermost, expected, phrases) = each(
    (false, "<NP>the </NP><hit><NP>heron</NP></hit>", 2),
    (true, "<NP>the <hit>heron</hit></NP>", 1),
  )

  lit = parsed("<NP>the heron</NP>").annotate_ranges([entry("hit", 0, 9)], innermost)
  cleared = lit.unannotate(tag => tag == "hit", Range(0, 4)) else panic("the range is valid")
  expect cleared == parsed(expected)
  expect cleared.spans().count(span => span.annotation == "NP") == phrases
}

test "clearing any part of an innermost highlight splits nothing that was there" {
  text = text_of(each(short_texts()))
  ranges = [Range(0, 1), Range(0, 2), Range(0, 3), Range(1, 2), Range(1, 3), Range(2, 3)]
  for range in ranges {
    lit = text.annotate_ranges([Entry<Tag> { annotation: :link, range }], innermost: true)
    for part in ranges {
      cleared = lit.unannotate(tag => tag == :link, part) else panic("the range is valid")
      expect cleared.spans().filter(span => span.annotation != :link) == text.spans()
    }
  }
}

test "unannotate gives none for a bad range" {
  bad = each(Range(9, 4), Range(4, 8), Range(8, 8), Range(0, 15), Range(Int.min_value(), 0))
  expect sentence().unannotate(tag => tag == "S", bad) is none
}

fn expect_taken_off(cells: [Cell], picked: [Tag], start: Int, end: Int) {
  stripped = cells.map(cell => Cell { ..cell, tags: cell.tags.filter(tag => not picked.has(tag)) })
  range = Range(offset_of(cells, start), offset_of(cells, end))
  edited = text_of(cells).unannotate(tag => picked.has(tag), range) else panic("the range is valid")
  expect_cells(edited, cells[..start] + stripped[start..end] + cells[end..])
  expect text_of(cells).unannotate(tag => picked.has(tag)) == text_of(stripped)
}

test "unannotate agrees with the model" (cells: List<Cell>, picked: List<Tag>, stretch: Stretch) {
  (start, end) = stretch.indexes(cells.size)
  expect_taken_off(cells, picked.first_items(2), start, end)
}

test "unannotate agrees with the model on every short text" {
  cells = each(short_texts())
  for end in 0..=cells.size {
    for start in 0..=end { expect_taken_off(cells, [:red], start, end) }
  }
}

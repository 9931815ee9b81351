// Times each of the package's calls on texts so large that quadratic work would take minutes or
// hours, and checks its answer. growth.py counts the work of the same calls at two smaller sizes.
import annotated { Annotated, Entry, Event, Overlap, Range, Replacement, concat, join }
import ./stopwatch { check, timed }

const full_size = 500_000

// Every `up` is one level deeper than the last, `top` is as deep as the last of them, and then
// every `down` is one level shallower.
fn staircase(size: Int, up: Str, top: Str, down: Str) -> Annotated<Int> {
  var events = List<Event<Int>>()
  for level in 0..size { events += [:open(level), :text(up)] }
  events.push(:text(top))
  for level in reverse 0..size { events += [:text(down), :close(level)] }
  Annotated<Int>.from_events(events)
}

// Each of these has `size` annotations.
type Samples {
  size: Int,
  deep: Annotated<Int>,
  // All but one of its lines are empty, since each other line needs its own copy of the nesting.
  blank: Annotated<Int>,
  words: List<Annotated<Int>>,
  wide: Annotated<Int>,
}

fn Samples.new(size: Int) -> Samples {
  words = List.filled_by(size, index => plain("word").annotate(index))
  Samples {
    size,
    deep: staircase(size, "ab", "", "c"),
    blank: staircase(size, "\n", "x", "\n"),
    words,
    wide: join(words, plain("\n")),
  }
}

fn plain(string: Str) -> Annotated<Int> { Annotated<Int>(string) }

fn depth_at(text: Annotated<Int>, position: Int) -> Int? { text.annotations_at(position)?.size }

fn entries_of(text: Annotated<Int>) -> List<Entry<Int>> { text.spans().map(span => span.entry()) }

fn marks_on(ranges: [Range]) -> List<Entry<Int>> {
  ranges.map(range => Entry { annotation: -1, range })
}

// Puts `by(index)` in each range.
fn replace_each(
  text: Annotated<Int>,
  ranges: [Range],
  by: fn(Int) -> Annotated<Int>,
  as_is: Bool = false,
) -> Annotated<Int> {
  replacements =
    List.filled_by(ranges.size, index => Replacement { range: ranges[index], by: by(index) })
  text.replace_ranges(replacements, as_is)
}

type Call =
  | deep_render
  | deep_from_events
  | deep_slice
  | deep_slice_across_runs
  | deep_annotate
  | deep_cut_and_rejoin
  | deep_append
  | deep_find
  | deep_split
  | deep_lines
  | deep_trim
  | deep_trim_start
  | deep_trim_end
  | deep_replace
  | deep_replace_across_runs
  | deep_replace_by_annotated
  | deep_delete
  | deep_replace_first
  | deep_replace_range
  | deep_insert
  | deep_replace_each
  | deep_replace_each_across_runs
  | deep_replace_each_as_is
  | deep_delete_each_as_is
  | deep_insert_between_runs
  | deep_insert_in_one_place
  | deep_insert_in_one_place_as_is
  | deep_truncate
  | deep_fit
  | deep_pad_start
  | deep_pad_end
  | deep_center
  | deep_spans
  | deep_find_all
  | deep_slices
  | deep_annotate_plain
  | deep_annotate_each_level
  | deep_annotate_matches
  | deep_annotate_straddling
  | deep_annotate_innermost
  | deep_annotate_overlap
  | deep_unannotate
  | deep_unannotate_range
  | deep_upper
  | deep_lower
  | deep_lower_sigmas
  | wide_join
  | wide_render
  | wide_from_events
  | wide_slice
  | wide_split
  | wide_lines
  | wide_trim
  | wide_replace
  | wide_replace_first
  | wide_replace_range
  | wide_replace_each
  | wide_put_back
  | wide_fit
  | wide_slices
  | wide_annotate_words
  | wide_annotate_deeply
  | wide_unannotate
  | wide_upper
  | wide_lower

// Makes the call, and returns whether its answer was right.
fn Samples.run(self, call: Call) -> Bool {
  size = @size
  middle = 2 * size
  match call {
    :deep_render => @deep.render().size == 4 * size - 1
    :deep_from_events => Annotated<Int>.from_events(@deep.render()) == @deep
    :deep_slice => @deep.slice(middle, middle + 1)?.annotations_at(0)?.size == size
    :deep_slice_across_runs => @deep.slice(1, 3 * size)?.render().size == 4 * size - 1
    :deep_annotate => depth_at(@deep.annotate(-1), middle) == size + 1
    :deep_cut_and_rejoin => {
      @deep.split_at(middle) is some((before, after)) and concat([before, after]) == @deep
    }
    :deep_append => {
      var text = copy @deep
      for word in @words {
        text.append(word)
        text.add("\n")
      }

      text == concat([@deep, @wide, plain("\n")])
    }

    // This nearly matches at every step.
    :deep_find => @deep.find("ab".repeat(size / 2) + "c") == middle - size / 2 * 2
    :deep_split => @deep.split("ab").size == size + 1
    :deep_lines => @blank.lines().get(size) == @blank.slice(size, size + 1)
    :deep_trim => depth_at(@blank.trim(), 0) == size
    :deep_trim_start => @blank.trim_start() == @blank.slice(size, 2 * size + 1)
    :deep_trim_end => @blank.trim_end() == @blank.slice(0, size + 1)

    :deep_replace => @deep.replace("a", plain("a")) == @deep
    :deep_replace_across_runs => @deep.replace("ba", plain("-")).plain.count("-") == size - 1
    :deep_replace_by_annotated => {
      @deep.replace("a", plain("a").annotate(-1)).render().size == 7 * size - 1
    }
    :deep_delete => @deep.replace("ab", plain("")).render().size == 3 * size
    :deep_replace_first => depth_at(@deep.replace_first("bc", @deep), 2 * middle - 1) == 2 * size
    :deep_replace_range => {
      @deep.replace_range(1, 3 * size - 1, plain("-")) == plain("a-c").annotate(0)
    }
    :deep_insert => {
      @deep.replace_range(middle, middle, @deep)?.annotations_at(2 * middle)?.size == 2 * size
    }

    :deep_replace_each => {
      replaced = replace_each(@deep, @deep.find_all("a"), index => plain("x").annotate(-index))
      replaced.spans().size == 2 * size
    }
    :deep_replace_each_across_runs => {
      replace_each(@deep, @deep.find_all("ba"), _ => plain("-")) == @deep.replace("ba", plain("-"))
    }

    // Each of these would be quadratic if it reopened the nesting after every replacement.
    :deep_replace_each_as_is => {
      replace_each(@deep, @deep.find_all("ab"), index => @words[index], as_is: true)
        == concat(@words + [staircase(size, "", "", "c")])
    }
    :deep_delete_each_as_is => {
      replace_each(@deep, @deep.find_all("a"), _ => plain(""), as_is: true)
        == staircase(size, "b", "", "c")
    }
    :deep_insert_between_runs => {
      ranges = List.filled_by(size, index => Range(2 * index + 2, 2 * index + 2))
      replace_each(@deep, ranges, _ => plain("-")) == staircase(size, "ab-", "", "c")
    }
    :deep_insert_in_one_place => {
      replace_each(@deep, List.filled(size, Range(middle, middle)), _ => plain("-"))
        == staircase(size, "ab", "-".repeat(size), "c")
    }
    :deep_insert_in_one_place_as_is => {
      ranges = List.filled(size, Range(middle, middle))
      replace_each(@deep, ranges, _ => plain("-"), as_is: true).spans().size == 2 * size
    }

    :deep_truncate => @deep.truncate(middle).width() == middle
    :deep_fit => depth_at(@deep.fit(middle), middle - 2) == size
    :deep_pad_start => depth_at(@deep.pad_start(4 * size), size + middle) == size
    :deep_pad_end => @deep.pad_end(4 * size).width() == 4 * size
    :deep_center => @deep.center(4 * size).width() == 4 * size

    :deep_spans => @deep.spans().last()?.range == Range(middle - 2, middle + 1)
    :deep_find_all => @deep.find_all("ba").size == size - 1

    // All but one of these are empty, deep as they are.
    :deep_slices => {
      ranges = List.filled_by(size, index => Range(index, index)) + [Range(middle, middle + 1)]
      depth_at(@deep.slices(ranges)[size], 0) == size
    }
    :deep_annotate_plain => plain(@deep.plain).annotate_ranges(entries_of(@deep)) == @deep
    :deep_annotate_each_level =>
      depth_at(@deep.annotate_ranges(entries_of(@deep)), middle) == 2 * size
    :deep_annotate_matches => {
      @deep.annotate_ranges(marks_on(@deep.find_all("a"))).spans().size == 2 * size
    }
    :deep_annotate_straddling => {
      @deep.annotate_ranges(marks_on([Range(0, middle)])).spans().size == 2 * size
    }
    :deep_annotate_innermost => {
      whole = marks_on([Range(0, 3 * size)])
      @deep.annotate_ranges(whole, innermost: true).spans().size == 3 * size - 1
    }

    // The result would be quadratic in size, but for an overlap at the very end.
    :deep_annotate_overlap => {
      crossed = marks_on([Range(3 * size - 3, 3 * size - 1), Range(3 * size - 2, 3 * size)])
      entries = marks_on(List.filled(size, Range(0, 3 * size))) + crossed
      _ = @deep.annotate_ranges(entries, innermost: true) catch Overlap(overlap) {
        return overlap == Overlap { first: size, second: size + 1 }
      }

      false
    }
    :deep_unannotate => @deep.unannotate(level => level % 2 == 0)?.spans().size == size / 2
    :deep_unannotate_range => {
      edited = @deep.unannotate(level => level == 0, Range(middle, middle + 1))
      edited?.spans().size == 3 * size - 2
    }
    :deep_upper => @deep.upper() == staircase(size, "AB", "", "C")
    :deep_lower =>
      staircase(size, "AB", "", "\u{130}").lower() == staircase(size, "ab", "", "i\u{307}")

    // Only the last Σ ends the word, and that shows only after all of the accents.
    :deep_lower_sigmas => {
      lower = staircase(size, "Σ", "Σ", "\u{301}").lower()
      lower == staircase(size, "σ", "ς", "\u{301}")
    }

    :wide_join => join(@words, plain("\n")).plain.size == 5 * size - 1
    :wide_render => @wide.render().size == 4 * size - 1
    :wide_from_events => Annotated<Int>.from_events(@wide.render()) == @wide
    :wide_slice => @wide.slice(5, @wide.plain.size)?.render().size == 4 * size - 5
    :wide_split => @wide.split("\n") == @words
    :wide_lines => @wide.lines() == @words
    :wide_trim => @wide.trim() == @wide
    :wide_replace => @wide.replace("\n", plain("")) == concat(@words)
    :wide_replace_first => @wide.replace_first("\n", @wide).render().size == 8 * size - 6
    :wide_replace_range => @wide.replace_range(0, 5 * size - 5, plain("")) == @words.last()
    :wide_replace_each => {
      replace_each(@wide, @wide.find_all("word"), index => @words[index]).spans().size == 2 * size
    }
    :wide_put_back => {
      replace_each(@wide, @wide.find_all("word"), index => @words[index], as_is: true) == @wide
    }
    :wide_fit => @wide.fit(middle).width() == middle
    :wide_slices => @wide.slices(@wide.find_all("word").reversed()) == @words.reversed()
    :wide_annotate_words => {
      @wide.annotate_ranges(marks_on(@wide.find_all("d\nw"))).spans().size == 4 * size - 3
    }
    :wide_annotate_deeply => {
      entries = marks_on(List.filled(size, Range(0, @wide.plain.size)))
      @wide.annotate_ranges(entries).spans().size == 2 * size
    }
    :wide_unannotate => @wide.unannotate(_ => true) == plain(@wide.plain)
    :wide_upper => @wide.upper() == @wide.replace("word", plain("WORD"))
    :wide_lower => @wide.upper().lower() == @wide
  }
}

fn main() {
  samples = Samples.new(full_size)
  for call in Call.all {
    was_right = timed(call.name, () => samples.run(call))
    check(was_right, "{call.name} was wrong")
  }
}

// Private definitions, about how a text is stored and how the code steps through it. Invariants and
// the helpers' claims are written in these, and a user's claims can't name them.

part of annotated

// --- Runs ---

// The annotations of each of the first `count` bytes.
spec fn first_layers<A: Equal + Copy + Owned>(runs: [Run<A>], count: Int) -> [[A]] {
  claim result.size == max(count, 0)
  claim every position in 0..count { result[position] == open_at(runs, position) }

  if count <= 0 { [] } else { first_layers(runs, count - 1) + [open_at(runs, count - 1)] }
}

// The annotations of the last of these runs.
spec fn open_after<A: Equal + Copy + Owned>(runs: [Run<A>]) -> [A] {
  last = runs.last() else return []
  before = open_after(runs[..runs.size - 1])
  before[..min(last.kept, before.size)] + last.opened
}

// The annotations of the last run that starts at or before `position`.
spec fn open_at<A: Equal + Copy + Owned>(runs: [Run<A>], position: Int) -> [A] {
  last = runs.last() else return []
  if last.start <= position { open_after(runs) } else { open_at(runs[..runs.size - 1], position) }
}

// Whether the runs cover a text of this size in order, and keep only annotations that are open.
spec fn is_cover<A: Equal + Copy + Owned>(runs: [Run<A>], size: Int) -> Bool {
  (if runs.size == 0 { size == 0 } else { runs[0].start == 0 })
    and (every run in runs { run.start < size })
    and (every j in 0..runs.size {
      every i in 0..j { runs[i].start < runs[j].start }
    })
    and every i, run in runs { run.kept <= open_after(runs[..i]).size }
}

// Whether no run closes an annotation only to open an equal one in its place. The two sides are
// equal, unless a run keeps an annotation that isn't equal to itself.
spec fn keeps_all_it_can<A: Equal + Copy + Owned>(runs: [Run<A>]) -> Bool {
  every i, run in runs {
    run.kept >= common_depth(open_after(runs[..i]), open_after(runs[..i + 1]))
  }
}

// Whether each run after the first closes or opens something.
spec fn each_run_differs<A: Equal + Copy + Owned>(runs: [Run<A>]) -> Bool {
  every i in 1..runs.size {
    runs[i].kept < open_after(runs[..i]).size or runs[i].opened.size > 0
  }
}

// --- Reading runs ---

// Whether the reader is on these runs, and hasn't passed `position`.
spec fn Reader.can_reach(self, runs: [Run<A>], position: Int) -> Bool {
  @next_run <= runs.size
    and @open == open_after(runs[..@next_run])
    and (@next_run == 0 or runs[@next_run - 1].start <= position)
}

// Whether the reader is at the run that holds `position`.
spec fn Reader.is_at(self, runs: [Run<A>], position: Int) -> Bool {
  @can_reach(runs, position) and (@next_run == runs.size or position < runs[@next_run].start)
}

// Whether the reader can go on writing to `output`, from `position`.
spec fn Reader.can_continue(self, output: Annotated<A>, runs: [Run<A>], position: Int) -> Bool {
  @can_reach(runs, position) and @open[..@written].is_prefix_of(output.open_at_end)
}

// --- Listing spans ---

// Whether the spans are right for the text before `position`. Those that haven't ended by then last
// to the end of the text, and `open` has their indexes.
spec fn Annotated.is_listed(self, spans: [Span<A>], open: [Size], position: Int) -> Bool {
  0 <= position <= @plain.size
    and (every at in 0..position { annotations_over(spans, at) == @layers()[at] })
    and spans_nest(spans)
    and have_their_depths(spans)
    and (every span in spans { @is_range(span.range.start, span.range.end) and @opens(span) })
    and are_open(spans, open, position, @plain.size)
}

spec fn are_open<A: Equal + Copy + Owned>(
  spans: [Span<A>],
  open: [Size],
  position: Int,
  size: Int,
) -> Bool {
  (every depth, i in open {
    i < spans.size and spans[i].range.end == size and spans[i].depth == depth
  })
    and (every j in 0..open.size {
      every i in 0..j { open[i] < open[j] }
    })
    and every i, span in spans {
      span.range.start <= position
        and if span.range.end == size {
          open.get(span.depth) == i
        } else {
          span.range.end <= position
        }
    }
}

// A Span whose numbers have no limits, so that a spec function can build one.
spec data Listed<A: Equal + Copy + Owned> { annotation: A, start: Int, end: Int, depth: Int }

spec fn as_listed<A: Equal + Copy + Owned>(spans: [Span<A>]) -> [Listed<A>] {
  spans.map(span => Listed {
    annotation: span.annotation,
    start: span.range.start,
    end: span.range.end,
    depth: span.depth,
  })
}

// What `spans` gives for these runs, in a text of this size.
spec fn listing<A: Equal + Copy + Owned>(runs: [Run<A>], size: Int) -> [Listed<A>] {
  last = runs.last() else return []
  closed_at(listing(runs[..runs.size - 1], size), last.kept, last.start, size)
    + opened_by(last, last.opened.size, size)
}

// The spans, with those that are open and aren't among the first `kept` ended at `position`.
spec fn closed_at<A: Equal + Copy + Owned>(
  spans: [Listed<A>],
  kept: Int,
  position: Int,
  size: Int,
) -> [Listed<A>] {
  spans.map(span => if span.end == size and span.depth >= kept {
    Listed { ..span, end: position }
  } else {
    span
  })
}

// The first `count` spans that a run opens.
spec fn opened_by<A: Equal + Copy + Owned>(run: Run<A>, count: Int, size: Int) -> [Listed<A>] {
  require 0 <= count <= run.opened.size

  range_list(0, count).map(i => Listed {
    annotation: run.opened[i],
    start: run.start,
    end: size,
    depth: run.kept + i,
  })
}

// --- Putting annotations on ---

spec fn are_sorted<A: Equal + Copy + Owned>(entries: [Entry<A>]) -> Bool {
  every j in 0..entries.size {
    every i in 0..j { entries[i].range.start <= entries[j].range.start }
  }
}

// Whether the entries are ranges of `plain` that nest, and are in the order that they open.
spec fn entries_nest<A: Equal + Copy + Owned>(entries: [Entry<A>], plain: Str) -> Bool {
  (every entry in entries {
    entry.range.start <= entry.range.end
      and plain.is_boundary(entry.range.start)
      and plain.is_boundary(entry.range.end)
  })
    and every j in 0..entries.size {
      every i in 0..j { entries[i].range.nests_with(entries[j].range) }
    }
}

// Whether each entry contains all those after it.
spec fn is_chain<A: Equal + Copy + Owned>(entries: [Entry<A>]) -> Bool {
  every j in 0..entries.size {
    every i in 0..j { entries[i].range.contains(entries[j].range) }
  }
}

// Whether the first `old_count` and `new_count` annotations go outside all the rest.
spec fn is_cut<A: Equal + Copy + Owned>(
  olds: [Entry<A>],
  old_count: Int,
  news: [Entry<A>],
  new_count: Int,
  innermost: Bool,
) -> Bool {
  0 <= old_count <= olds.size
    and 0 <= new_count <= news.size
    and (every i in 0..old_count {
      every j in new_count..news.size { is_inside(news[j].range, olds[i].range, innermost) }
    })
    and every i in old_count..olds.size {
      every j in 0..new_count { not is_inside(news[j].range, olds[i].range, innermost) }
    }
}

// Whether the sweep has passed just the entries that start by `position`, and those that cover it
// are open.
spec fn Sweep.is_at(self, entries: [Entry<A>], position: Int) -> Bool {
  @next <= entries.size
    and @open == covering(entries, position)
    and every i, entry in entries { (i < @next) == (entry.range.start <= position) }
}

// --- Changing case ---

// Whether these are the first runs of `source`, each at the position that its start moves to.
spec fn are_moved<A: Equal + Copy + Owned>(
  runs: [Run<A>],
  source: Annotated<A>,
  letter_case: LetterCase,
) -> Bool {
  runs.size <= source.runs.size and every i, run in runs {
    run.start == moved(letter_case, source.plain, source.runs[i].start)
      and run.kept == source.runs[i].kept
      and run.opened == source.runs[i].opened
  }
}

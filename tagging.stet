// Puts annotations on ranges of a text. annotate_ranges sorts the new ones, checks that they nest,
// and then sweeps along them and the old ones together.
//
// Throughout, `olds` lists annotations that the text had, and `news` those that are being put on.

part of annotated

// An annotation to put on a range.
pub data Entry<A: Equal + Copy + Owned> { annotation: A, range: Range }

// The entries at these indexes overlap, and neither contains the other. The lower index is first.
pub data Overlap { first: Size, second: Size }

Overlap is Shown {
  fn text(self) -> Text {
    "ranges {@first} and {@second} overlap, and neither contains the other"
  }
}

// Returns a copy that has each entry's annotation on its range. The entries may come in any order,
// and may nest: the wider is outside, or if their ranges are the same, the earlier.
//
// A new annotation goes inside the old ones that reach outside its range, and outside the rest.
// With `innermost`, it goes inside them all. Either way it's broken in pieces where an old one
// would be.
pub fn Annotated.annotate_ranges(self, entries: [Entry<A>], innermost: Bool = false) -> Annotated<A>
    fails BadRange | Overlap {
  spec are_valid = every entry in entries { @is_range(entry.range.start, entry.range.end) }
  claim succeeds == (are_valid and none_cross(entries))
  claim if fails BadRange { index } { @is_first_bad(entries.map(entry => entry.range), index) }
  claim if fails Overlap { first, second } {
    are_valid
      and first < second < entries.size
      and entries[first].range.crosses(entries[second].range)
  }

  claim if succeeds { result.plain == @plain }
  claim if succeeds {
    olds = entries_of(@spans())
    news = in_order(entries, opening_order(entries))
    every position, layer in result.layers() {
      layer == interleaved(covering(olds, position), covering(news, position), innermost)
    }
  }

  @check_ranges(entries, entry => entry.range)
  order = opening_order(entries)
  if find_overlap(entries, order) is some(overlap) { fail overlap }
  olds = @spans().map(span => span.entry())
  news = order.map(index => entries[index])
  prove entries_nest(news, @plain)
  interleave_text(@plain, olds, news, innermost)
}

// --- Laws ---

// Putting annotations on leaves each character with all that it had, in the same order.
pub proof fn old_annotations_are_kept<A: Equal + Copy + Owned>(
  text: Annotated<A>,
  entries: [Entry<A>],
  innermost: Bool,
) {
  claim if text.annotate_ranges(entries, innermost) returns annotated {
    every position, layer in text.layers() { is_subsequence(layer, annotated.layers()[position]) }
  }

  if text.annotate_ranges(entries, innermost) returns annotated {
    spec olds = entries_of(text.spans())
    spec news = in_order(entries, opening_order(entries))
    prove every position, layer in text.layers() {
      is_subsequence(layer, annotated.layers()[position])
    } by {
      covering_spans(text.spans(), position)
      interleaved_has_olds(covering(olds, position), covering(news, position), innermost)
    }
  }
}

// Putting annotations on never breaks an old one: it still stays open across all of its range.
pub proof fn old_annotations_stay_whole<A: Equal + Copy + Owned>(
  text: Annotated<A>,
  entries: [Entry<A>],
  innermost: Bool,
) {
  claim if text.annotate_ranges(entries, innermost) returns annotated {
    every span in text.spans() {
      shared(annotated.layers()[span.range.start..span.range.end]).has(span.annotation)
    }
  }

  if text.annotate_ranges(entries, innermost) returns annotated {
    spec olds = entries_of(text.spans())
    spec news = in_order(entries, opening_order(entries))
    prove entries_nest(olds, text.plain) and entries_nest(news, text.plain)
    prove every index, span in text.spans() {
      shared(annotated.layers()[span.range.start..span.range.end]).has(span.annotation)
    } by {
      stays_whole(annotated.layers(), text.plain, olds, index, news, innermost)
    }
  }
}

// Putting a text's annotations on its stripped string gives an equal text.
pub proof fn spans_rebuild_the_text<A: Equal + Copy + Owned>(text: Annotated<A>, innermost: Bool) {
  spec entries = text.spans().map(span => span.entry())
  spec stripped = Annotated<A>.new(text.plain)
  claim not (stripped.annotate_ranges(entries, innermost) fails _)
  claim if stripped.annotate_ranges(entries, innermost) returns rebuilt { rebuilt == text }

  prove entries == entries_of(text.spans())
  prove none_cross(entries)
  if stripped.annotate_ranges(entries, innermost) returns rebuilt {
    nested_entries_keep_their_order(entries, text.plain, opening_order(entries))
    prove every position, layer in text.layers() { rebuilt.layers()[position] == layer } by {
      covering_spans(stripped.spans(), position)
      interleaved_without_olds(covering(entries, position), innermost)
    }

    equal_means_same_content(rebuilt, text)
  }
}

// --- Sorting and checking the new annotations ---

// Returns the entries' indexes in the order that they open. Ties stay in the list's order.
fn opening_order<A: Equal + Copy + Owned>(entries: [Entry<A>]) -> List<Int> {
  claim is_opening_order(entries, result)

  entries.sorted_indexes((first, second) => first.range.opens_before(second.range))
}

fn Range.opens_before(self, other: Range) -> Bool {
  @start < other.start or (@start == other.start and @end > other.end)
}

// Returns two entries that overlap with neither containing the other, if there are any. It runs
// before the text is built, which could take far longer than reading the entries.
inline fn find_overlap<A: Equal + Copy + Owned>(entries: [Entry<A>], order: [Int]) -> Overlap? {
  spec is_ready = is_opening_order(entries, order)
    and every entry in entries { entry.range.start <= entry.range.end }
  claim if is_ready and result is none { none_cross(entries) }
  claim if is_ready and result is some(Overlap { first, second }) {
    first < second < entries.size and entries[first].range.crosses(entries[second].range)
  }

  // `open` holds the indexes of the entries that haven't ended yet, outermost first.
  var open = List<Int>()
  for done, index in order {
    invariant every i in open { order[..done].has(i) }

    invariant if is_ready {
      every j in 0..done {
        every i in 0..j { entries[order[i]].range.nests_with(entries[order[j]].range) }
      }
    }

    range = entries[index].range
    while open.last() is some(last) and entries[last].range.end <= range.start {
      invariant if is_ready {
        every j in 0..open.size {
          every i in 0..j { entries[open[j]].range.end <= entries[open[i]].range.end }
        }
      }

      invariant if is_ready {
        every i in order[..done] { open.has(i) or entries[i].range.end <= range.start }
      }

      _ = open.pop()
    }

    if open.last() is some(outer) and entries[outer].range.end < range.end {
      return Overlap { first: min(outer, index), second: max(outer, index) }
    }

    open.push(index)
  }

  none
}

// --- Interleaving them with the old ones ---

// Builds a text from two lists of entries. Each of them nests, and is in the order that it opens.
inline fn interleave_text<A: Equal + Copy + Owned>(
  plain: Str,
  olds: [Entry<A>],
  news: [Entry<A>],
  innermost: Bool,
) -> Annotated<A> {
  spec is_ready = entries_nest(olds, plain) and entries_nest(news, plain)
  claim if is_ready { result.plain == plain }
  claim if is_ready {
    every position, layer in result.layers() {
      layer == interleaved(covering(olds, position), covering(news, position), innermost)
    }
  }

  var text = Annotated<A>.new(), old_sweep = Sweep<A> {}, new_sweep = Sweep<A> {}, at = 0
  while at < plain.size {
    decreases plain.size - at
    invariant if is_ready { plain.is_boundary(at) and text.plain == plain.bytes[..at] }
    invariant if is_ready {
      old_sweep.is_at(olds, at - 1) and new_sweep.is_at(news, at - 1)
    }

    invariant if is_ready {
      text.open_at_end == interleaved(old_sweep.open, new_sweep.open, innermost)
    }

    invariant if is_ready {
      every position, layer in text.layers() {
        layer == interleaved(covering(olds, position), covering(news, position), innermost)
      }
    }

    spec were_old = old_sweep.open
    spec were_new = new_sweep.open
    proof if is_ready {
      covering_is_a_chain(olds, plain, at - 1)
      covering_is_a_chain(news, plain, at - 1)
      covering_is_a_chain(olds, plain, at)
      covering_is_a_chain(news, plain, at)
    }

    // An old annotation stays open until it ends. A new one also closes when it's inside an old one
    // that ends here, or has to go inside one that starts here.
    (old_kept, new_lasting) = (old_sweep.count_lasting(at), new_sweep.count_lasting(at))
    outermost_ending = old_sweep.open.get(old_kept)?.range
    new_unbroken = count_outside(new_sweep.open[..new_lasting], outermost_ending, innermost)

    old_sweep.advance(olds, old_kept, at)
    new_sweep.advance(news, new_lasting, at)
    outermost_starting = old_sweep.open.get(old_kept)?.range
    new_kept = count_outside(new_sweep.open[..new_unbroken], outermost_starting, innermost)

    stop = min(old_sweep.next_change(olds, plain.size), new_sweep.next_change(news, plain.size))
    opened = interleave(old_sweep.open[old_kept..], new_sweep.open[new_kept..], innermost)
    proof if is_ready {
      interleaved_splits(were_old, old_kept, were_new, new_kept, innermost)
      interleaved_splits(old_sweep.open, old_kept, new_sweep.open, new_kept, innermost)
      sweep_stays(old_sweep, olds, plain, at, stop)
      sweep_stays(new_sweep, news, plain, at, stop)
    }

    text.push_run(plain[at..stop], old_kept + new_kept, opened)
    at = stop
  }

  text
}

// Whether a new annotation goes inside an old one, on a character that they both cover.
fn goes_inside(new_range: Range, old_range: Range, innermost: Bool) -> Bool {
  innermost or old_range.start < new_range.start or old_range.end > new_range.end
}

// Returns how many of these nested new annotations go outside an old one, or all if there's none.
// It counts from the innermost, so that it only visits those that will have to be opened again.
fn count_outside<A: Equal + Copy + Owned>(
  news: [Entry<A>],
  old_range: Range?,
  innermost: Bool,
) -> Size {
  claim result <= news.size
  claim if old_range is some(range) {
    (result == 0 or not is_inside(news[result - 1].range, range, innermost))
      and every i in result..news.size { is_inside(news[i].range, range, innermost) }
  } else {
    result == news.size
  }

  range = old_range else return news.size
  var count = news.size
  while count > 0 and goes_inside(news[count - 1].range, range, innermost) { count -= 1 }
  count
}

// Merges the old and new annotations of one character, outermost first.
fn interleave<A: Equal + Copy + Owned>(
  olds: [Entry<A>],
  news: [Entry<A>],
  innermost: Bool,
) -> List<A> {
  spec is_ready = is_chain(olds) and is_chain(news)
  claim if is_ready { result == interleaved(olds, news, innermost) }

  var merged = List<A>(), placed = 0
  for done, old_entry in olds {
    invariant if is_ready { is_cut(olds, done, news, placed, innermost) }
    invariant if is_ready {
      merged == interleaved(olds[..done], news[..placed], innermost)
    }

    while placed < news.size and not goes_inside(news[placed].range, old_entry.range, innermost) {
      invariant if is_ready { is_cut(olds, done, news, placed, innermost) }

      merged.push(news[placed].annotation)
      placed += 1
    }

    merged.push(old_entry.annotation)
  }

  for index in placed..news.size {
    invariant if is_ready { merged == interleaved(olds, news[..index], innermost) }

    merged.push(news[index].annotation)
  }

  merged
}

// --- Sweeping along a list of entries ---

// A place in a list of entries that nest, and are in the order that they open.
type Sweep<A: Equal + Copy + Owned> {
  next: Size = 0,
  // The entries that cover that place, outermost first.
  open: List<Entry<A>> = [],
}

// Returns how many of the open entries carry on past `position`.
fn Sweep.count_lasting(self, position: Int) -> Size {
  claim result <= @open.size
  claim result == 0 or position < @open[result - 1].range.end
  claim every i in result..@open.size { @open[i].range.end <= position }

  var count = @open.size
  while count > 0 and @open[count - 1].range.end <= position { count -= 1 }
  count
}

// Moves to `position`, where the first `lasting` of the open entries carry on.
fn Sweep.advance(edit self, entries: [Entry<A>], lasting: Size, position: Int) {
  spec is_ready = (old self).is_at(entries, position - 1)
    and are_sorted(entries)
    and every i, entry in old @open { (i < lasting) == (position < entry.range.end) }
  require lasting <= @open.size
  claim if is_ready { @is_at(entries, position) }
  claim lasting <= @open.size and @open[..lasting] == (old @open)[..lasting]
  claim if is_ready {
    every i in lasting..@open.size { @open[i].range.start == position }
  }

  // Whatever the entries are, the next change is further on.
  claim @next >= entries.size or position < entries[@next].range.start
  claim every i in lasting..@open.size { position < @open[i].range.end }

  proof if is_ready {
    lasting_cover(self, entries, lasting, position - 1, position)
  }

  @open.truncate(lasting)
  while @next < entries.size and entries[@next].range.start <= position {
    if position < entries[@next].range.end { @open.push(entries[@next]) }
    @next += 1
  }

  proof if is_ready { later_entries_miss(entries, @next, position) }
}

// Returns the next offset at which an entry opens or closes, in a text of this size.
fn Sweep.next_change(self, entries: [Entry<A>], size: Size) -> Int {
  min(entries.get(@next)?.range.start else size, @open.last()?.range.end else size)
}

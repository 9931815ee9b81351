// Lemmas that the proofs in tagging.stet cite. The spec functions here are only steps in these
// lemmas, and no claim outside this file names them.

part of annotated

// --- For the sweep ---

proof fn interleaved_splits<A: Equal + Copy + Owned>(
  olds: [Entry<A>],
  old_count: Int,
  news: [Entry<A>],
  new_count: Int,
  innermost: Bool,
) {
  require is_cut(olds, old_count, news, new_count, innermost)
  decreases olds.size + news.size

  claim interleaved(olds, news, innermost)
    == interleaved(olds[..old_count], news[..new_count], innermost)
      + interleaved(olds[old_count..], news[new_count..], innermost)

  if new_count < news.size
      and (old_count == olds.size
        or is_inside(news[news.size - 1].range, olds[olds.size - 1].range, innermost)) {
    interleaved_splits(olds, old_count, news[..news.size - 1], new_count, innermost)
  } else if old_count < olds.size {
    interleaved_splits(olds[..olds.size - 1], old_count, news, new_count, innermost)
  }
}

proof fn covering_is_a_chain<A: Equal + Copy + Owned>(
  entries: [Entry<A>],
  plain: Str,
  position: Int,
) {
  require entries_nest(entries, plain)
  decreases entries.size

  claim is_chain(covering(entries, position))

  if entries.size > 0 {
    covering_is_a_chain(entries[..entries.size - 1], plain, position)
  }
}

proof fn later_entries_miss<A: Equal + Copy + Owned>(
  entries: [Entry<A>],
  count: Int,
  position: Int,
) {
  require 0 <= count <= entries.size,
    every i in count..entries.size { not entries[i].range.covers(position) }
  decreases entries.size

  claim covering(entries, position) == covering(entries[..count], position)

  if count < entries.size {
    later_entries_miss(entries[..entries.size - 1], count, position)
  }
}

proof fn all_cover<A: Equal + Copy + Owned>(entries: [Entry<A>], position: Int) {
  require every entry in entries { entry.range.covers(position) }
  decreases entries.size

  claim covering(entries, position) == entries

  if entries.size > 0 { all_cover(entries[..entries.size - 1], position) }
}

proof fn covering_later<A: Equal + Copy + Owned>(entries: [Entry<A>], position: Int, later: Int) {
  require position <= later, every entry in entries { entry.range.start <= position }
  decreases entries.size

  claim covering(entries, later) == covering(covering(entries, position), later)

  if entries.size > 0 { covering_later(entries[..entries.size - 1], position, later) }
}

// Of the entries that the sweep has passed, those that cover `later` are the first of its open
// ones.
proof fn lasting_cover<A: Equal + Copy + Owned>(
  sweep: Sweep<A>,
  entries: [Entry<A>],
  lasting: Int,
  position: Int,
  later: Int,
) {
  require sweep.is_at(entries, position), position <= later, 0 <= lasting <= sweep.open.size
  require every i, entry in sweep.open { (i < lasting) == (later < entry.range.end) }

  claim covering(entries[..sweep.next], later) == sweep.open[..lasting]

  later_entries_miss(entries, sweep.next, position)
  covering_later(entries[..sweep.next], position, later)
  later_entries_miss(sweep.open, lasting, later)
  all_cover(sweep.open[..lasting], later)
}

// Nothing opens or closes before the sweep's next change.
proof fn sweep_stays<A: Equal + Copy + Owned>(
  sweep: Sweep<A>,
  entries: [Entry<A>],
  plain: Str,
  start: Int,
  end: Int,
) {
  require entries_nest(entries, plain),
    sweep.is_at(entries, start),
    is_chain(sweep.open),
    start < end
  require sweep.next == entries.size or end <= entries[sweep.next].range.start
  require sweep.open.size == 0 or end <= sweep.open[sweep.open.size - 1].range.end

  claim every position in start..end { covering(entries, position) == sweep.open }
  claim sweep.is_at(entries, end - 1)

  prove every position in start..end { covering(entries, position) == sweep.open } by {
    lasting_cover(sweep, entries, sweep.open.size, start, position)
    later_entries_miss(entries, sweep.next, position)
  }
}

// --- For old_annotations_are_kept and spans_rebuild_the_text ---

spec fn annotations_of<A: Equal + Copy + Owned>(entries: [Entry<A>]) -> [A] {
  entries.map(entry => entry.annotation)
}

proof fn covering_spans<A: Equal + Copy + Owned>(spans: [Span<A>], position: Int) {
  decreases spans.size

  claim annotations_of(covering(entries_of(spans), position)) == annotations_over(spans, position)

  if spans.size > 0 { covering_spans(spans[..spans.size - 1], position) }
}

proof fn interleaved_has_olds<A: Equal + Copy + Owned>(
  olds: [Entry<A>],
  news: [Entry<A>],
  innermost: Bool,
) {
  decreases olds.size + news.size

  claim is_subsequence(annotations_of(olds), interleaved(olds, news, innermost))

  if news.size > 0 { interleaved_has_olds(olds, news[..news.size - 1], innermost) }
  if olds.size > 0 { interleaved_has_olds(olds[..olds.size - 1], news, innermost) }
}

proof fn interleaved_without_olds<A: Equal + Copy + Owned>(news: [Entry<A>], innermost: Bool) {
  decreases news.size

  claim interleaved([], news, innermost) == annotations_of(news)

  if news.size > 0 { interleaved_without_olds(news[..news.size - 1], innermost) }
}

proof fn nested_entries_keep_their_order<A: Equal + Copy + Owned>(
  entries: [Entry<A>],
  plain: Str,
  order: [Int],
) {
  require entries_nest(entries, plain), is_opening_order(entries, order)
  require every entry in entries { entry.range.start < entry.range.end }

  claim in_order(entries, order) == entries

  prove every i, index in order { index == i }
}

// --- For old_annotations_stay_whole ---

// The entries that go outside an annotation on this range.
spec fn around<A: Equal + Copy + Owned>(
  entries: [Entry<A>],
  range: Range,
  innermost: Bool,
) -> [Entry<A>] {
  claim every entry in result { not is_inside(entry.range, range, innermost) }

  last = entries.last() else return []
  before = around(entries[..entries.size - 1], range, innermost)
  if is_inside(last.range, range, innermost) { before } else { before + [last] }
}

// On each byte of a range, those around it come first.
proof fn around_comes_first<A: Equal + Copy + Owned>(
  entries: [Entry<A>],
  plain: Str,
  range: Range,
  innermost: Bool,
  position: Int,
) {
  spec outer = around(entries, range, innermost)
  spec open = covering(entries, position)

  require entries_nest(entries, plain), range.covers(position)
  decreases entries.size

  claim outer.size <= open.size and open[..outer.size] == outer
  claim every i in outer.size..open.size { is_inside(open[i].range, range, innermost) }

  if entries.size > 0 {
    around_comes_first(entries[..entries.size - 1], plain, range, innermost, position)
  }
}

// The entries that are open when one opens stay open for as long as it does.
proof fn outer_entries_last<A: Equal + Copy + Owned>(
  entries: [Entry<A>],
  range: Range,
  position: Int,
) {
  require range.covers(position), every entry in entries { entry.range.nests_with(range) }
  decreases entries.size

  claim covering(entries, position) == covering(entries, range.start)

  if entries.size > 0 {
    outer_entries_last(entries[..entries.size - 1], range, position)
  }
}

proof fn covering_grows<A: Equal + Copy + Owned>(entries: [Entry<A>], count: Int, position: Int) {
  require 0 <= count <= entries.size
  decreases entries.size

  claim covering(entries[..count], position).is_prefix_of(covering(entries, position))

  if count < entries.size { covering_grows(entries[..entries.size - 1], count, position) }
}

// What's outside an old annotation, and then that annotation.
spec fn path_to<A: Equal + Copy + Owned>(
  olds: [Entry<A>],
  index: Int,
  news: [Entry<A>],
  innermost: Bool,
) -> [A] {
  require 0 <= index < olds.size

  range = olds[index].range
  interleaved(
    covering(olds[..index], range.start) + [olds[index]],
    around(news, range, innermost),
    innermost,
  )
}

proof fn path_comes_first<A: Equal + Copy + Owned>(
  plain: Str,
  olds: [Entry<A>],
  index: Int,
  news: [Entry<A>],
  innermost: Bool,
  position: Int,
) {
  require entries_nest(olds, plain), entries_nest(news, plain)
  require 0 <= index < olds.size, olds[index].range.covers(position)

  claim path_to(olds, index, news, innermost)
    .is_prefix_of(interleaved(covering(olds, position), covering(news, position), innermost))

  spec range = olds[index].range
  spec outer = covering(olds[..index], range.start) + [olds[index]]
  spec new_count = around(news, range, innermost).size
  outer_entries_last(olds[..index], range, position)
  prove covering(olds[..index + 1], position) == outer
  covering_grows(olds, index + 1, position)
  prove covering(olds, position)[..outer.size] == outer
  prove covering(olds, position)[outer.size - 1] == olds[index]
  covering_is_a_chain(olds, plain, position)
  around_comes_first(news, plain, range, innermost, position)
  interleaved_splits(
    covering(olds, position),
    outer.size,
    covering(news, position),
    new_count,
    innermost,
  )
}

proof fn common_prefix_is_shared<A: Equal + Copy + Owned>(prefix: [A], layers: [[A]]) {
  require layers.size > 0, every layer in layers { prefix.is_prefix_of(layer) }
  decreases layers.size

  claim prefix.size <= shared_depth(layers)

  if layers.size > 1 { common_prefix_is_shared(prefix, layers[..layers.size - 1]) }
}

proof fn stays_whole<A: Equal + Copy + Owned>(
  layers: [[A]],
  plain: Str,
  olds: [Entry<A>],
  index: Int,
  news: [Entry<A>],
  innermost: Bool,
) {
  spec range = olds[index].range

  require entries_nest(olds, plain), entries_nest(news, plain)
  require 0 <= index < olds.size, 0 <= range.start < range.end <= layers.size
  require every position, layer in layers {
    layer == interleaved(covering(olds, position), covering(news, position), innermost)
  }

  claim shared(layers[range.start..range.end]).has(olds[index].annotation)

  spec path = path_to(olds, index, news, innermost)
  prove every position in range.start..range.end { path.is_prefix_of(layers[position]) } by {
    path_comes_first(plain, olds, index, news, innermost, position)
  }

  common_prefix_is_shared(path, layers[range.start..range.end])
}

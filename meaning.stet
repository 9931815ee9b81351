// The definitions that the public calls' claims are written in. None of this is compiled.

part of annotated

// The annotations of each byte of the text, outermost first.
pub spec fn Annotated.layers(self) -> [[A]] {
  claim result.size == @plain.size

  first_layers(@runs, @plain.size)
}

// Whether this text is start..end of `source`, with the same annotations on each byte.
pub spec fn Annotated.is_range_of(self, source: Annotated<A>, start: Int, end: Int) -> Bool {
  0 <= start <= end <= source.plain.size
    and @plain == source.plain.bytes[start..end]
    and @layers() == source.layers()[start..end]
}

// The same, for a range of this text's own size.
pub spec fn Annotated.is_excerpt_of(self, source: Annotated<A>, start: Int) -> Bool {
  @is_range_of(source, start, start + @plain.size)
}

// Whether this text is `source` with `by` in place of start..end. Unless it goes in as it is, `by`
// is inside what enclosed that range.
pub spec fn Annotated.is_splice_of(
  self,
  source: Annotated<A>,
  start: Int,
  end: Int,
  by: Annotated<A>,
  as_is: Bool,
) -> Bool {
  before = source.layers()
  0 <= start <= end <= source.plain.size
    and @plain == source.plain.bytes[..start] + by.plain.bytes + source.plain.bytes[end..]
    and @layers()
      == before[..start] + nested(taken_on(before, start, end, as_is), by.layers()) + before[end..]
}

// Whether this text has `source` at `start`, and no annotations on either side of it.
pub spec fn Annotated.is_padding_of(self, source: Annotated<A>, start: Int) -> Bool {
  end = start + source.plain.size
  source.is_range_of(self, start, end)
    and @layers() == uniform<A>([], start) + source.layers() + uniform<A>([], @plain.size - end)
}

// Whether this text is the start of `source`, and then `marker` inside what enclosed all the rest.
pub spec fn Annotated.is_truncation_of(self, source: Annotated<A>, marker: [u8]) -> Bool {
  before = source.layers()
  kept = @plain.size - marker.size
  0 <= kept <= source.plain.size
    and @plain == source.plain.bytes[..kept] + marker
    and @layers() == before[..kept] + uniform(enclosing(before, kept, before.size), marker.size)
}

pub spec fn spaces(count: Int) -> [u8] { repeated_byte(' ', max(count, 0)) }

// The layers of a text after each occurrence of `part` is replaced.
pub spec fn replaced_layers<A: Equal + Copy + Owned>(
  plain: [u8],
  layers: [[A]],
  part: [u8],
  by: [[A]],
) -> [[A]] {
  require layers.size == plain.size
  decreases plain.size

  start = plain.find_bytes(part) else return layers
  if part.size == 0 { return layers }
  end = start + part.size
  layers[..start]
    + nested(shared(layers[start..end]), by)
    + replaced_layers(plain[end..], layers[end..], part, by)
}

// The matches that a search from `position` finds, if it goes on from the end of each.
pub spec fn matches_from(plain: Str, part: [u8], position: Int) -> [Range] {
  require 0 <= position <= plain.size
  decreases plain.size - position

  distance = plain.bytes[position..].find_bytes(part) else return []
  if part.size == 0 { return [] }
  start = position + distance
  [Range { start, end: start + part.size }] + matches_from(plain, part, start + part.size)
}

// Whether `slice` refuses the range at `index`, and none before it.
pub spec fn Annotated.is_first_bad(self, ranges: [Range], index: Int) -> Bool {
  0 <= index < ranges.size
    and not @is_range(ranges[index].start, ranges[index].end)
    and every i in 0..index { @is_range(ranges[i].start, ranges[i].end) }
}

// The annotations that a replacement for a range goes inside.
pub spec fn taken_on<A: Equal + Copy + Owned>(
  layers: [[A]],
  start: Int,
  end: Int,
  as_is: Bool,
) -> [A] {
  require 0 <= start <= end <= layers.size

  if as_is { [] } else { enclosing(layers, start, end) }
}

// The annotations that enclose a range, or if it's empty, the bytes on both sides of it.
pub spec fn enclosing<A: Equal + Copy + Owned>(layers: [[A]], start: Int, end: Int) -> [A] {
  require 0 <= start <= end <= layers.size

  if start < end { return shared(layers[start..end]) }
  if 0 < start < layers.size { shared(layers[start - 1..start + 1]) } else { [] }
}

// The annotations that stay open across all of these layers.
pub spec fn shared<A: Equal + Copy + Owned>(layers: [[A]]) -> [A] {
  require layers.size > 0

  // So a replacement never gets an annotation that some of the replaced text lacked.
  claim every layer in layers { result.is_prefix_of(layer) }

  layers[0][..shared_depth(layers)]
}

spec fn shared_depth<A: Equal + Copy + Owned>(layers: [[A]]) -> Int {
  require layers.size > 0
  claim 0 <= result <= layers[0].size
  claim every layer in layers { layers[0][..result].is_prefix_of(layer) }

  last = layers.size - 1
  if last == 0 { return layers[0].size }
  min(shared_depth(layers[..last]), common_depth(layers[last - 1], layers[last]))
}

spec fn common_depth<A: Equal>(first: [A], second: [A]) -> Int {
  claim 0 <= result <= min(first.size, second.size)
  claim every i in 0..result { first[i] == second[i] }
  claim result == min(first.size, second.size) or first[result] != second[result]

  if first.size == 0 or second.size == 0 or first[0] != second[0] { return 0 }
  1 + common_depth(first[1..], second[1..])
}

// Where a line starts: after the byte order mark, if there is one, or after the previous line feed.
pub spec fn offset_of_line(plain: [u8], index: Int) -> Int {
  claim result >= 0

  if index <= 0 {
    return if plain.starts_with("\u{feff}") { 3 } else { 0 }
  }

  previous = offset_of_line(plain, index - 1)
  if previous > plain.size { previous } else { previous + plain[previous..].find_or_end('\n') + 1 }
}

// Where a piece of a string that was split started in that string.
pub spec fn offset_of_piece(pieces: [[u8]], separator_size: Int, index: Int) -> Int {
  require 0 <= index <= pieces.size

  pieces[..index].sum(piece => piece.size + separator_size)
}

// The layers of `count` bytes that all have the same annotations.
pub spec fn uniform<A: Equal + Copy + Owned>(annotations: [A], count: Int) -> [[A]] {
  claim result.size == max(count, 0)
  claim every layer in result { layer == annotations }

  if count <= 0 { [] } else { uniform(annotations, count - 1) + [annotations] }
}

// The layers, each with `outer` around it.
pub spec fn nested<A: Equal + Copy + Owned>(outer: [A], layers: [[A]]) -> [[A]] {
  claim result.size == layers.size
  claim every i in 0..layers.size { result[i] == outer + layers[i] }

  last = layers.last() else return []
  nested(outer, layers[..layers.size - 1]) + [outer + last]
}

pub spec fn Range.covers(self, position: Int) -> Bool { @start <= position < @end }

// Whether a range that opens later is either after this one or within it.
pub spec fn Range.nests_with(self, later: Range) -> Bool {
  @start <= later.start and (@end <= later.start or later.end <= @end)
}

// The annotations of the spans that cover a position, in the list's order.
pub spec fn annotations_over<A: Equal + Copy + Owned>(spans: [Span<A>], position: Int) -> [A] {
  last = spans.last() else return []
  before = annotations_over(spans[..spans.size - 1], position)
  if last.range.covers(position) { before + [last.annotation] } else { before }
}

// Whether the spans nest, and are in the order that they open.
pub spec fn spans_nest<A: Equal + Copy + Owned>(spans: [Span<A>]) -> Bool {
  every j in 0..spans.size {
    every i in 0..j { spans[i].range.nests_with(spans[j].range) }
  }
}

// Whether each span's depth is the number that are open when it opens.
pub spec fn have_their_depths<A: Equal + Copy + Owned>(spans: [Span<A>]) -> Bool {
  every i, span in spans {
    span.depth == annotations_over(spans[..i], span.range.start).size
  }
}

// Whether the span covers some text, and doesn't just carry on an annotation of the byte before it.
pub spec fn Annotated.opens(self, span: Span<A>) -> Bool {
  start = span.range.start
  0 <= start < span.range.end <= @plain.size
    and (start == 0 or span.depth >= common_depth(@layers()[start - 1], @layers()[start]))
}

pub spec fn Range.contains(self, other: Range) -> Bool {
  @start <= other.start and other.end <= @end
}

// Whether the ranges overlap, and neither contains the other.
pub spec fn Range.crosses(self, other: Range) -> Bool {
  max(@start, other.start) < min(@end, other.end)
    and not @contains(other)
    and not other.contains(self)
}

pub spec fn none_cross<A: Equal + Copy + Owned>(entries: [Entry<A>]) -> Bool {
  every first in entries {
    every second in entries { not first.range.crosses(second.range) }
  }
}

// Whether `order` has each entry's index once: by start, then widest first, then as in the list.
pub spec fn is_opening_order<A: Equal + Copy + Owned>(entries: [Entry<A>], order: [Int]) -> Bool {
  order.size == entries.size
    and (every index in order { 0 <= index < entries.size })
    and (every index in 0..entries.size { order.has(index) })
    and every j in 0..order.size {
      every i in 0..j {
        earlier = entries[order[i]].range
        later = entries[order[j]].range
        earlier.start < later.start
          or (earlier.start == later.start and earlier.end > later.end)
          or (earlier == later and order[i] < order[j])
      }
    }
}

pub spec fn in_order<A: Equal + Copy + Owned>(entries: [Entry<A>], order: [Int]) -> [Entry<A>] {
  require every index in order { 0 <= index < entries.size }

  order.map(index => entries[index])
}

pub spec fn entries_of<A: Equal + Copy + Owned>(spans: [Span<A>]) -> [Entry<A>] {
  spans.map(span => Entry { annotation: span.annotation, range: span.range })
}

// The entries that cover a position, in the list's order.
pub spec fn covering<A: Equal + Copy + Owned>(entries: [Entry<A>], position: Int) -> [Entry<A>] {
  claim every entry in result { entry.range.covers(position) and entries.has(entry) }

  last = entries.last() else return []
  before = covering(entries[..entries.size - 1], position)
  if last.range.covers(position) { before + [last] } else { before }
}

// Whether a new annotation belongs inside an old one, on a character that they both cover.
pub spec fn is_inside(added: Range, existing: Range, innermost: Bool) -> Bool {
  innermost or not added.contains(existing)
}

// One character's old and new annotations, merged without changing the order of either.
pub spec fn interleaved<A: Equal + Copy + Owned>(
  olds: [Entry<A>],
  news: [Entry<A>],
  innermost: Bool,
) -> [A] {
  decreases olds.size + news.size
  claim result.size == olds.size + news.size

  if news.last() is some(added)
      and (olds.size == 0 or is_inside(added.range, olds[olds.size - 1].range, innermost)) {
    return interleaved(olds, news[..news.size - 1], innermost) + [added.annotation]
  }

  existing = olds.last() else return []
  interleaved(olds[..olds.size - 1], news, innermost) + [existing.annotation]
}

// Whether `whole` has all of `part` in the same order, perhaps with others among them.
pub spec fn is_subsequence<A: Equal>(part: [A], whole: [A]) -> Bool {
  decreases whole.size

  wanted = part.last() else return true
  last = whole.last() else return false
  is_subsequence(part, whole[..whole.size - 1])
    or (wanted == last and is_subsequence(part[..part.size - 1], whole[..whole.size - 1]))
}

// Whether the ranges share a byte, or one is empty and lies strictly inside the other.
pub spec fn Range.clashes_with(self, other: Range) -> Bool {
  max(@start, other.start) < min(@end, other.end)
    or (@start == @end and other.start < @start < other.end)
    or (other.start == other.end and @start < other.start < @end)
}

pub spec fn none_clash<A: Equal + Copy + Owned>(replacements: [Replacement<A>]) -> Bool {
  every j in 0..replacements.size {
    every i in 0..j {
      not replacements[i].range.clashes_with(replacements[j].range)
    }
  }
}

// Whether `order` has each replacement's index once: by start, then by end, then as in the list.
pub spec fn is_replacing_order<A: Equal + Copy + Owned>(
  replacements: [Replacement<A>],
  order: [Int],
) -> Bool {
  order.size == replacements.size
    and (every index in order { 0 <= index < replacements.size })
    and (every index in 0..replacements.size { order.has(index) })
    and every j in 0..order.size {
      every i in 0..j {
        earlier = replacements[order[i]].range
        later = replacements[order[j]].range
        earlier.start < later.start
          or (earlier.start == later.start and earlier.end < later.end)
          or (earlier == later and order[i] < order[j])
      }
    }
}

// What a string becomes up to `end`, after these replacements, which are in order.
pub spec fn edited_plain<A: Equal + Copy + Owned>(
  plain: [u8],
  sorted: [Replacement<A>],
  end: Int,
) -> [u8] {
  require are_in_a_row(sorted, end), end <= plain.size

  last = sorted.last() else return plain[..end]
  edited_plain(plain, sorted[..sorted.size - 1], last.range.start)
    + last.by.plain.bytes
    + plain[last.range.end..end]
}

// The same for its layers. What a replacement takes on goes by the original layers alone.
pub spec fn edited_layers<A: Equal + Copy + Owned>(
  layers: [[A]],
  sorted: [Replacement<A>],
  end: Int,
  as_is: Bool,
) -> [[A]] {
  require are_in_a_row(sorted, end), end <= layers.size

  last = sorted.last() else return layers[..end]
  edited_layers(layers, sorted[..sorted.size - 1], last.range.start, as_is)
    + nested(taken_on(layers, last.range.start, last.range.end, as_is), last.by.layers())
    + layers[last.range.end..end]
}

// Where a byte that's kept goes: it moves by what the replacements before it add or take away.
pub spec fn shifted<A: Equal + Copy + Owned>(replacements: [Replacement<A>], position: Int) -> Int {
  position + replacements.sum(one => {
    if one.range.end <= position {
      one.by.plain.size - (one.range.end - one.range.start)
    } else {
      0
    }
  })
}

// Whether the ranges are within 0..end, and each ends by the time that the later ones start.
pub spec fn are_in_a_row<A: Equal + Copy + Owned>(sorted: [Replacement<A>], end: Int) -> Bool {
  0 <= end
    and (every one in sorted { 0 <= one.range.start <= one.range.end <= end })
    and every j in 0..sorted.size {
      every i in 0..j { sorted[i].range.end <= sorted[j].range.start }
    }
}

// The annotations that aren't picked, in the order that they had.
pub spec fn unpicked<A: Equal + Copy + Owned>(
  annotations: [A],
  is_picked: pure fn(A) -> Bool,
) -> [A] {
  annotations.filter(annotation => not is_picked(annotation))
}

// The layers, each without its picked annotations.
pub spec fn unpicked_layers<A: Equal + Copy + Owned>(
  layers: [[A]],
  is_picked: pure fn(A) -> Bool,
) -> [[A]] {
  claim result.size == layers.size
  claim every i in 0..layers.size { result[i] == unpicked(layers[i], is_picked) }

  last = layers.last() else return []
  unpicked_layers(layers[..layers.size - 1], is_picked) + [unpicked(last, is_picked)]
}

// What `unicode.upper` or `unicode.lower` gives, in the terms of that package's own claims.
spec fn in_case(letter_case: LetterCase, plain: [u8]) -> [u8] {
  match letter_case {
    :upper => unicode.utf8_of_chars(forms.apply_mapping(:upper, utf8_chars(plain)))
    :lower => unicode.lowered(plain)
  }
}

// Where a position goes when a string changes case: to the end of what the text before it becomes.
spec fn moved(letter_case: LetterCase, plain: [u8], position: Int) -> Int {
  in_case(letter_case, plain.slice(0, position) else []).size
}

// Whether all that each character of `source` becomes has that character's annotations here.
spec fn Annotated.has_layers_of(self, source: Annotated<A>, letter_case: LetterCase) -> Bool {
  every start in 0..source.plain.size {
    every at in 0..@plain.size {
      if becomes(letter_case, source.plain, start, at) { @layers()[at] == source.layers()[start] }
    }
  }
}

// Whether `after` has the same annotations as `before`, in the same order and at the same depths,
// each on just what its own characters of `plain` become.
spec fn are_moved_spans<A: Equal + Copy + Owned>(
  after: [Span<A>],
  before: [Span<A>],
  letter_case: LetterCase,
  plain: [u8],
) -> Bool {
  after.size == before.size and every i, span in before {
    after[i].annotation == span.annotation
      and after[i].depth == span.depth
      and after[i].range.start == moved(letter_case, plain, span.range.start)
      and after[i].range.end == moved(letter_case, plain, span.range.end)
  }
}

// Whether a character starts at `start`, and the byte at `at` is part of what it becomes.
spec fn becomes(letter_case: LetterCase, plain: [u8], start: Int, at: Int) -> Bool {
  lead = plain.get(start) else return false
  plain.is_boundary(start)
    and moved(letter_case, plain, start) <= at < moved(letter_case, plain, start + utf8_width(lead))
}

// The strings of the parts, with `separator` between each one and the next.
pub spec fn joined_plain<A: Equal + Copy + Owned>(parts: [Annotated<A>], separator: [u8]) -> [u8] {
  last = parts.last() else return []
  if parts.size == 1 { return last.plain.bytes }
  joined_plain(parts[..parts.size - 1], separator) + separator + last.plain.bytes
}

// The same for their layers.
pub spec fn joined_layers<A: Equal + Copy + Owned>(
  parts: [Annotated<A>],
  separator: [[A]],
) -> [[A]] {
  last = parts.last() else return []
  if parts.size == 1 { return last.layers() }
  joined_layers(parts[..parts.size - 1], separator) + separator + last.layers()
}

// Whether each close is of the innermost open annotation, and nothing is left open.
pub spec fn is_balanced<A: Equal + Copy + Owned>(events: [Event<A>]) -> Bool {
  closes_match(events) and left_open(events).size == 0
}

spec fn closes_match<A: Equal + Copy + Owned>(events: [Event<A>]) -> Bool {
  every i, event in events {
    if event is :close(annotation) { left_open(events[..i]).last() == annotation }
  }
}

// Whether no text is empty or follows another, no annotation is empty, and none is closed only for
// an equal one to open in its place.
pub spec fn has_no_needless_events<A: Equal + Copy + Owned>(events: [Event<A>]) -> Bool {
  (every event in events {
    if event is :text(plain) { plain.size > 0 }
  }) and every i in 1..events.size { not is_needless_pair(events[i - 1], events[i]) }
}

spec fn is_needless_pair<A: Equal + Copy + Owned>(first: Event<A>, second: Event<A>) -> Bool {
  match first {
    :open(_) => second is :close(_)
    :text(_) => second is :text(_)
    :close(closed) => second is :open(opened) and opened == closed
  }
}

// The annotations that are open after these events, outermost first.
spec fn left_open<A: Equal + Copy + Owned>(events: [Event<A>]) -> [A] {
  last = events.last() else return []
  open = left_open(events[..events.size - 1])
  match last {
    :open(annotation) => open + [annotation]
    :text(_) => open
    :close(_) => open[..max(open.size - 1, 0)]
  }
}

// The strings of the text events, joined.
pub spec fn plain_of_events<A: Equal + Copy + Owned>(events: [Event<A>]) -> [u8] {
  last = events.last() else return []
  before = plain_of_events(events[..events.size - 1])
  if last is :text(plain) { before + plain.bytes } else { before }
}

// The annotations that are open at each byte of the text events.
pub spec fn layers_of_events<A: Equal + Copy + Owned>(events: [Event<A>]) -> [[A]] {
  last = events.last() else return []
  before = layers_of_events(events[..events.size - 1])
  if last is :text(plain) { before + uniform(left_open(events), plain.size) } else { before }
}

// Whether `slice` accepts start..end.
pub spec fn Annotated.is_range(self, start: Int, end: Int) -> Bool {
  start <= end and @plain.is_boundary(start) and @plain.is_boundary(end)
}

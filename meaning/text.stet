// What a text means, and the definitions that the claims of several kinds of call share.
//
// The other files in this folder each have the definitions for one kind of call, and a user's own
// claims can name those that are `pub`. internals.stet has the ones about how the code works. None
// of this is compiled.

part of annotated

// --- Layers ---

// The annotations of each byte of the text, outermost first.
pub spec fn Annotated.layers(self) -> [[A]] {
  claim result.size == @plain.size

  first_layers(@runs, @plain.size)
}

// The layers of `count` bytes that all have the same annotations.
pub spec fn uniform<A: Equal + Copy + Owned>(annotations: [A], count: Int) -> [[A]] {
  claim result.size == max(count, 0)
  claim every layer in result { layer == annotations }

  if count <= 0 { [] } else { uniform(annotations, count - 1) + [annotations] }
}

// The layers, each with `outer` around it.
pub spec fn nested<A: Equal + Copy + Owned>(outer: [A], layers: [[A]]) -> [[A]] {
  claim result.size == layers.size
  claim every i in 0..layers.size { result[i] == outer + layers[i] }

  last = layers.last() else return []
  nested(outer, layers[..layers.size - 1]) + [outer + last]
}

// The annotations that stay open across all of these layers.
pub spec fn shared<A: Equal + Copy + Owned>(layers: [[A]]) -> [A] {
  require layers.size > 0

  // So a replacement never gets an annotation that some of the replaced text lacked.
  claim every layer in layers { result.is_prefix_of(layer) }

  layers[0][..shared_depth(layers)]
}

spec fn shared_depth<A: Equal + Copy + Owned>(layers: [[A]]) -> Int {
  require layers.size > 0
  claim 0 <= result <= layers[0].size
  claim every layer in layers { layers[0][..result].is_prefix_of(layer) }

  last = layers.size - 1
  if last == 0 { return layers[0].size }
  min(shared_depth(layers[..last]), common_depth(layers[last - 1], layers[last]))
}

spec fn common_depth<A: Equal>(first: [A], second: [A]) -> Int {
  claim 0 <= result <= min(first.size, second.size)
  claim every i in 0..result { first[i] == second[i] }
  claim result == min(first.size, second.size) or first[result] != second[result]

  if first.size == 0 or second.size == 0 or first[0] != second[0] { return 0 }
  1 + common_depth(first[1..], second[1..])
}

// --- Ranges ---

// Whether `slice` accepts start..end.
pub spec fn Annotated.is_range(self, start: Int, end: Int) -> Bool {
  start <= end and @plain.is_boundary(start) and @plain.is_boundary(end)
}

// Whether `slice` refuses the range at `index`, and none before it.
pub spec fn Annotated.is_first_bad(self, ranges: [Range], index: Int) -> Bool {
  0 <= index < ranges.size
    and not @is_range(ranges[index].start, ranges[index].end)
    and every i in 0..index { @is_range(ranges[i].start, ranges[i].end) }
}

pub spec fn Range.covers(self, position: Int) -> Bool { @start <= position < @end }

pub spec fn Range.contains(self, other: Range) -> Bool {
  @start <= other.start and other.end <= @end
}

// --- Excerpts ---

// Whether this text is start..end of `source`, with the same annotations on each byte.
pub spec fn Annotated.is_range_of(self, source: Annotated<A>, start: Int, end: Int) -> Bool {
  0 <= start <= end <= source.plain.size
    and @plain == source.plain.bytes[start..end]
    and @layers() == source.layers()[start..end]
}

// The same, for a range of this text's own size.
pub spec fn Annotated.is_excerpt_of(self, source: Annotated<A>, start: Int) -> Bool {
  @is_range_of(source, start, start + @plain.size)
}

// --- Joining ---

// The strings of the parts, with `separator` between each one and the next.
pub spec fn joined_plain<A: Equal + Copy + Owned>(parts: [Annotated<A>], separator: [u8]) -> [u8] {
  last = parts.last() else return []
  if parts.size == 1 { return last.plain.bytes }
  joined_plain(parts[..parts.size - 1], separator) + separator + last.plain.bytes
}

// The same for their layers.
pub spec fn joined_layers<A: Equal + Copy + Owned>(
  parts: [Annotated<A>],
  separator: [[A]],
) -> [[A]] {
  last = parts.last() else return []
  if parts.size == 1 { return last.layers() }
  joined_layers(parts[..parts.size - 1], separator) + separator + last.layers()
}

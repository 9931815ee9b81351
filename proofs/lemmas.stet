// Lemmas that the package's proofs cite. A reader of its claims can skip them.

part of annotated

proof fn piece_is_at_its_offset(plain: [u8], separator: [u8], index: Int) {
  spec pieces = plain.text_parts(separator)
  spec start = offset_of_piece(pieces, separator.size, index)

  require 0 <= index < pieces.size
  decreases index

  claim 0 <= start and start + pieces[index].size <= plain.size
  claim plain[start..start + pieces[index].size] == pieces[index]
  claim if index + 1 < pieces.size {
    separator.size > 0 and appears_at(plain, separator, start + pieces[index].size)
  } else {
    start + pieces[index].size == plain.size
  }

  if index > 0 {
    piece_is_at_its_offset(plain[pieces[0].size + separator.size..], separator, index - 1)
  }
}

proof fn piece_is_a_range(plain: Str, separator: Str, index: Int) {
  spec pieces = plain.text_parts(separator)
  spec start = offset_of_piece(pieces, separator.size, index)
  spec end = start + pieces[index].size

  require 0 <= index < pieces.size

  claim plain.is_boundary(start) and plain.is_boundary(end)
  claim plain.bytes[start..end] == pieces[index]

  piece_is_at_its_offset(plain, separator, index)
  utf8_match(plain, separator, end)
  if index > 0 { piece_is_at_its_offset(plain, separator, index - 1) }
}

proof fn lines_from_offset(plain: Str, index: Int) {
  spec start = offset_of_line(plain, index)

  require 0 <= index < plain.lines().size
  decreases index

  claim start < plain.size and plain.bytes[start..].line_list() == plain.lines()[index..]

  if index > 0 { lines_from_offset(plain, index - 1) }
}

proof fn line_is_at_its_offset(plain: Str, index: Int) {
  spec start = offset_of_line(plain, index)
  spec end = start + plain.lines()[index].size

  require 0 <= index < plain.lines().size

  claim end <= plain.size and plain.bytes[start..end] == plain.lines()[index]
  claim offset_of_line(plain, index + 1) == end + if plain.get(end) == '\r' { 2 } else { 1 }

  lines_from_offset(plain, index)
}

proof fn shared_depth_of_uniform<A: Equal + Copy + Owned>(layer: [A], count: Int) {
  require count > 0

  claim shared_depth(uniform(layer, count)) == layer.size
}

// What encloses the part of start..end that's in the run where it starts.
proof fn enclosing_within_run<A: Equal + Copy + Owned>(
  text: Annotated<A>,
  index: Int,
  start: Int,
  end: Int,
) {
  spec run = text.runs[index]
  spec open = open_after(text.runs[..index + 1])
  spec run_end = if index + 1 < text.runs.size {
    text.runs[index + 1].start
  } else {
    text.plain.size
  }

  require 0 <= index < text.runs.size, run.start <= start < run_end, start <= end

  claim text.layers()[start] == open
  claim if start < end {
    shared_depth(text.layers()[start..min(end, run_end)]) == open.size
  }

  claim enclosing(text.layers(), start, start)
    == if start == run.start { open[..run.kept] } else { open }

  run_is_uniform(text, index, run.start, run_end)
  if start > 0 and start == run.start { run_is_uniform(text, index - 1, start - 1, start) }
  if start < end { shared_depth_of_uniform(open, min(end, run_end) - start) }
}

proof fn shared_depth_with_uniform<A: Equal + Copy + Owned>(layers: [[A]], layer: [A], count: Int) {
  require layers.size > 0, count > 0
  decreases count

  claim shared_depth(layers + uniform(layer, count))
    == min(shared_depth(layers), common_depth(layers[layers.size - 1], layer))

  if count > 1 { shared_depth_with_uniform(layers, layer, count - 1) }
}

proof fn shared_depth_with_run<A: Equal + Copy + Owned>(
  text: Annotated<A>,
  start: Int,
  index: Int,
  end: Int,
) {
  require 0 < index < text.runs.size, 0 <= start < text.runs[index].start < end <= text.plain.size
  require index + 1 == text.runs.size or end <= text.runs[index + 1].start

  claim shared_depth(text.layers()[start..end])
    == min(shared_depth(text.layers()[start..text.runs[index].start]), text.runs[index].kept)

  spec middle = text.runs[index].start
  spec layer = open_after(text.runs[..index + 1])
  run_is_uniform(text, index - 1, middle - 1, middle)
  run_is_uniform(text, index, middle, end)
  shared_depth_with_uniform(text.layers()[start..middle], layer, end - middle)
}

proof fn run_is_uniform<A: Equal + Copy + Owned>(
  text: Annotated<A>,
  index: Int,
  start: Int,
  end: Int,
) {
  require 0 <= index < text.runs.size, text.runs[index].start <= start <= end <= text.plain.size
  require index + 1 == text.runs.size or end <= text.runs[index + 1].start

  claim text.layers()[start..end] == uniform(open_after(text.runs[..index + 1]), end - start)

  prove every position in start..end {
    open_at(text.runs, position) == open_after(text.runs[..index + 1])
  }
}

// Texts with the same characters and annotations have the same first `count` runs.
proof fn runs_agree<A: Equal + Copy + Owned>(
  first: Annotated<A>,
  second: Annotated<A>,
  count: Int,
) {
  require first.plain == second.plain, first.layers() == second.layers()
  require 0 <= count <= first.runs.size
  decreases count

  claim count <= second.runs.size and first.runs[..count] == second.runs[..count]
  claim open_after(first.runs[..count]) == open_after(second.runs[..count])

  if count > 0 {
    runs_agree(first, second, count - 1)
    spec index = count - 1
    if index > 0 {
      run_ends_no_later(first, second, index)
      run_ends_no_later(second, first, index)
    }

    spec start = first.runs[index].start
    run_is_uniform(first, index, start, start + 1)
    run_is_uniform(second, index, start, start + 1)
  }
}

// Where `first` starts a run its annotations change, so `second` has started one by then too.
proof fn run_ends_no_later<A: Equal + Copy + Owned>(
  first: Annotated<A>,
  second: Annotated<A>,
  index: Int,
) {
  require first.plain == second.plain, first.layers() == second.layers()
  require 0 < index < first.runs.size, index <= second.runs.size
  require first.runs[index - 1].start == second.runs[index - 1].start

  claim index < second.runs.size and second.runs[index].start <= first.runs[index].start

  spec start = first.runs[index].start
  run_is_uniform(first, index - 1, start - 1, start)
  run_is_uniform(first, index, start, start + 1)
  if index == second.runs.size or second.runs[index].start > start {
    run_is_uniform(second, index - 1, start - 1, start + 1)
  }
}

// The definitions that the package's claims are written in. None of this is compiled.

part of annotated

// The annotations of each byte of the text, outermost first.
pub spec fn Annotated.layers(self) -> [[A]] {
  claim result.size == @plain.size

  first_layers(@runs, @plain.size)
}

// The layers of `count` bytes that all have the same annotations.
pub spec fn uniform<A: Exact>(annotations: [A], count: Int) -> [[A]] {
  claim result.size == max(count, 0)
  claim every layer in result { layer == annotations }

  if count <= 0 { [] } else { uniform(annotations, count - 1) + [annotations] }
}

// The layers, each with `outer` around it.
pub spec fn nested<A: Exact>(outer: [A], layers: [[A]]) -> [[A]] {
  claim result.size == layers.size
  claim every i in 0..layers.size { result[i] == outer + layers[i] }

  last = layers.last() else return []
  nested(outer, layers[..layers.size - 1]) + [outer + last]
}

// The strings of the parts, with `separator` between each one and the next.
pub spec fn joined_plain<A: Equal + Copy + Owned>(parts: [Annotated<A>], separator: [u8]) -> [u8] {
  last = parts.last() else return []
  if parts.size == 1 { return last.plain.bytes }
  joined_plain(parts[..parts.size - 1], separator) + separator + last.plain.bytes
}

// The same for their layers.
pub spec fn joined_layers<A: Equal + Copy + Owned>(
  parts: [Annotated<A>],
  separator: [[A]],
) -> [[A]] {
  last = parts.last() else return []
  if parts.size == 1 { return last.layers() }
  joined_layers(parts[..parts.size - 1], separator) + separator + last.layers()
}

spec fn first_layers<A: Equal + Copy + Owned>(runs: [Run<A>], count: Int) -> [[A]] {
  claim result.size == max(count, 0)
  claim every position in 0..count { result[position] == open_at(runs, position) }

  if count <= 0 { [] } else { first_layers(runs, count - 1) + [open_at(runs, count - 1)] }
}

// The annotations of the last of these runs.
spec fn open_after<A: Equal + Copy + Owned>(runs: [Run<A>]) -> [A] {
  last = runs.last() else return []
  before = open_after(runs[..runs.size - 1])
  before[..min(last.kept, before.size)] + last.opened
}

// The annotations of the last run that starts at or before `position`.
spec fn open_at<A: Equal + Copy + Owned>(runs: [Run<A>], position: Int) -> [A] {
  last = runs.last() else return []
  if last.start <= position { open_after(runs) } else { open_at(runs[..runs.size - 1], position) }
}

// Whether the runs cover a text of this size in order, and keep only annotations that are open.
spec fn is_cover<A: Equal + Copy + Owned>(runs: [Run<A>], size: Int) -> Bool {
  (if runs.size == 0 { size == 0 } else { runs[0].start == 0 })
    and (every run in runs { run.start < size })
    and (every j in 0..runs.size {
      every i in 0..j { runs[i].start < runs[j].start }
    })
    and every i, run in runs { run.kept <= open_after(runs[..i]).size }
}

proof fn inside_run<A: Equal + Copy + Owned>(runs: [Run<A>], count: Int, position: Int) {
  require 0 < count <= runs.size, runs[count - 1].start <= position
  require every i in count..runs.size { position < runs[i].start }

  claim open_at(runs, position) == open_after(runs[..count])
}

proof fn run_is_uniform<A: Equal + Copy + Owned>(
  text: Annotated<A>,
  index: Int,
  start: Int,
  end: Int,
) {
  require 0 <= index < text.runs.size, text.runs[index].start <= start <= end <= text.plain.size
  require index + 1 == text.runs.size or end <= text.runs[index + 1].start

  claim text.layers()[start..end] == uniform(open_after(text.runs[..index + 1]), end - start)

  prove every position in start..end {
    open_at(text.runs, position) == open_after(text.runs[..index + 1])
  } by {
    inside_run(text.runs, index + 1, position)
  }
}

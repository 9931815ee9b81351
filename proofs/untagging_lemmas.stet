// The lemma that the proof in untagging.stet cites.

part of annotated

proof fn unpicked_keeps_prefix<A: Equal + Copy + Owned>(
  annotations: [A],
  count: Int,
  is_picked: pure fn(A) -> Bool,
) {
  require 0 <= count <= annotations.size, every i in 0..count { not is_picked(annotations[i]) }

  claim annotations[..count].is_prefix_of(unpicked(annotations, is_picked))
}

// The definitions behind the claims about taking annotations off.

part of annotated

// The annotations that aren't picked, in the order that they had.
pub spec fn unpicked<A: Equal + Copy + Owned>(
  annotations: [A],
  is_picked: pure fn(A) -> Bool,
) -> [A] {
  annotations.filter(annotation => not is_picked(annotation))
}

// The layers, each without its picked annotations.
pub spec fn unpicked_layers<A: Equal + Copy + Owned>(
  layers: [[A]],
  is_picked: pure fn(A) -> Bool,
) -> [[A]] {
  claim result.size == layers.size
  claim every i in 0..layers.size { result[i] == unpicked(layers[i], is_picked) }

  last = layers.last() else return []
  unpicked_layers(layers[..layers.size - 1], is_picked) + [unpicked(last, is_picked)]
}

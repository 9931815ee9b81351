// Laws about several calls. Users can't import this file, which is only here for its proofs.
import ./annotated { Annotated, concat }

// Cutting a text in two and rejoining it leaves every character with the same annotations in the
// same order.
pub fn cut_and_rejoin(text: Annotated<Text>, position: Int) -> Annotated<Text>? {
  claim (result is not none) == text.plain.is_boundary(position)
  claim if result is some(rejoined) {
    rejoined.plain == text.plain and rejoined.layers() == text.layers()
  }

  (before, after) = try text.split_at(position)
  concat([before, after])
}

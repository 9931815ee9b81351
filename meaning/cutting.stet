// The definitions behind the claims about splitting.

part of annotated

// Where a line starts: after the byte order mark, if there is one, or after the previous line feed.
pub spec fn offset_of_line(plain: [u8], index: Int) -> Int {
  claim result >= 0

  if index <= 0 {
    return if plain.starts_with("\u{feff}") { 3 } else { 0 }
  }

  previous = offset_of_line(plain, index - 1)
  if previous > plain.size { previous } else { previous + plain[previous..].find_or_end('\n') + 1 }
}

// Where a piece of a string that was split started in that string.
pub spec fn offset_of_piece(pieces: [[u8]], separator_size: Int, index: Int) -> Int {
  require 0 <= index <= pieces.size

  pieces[..index].sum(piece => piece.size + separator_size)
}

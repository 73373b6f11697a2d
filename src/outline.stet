// A shape's outline has its literal text, but not its blanks' words or lengths. So it fits all the
// links that the shape does, and its matcher is small.
import ./shapes { Piece, Run, Shape, fits, fits_piece }

pub fn outline_of(shape: [Piece]) -> Shape {
  claim every link: [u8] { not fits(shape, link) or fits(result, link) }

  loose = shape.map(piece => loosened(piece))
  prove every link: [u8] { not fits(shape, link) or fits(loose, link) } by {
    looser_pieces_fit(shape, loose, link)
  }

  loose
}

fn loosened(piece: Piece) -> Piece {
  claim is_looser(result, piece)

  match piece {
    :run(run) => :run(Run { chars: run.chars, min: min(run.min, 1) })
    :one_of(words) => :run(Run { chars: chars_of(words), min: 0 })
    else => piece
  }
}

fn chars_of(words: [Text]) -> AsciiSet {
  claim every word in words {
    every byte in word.bytes { result.has(byte) }
  }

  var is_used = [false; 128]
  for done, word in words {
    invariant every earlier in words[..done] { are_marked(is_used, earlier.bytes) }

    for byte in word.bytes { is_used[byte] = true }
  }

  ascii_set_where(c => is_used[c])
}

spec fn are_marked(marks: [Bool], bytes: [u8]) -> Bool {
  every byte in bytes { byte < marks.size and marks[byte] }
}

spec fn is_looser(loose: Piece, piece: Piece) -> Bool {
  every part: [u8] { not fits_piece(piece, part) or fits_piece(loose, part) }
}

proof fn looser_pieces_fit(shape: [Piece], loose: [Piece], link: [u8]) {
  require loose.size == shape.size, every i, piece in shape { is_looser(loose[i], piece) }
  claim not fits(shape, link) or fits(loose, link)

  if shape.is_empty() { return }
  prove every cut in 0..=link.size {
    not fits(shape[1..], link[cut..]) or fits(loose[1..], link[cut..])
  } by {
    looser_pieces_fit(shape[1..], loose[1..], link[cut..])
  }
}

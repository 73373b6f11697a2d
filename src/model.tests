// Slow and obvious answers for other tests to compare with. Nothing here uses a matcher.
import ./shapes { Piece }

// Tries every way to cut the link into one part for each piece.
pub fn fits(shape: [Piece], link: [u8]) -> Bool {
  first = shape.first() else return link.is_empty()
  for cut in 0..=link.size {
    if fits_piece(first, link[..cut]) and fits(shape[1..], link[cut..]) { return true }
  }

  false
}

fn fits_piece(piece: Piece, part: [u8]) -> Bool {
  match piece {
    :literal(text) => part == text.bytes
    :one_of(words) => words.any(word => part == word.bytes)
    :run(run) => {
      run.min <= part.size <= (run.max else part.size)
        and part.all(byte => run.chars.has(byte))
        and not run.except.any(word => part == word.bytes)
    }
    :encoded_text => not part.is_empty() and is_encoded(part)
    :optional(inner) => part.is_empty() or fits(inner, part)
  }
}

fn is_encoded(part: [u8]) -> Bool {
  match part {
    [] => true
    ['%', high, low, ..] => {
      high.to_digit(16) is not none and low.to_digit(16) is not none and is_encoded(part[3..])
    }
    [c, ..] => (c.is_letter() or c.is_digit() or "-._~".bytes.has(c)) and is_encoded(part[1..])
  }
}

// Returns the ASCII characters that pass, in order, for a test to spell out.
pub fn chars_where(passes: fn(Str) -> Bool) -> Text {
  var chars = ""
  for byte in 0..128 {
    text = "{Char(u8(byte))}"
    if passes(text) { chars.add(text) }
  }

  chars
}

pub const digits = "0123456789"
pub const upper = "ABCDEFGHIJKLMNOPQRSTUVWXYZ"
pub const lower = "abcdefghijklmnopqrstuvwxyz"

// Returns every text of up to `max_size` of these characters.
pub fn all_texts(chars: Str, max_size: Size) -> List<Text> {
  if max_size == 0 { return [""] }
  var texts: List<Text> = [""]
  for rest in all_texts(chars, max_size - 1) {
    for c in chars.chars { texts.push("{c}{rest}") }
  }

  texts
}

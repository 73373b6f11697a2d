// A shape describes a set of links, as a row of pieces. Templates and patterns are both shapes.

pub type Shape = List<Piece>

pub type Piece =
  | literal(Text)
  | one_of(Words)
  | run(Run)
  | encoded_text  // one or more unreserved characters or escapes such as %20
  | optional(List<Piece>)

// A type can have hundreds of words, so all of its blanks share them.
pub type Words = Frozen<List<Text>>

// From `min` to `max` characters of a set, unless they spell one of the words in `except`.
pub data Run {
  chars: AsciiSet,
  min: Size,
  max: Size? = none,
  except: Words = Frozen.of(List<Text>()),
}

// A stretch of an address, such as a blank or some literal text. Only a blank can have a type.
pub data Span { shape: Shape, type_name: Text? = none }

pub fn joined(spans: [Span]) -> Shape { spans.flat_map(span => span.shape) }

pub const hex_digits = ascii_set("0123456789abcdefABCDEF")

// The characters that percent-encoding leaves alone.
pub const unreserved =
  ascii_set_where(c => c is 'a'..='z' | 'A'..='Z' | '0'..='9' | '-' | '.' | '_' | '~')

// What a shape means, for claims: the link can be cut into one part for each piece.
pub spec fn fits(shape: [Piece], link: [u8]) -> Bool {
  if shape.is_empty() { return link.is_empty() }
  any cut in 0..=link.size {
    fits_piece(shape[0], link[..cut]) and fits(shape[1..], link[cut..])
  }
}

pub spec fn fits_piece(piece: Piece, part: [u8]) -> Bool {
  match piece {
    :literal(text) => part == text.bytes
    :one_of(words) => is_listed(words, part)
    :run(run) => fits_run(run, part)
    :encoded_text => not part.is_empty() and is_encoded(part)
    :optional(inner) => part.is_empty() or fits(inner, part)
  }
}

pub spec fn is_listed(words: [Text], part: [u8]) -> Bool {
  any word in words { word.bytes == part }
}

pub spec fn fits_run(run: Run, part: [u8]) -> Bool {
  allows_size(run, part.size)
    and (every byte in part { run.chars.has(byte) })
    and not is_listed(run.except, part)
}

pub spec fn allows_size(run: Run, size: Int) -> Bool {
  run.min <= size and not is_too_long(run, size)
}

pub spec fn is_too_long(run: Run, size: Int) -> Bool { run.max is some(most) and size > most }

pub spec fn is_encoded(part: [u8]) -> Bool {
  part.is_empty()
    or (unreserved.has(part[0]) and is_encoded(part[1..]))
    or (starts_with_escape(part) and is_encoded(part[3..]))
}

pub spec fn starts_with_escape(part: [u8]) -> Bool {
  part.size >= 3 and part[0] == '%' and hex_digits.has(part[1]) and hex_digits.has(part[2])
}

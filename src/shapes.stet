// A shape describes a set of links, as a row of pieces. Templates and patterns are both shapes.

pub type Shape = List<Piece>

pub type Piece =
  | literal(Text)
  | one_of(List<Text>)
  | run(Run)
  | encoded_text  // one or more unreserved characters or escapes such as %20
  | optional(List<Piece>)

// From `min` to `max` characters of a set, unless they spell one of the words in `except`.
pub data Run { chars: AsciiSet, min: Size, max: Size? = none, except: List<Text> = [] }

pub const hex_digits = ascii_set("0123456789abcdefABCDEF")

// The characters that percent-encoding leaves alone.
pub const unreserved =
  ascii_set_where(c => c is 'a'..='z' | 'A'..='Z' | '0'..='9' | '-' | '.' | '_' | '~')

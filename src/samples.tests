// Shapes for tests to generate.
import ./compile
import ./matcher { Matcher }
import ./shapes { Piece, Run, Shape, Words }

// Generated pieces use few characters, so that they often overlap.
pub table Word | text: Str {
  empty        | ""
  a            | "a"
  b            | "b"
  aa           | "aa"
  ab           | "ab"
  aba          | "aba"
  percent      | "%"
}

pub type Small = Int where 0 <= it <= 3

pub type Sample =
  | literal(Word)
  | one_of([Word; 2])
  | run(chars: Word, min: Small, extra: Small?, except: List<Word>)
  | encoded_text
  | optional(Word, Word)

pub fn words_of(words: [Str]) -> Words { Frozen.of(words.map(word => Text(word))) }

fn Sample.piece(self) -> Piece {
  match self {
    :literal(word) => :literal(word.text)
    :one_of(words) => :one_of(words_of(words.map(word => word.text)))
    :run(chars, min, extra, except) => :run(Run {
      chars: ascii_set_where(c => chars.text.bytes.has(c)),
      min,
      max: extra.map(more => min + more),
      except: words_of(except.map(word => word.text)),
    })
    :encoded_text => :encoded_text
    :optional(first, second) => :optional([:literal(first.text), :literal(second.text)])
  }
}

pub data SampleShape { pieces: [Sample?; 3] }

pub fn SampleShape.shape(self) -> Shape { @pieces.filter_map(sample => sample?.piece()) }

pub fn matcher_of(shapes: [Shape]) -> Matcher {
  var matcher = Matcher {}
  for goal, shape in shapes { compile.add_shape(edit matcher, shape, goal) }
  matcher
}

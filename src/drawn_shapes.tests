// Shapes for tests to generate.
import ./helpers { words_of }
import ./shapes { Piece, Run, Shape }

// Generated pieces use few characters, so that they often overlap.
pub table Word | text: Str {
  empty        | ""
  a            | "a"
  b            | "b"
  aa           | "aa"
  ab           | "ab"
  aba          | "aba"
  percent      | "%"
}

pub type Small = Int where 0 <= it <= 3

pub type DrawnPiece =
  | literal(Word)
  | one_of([Word; 2])
  | run(chars: Word, min: Small, extra: Small?, except: List<Word>)
  | encoded_text
  | optional(Word, Word)

fn DrawnPiece.piece(self) -> Piece {
  match self {
    :literal(word) => :literal(word.text)
    :one_of(words) => :one_of(words_of(words.map(word => word.text)))
    :run(chars, min, extra, except) => :run(Run {
      chars: ascii_set_where(c => chars.text.bytes.has(c)),
      min,
      max: extra.map(more => min + more),
      except: words_of(except.map(word => word.text)),
    })
    :encoded_text => :encoded_text
    :optional(first, second) => :optional([:literal(first.text), :literal(second.text)])
  }
}

pub data DrawnShape { pieces: [DrawnPiece?; 3] }

pub fn DrawnShape.shape(self) -> Shape { @pieces.filter_map(drawn => drawn?.piece()) }

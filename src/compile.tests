import ./model

fn goals_for(matcher: Matcher, link: Str) -> List<Goal> {
  var position = matcher.starts
  for byte in link.bytes { position = matcher.step(position, byte) }
  matcher.goals_at(position)
}

fn accepts(shape: [Piece], link: Str) -> Bool {
  var matcher = Matcher {}
  goal = add_shape(edit matcher, shape)
  goals_for(matcher, link).has(goal)
}

test "a run keeps to its lengths, and leaves out its exceptions" {
  handle: Piece = :run(Run { chars: ascii_set("ab"), min: 2, max: 3, except: ["ab", "bbb"] })
  expect accepts([handle], each("aa", "bb", "aba", "bba"))
  expect not accepts([handle], each("", "a", "ab", "bbb", "aaaa", "ac"))
}

test "encoded text has only whole escapes" {
  expect accepts([:encoded_text], each("a", "%2F", "caf%c3%a9-1"))
  expect not accepts([:encoded_text], each("", "%", "%2", "%2g", "a/b"))
}

// Generated pieces use few characters, so that they often overlap.
table Word | text: Str {
  empty    | ""
  a        | "a"
  b        | "b"
  aa       | "aa"
  ab       | "ab"
  aba      | "aba"
  percent  | "%"
}

type Small = Int where 0 <= it <= 3

type Sample =
  | literal(Word)
  | one_of([Word; 2])
  | run(chars: Word, min: Small, extra: Small?, except: List<Word>)
  | encoded_text
  | optional(Word, Word)

fn Sample.piece(self) -> Piece {
  match self {
    :literal(word) => :literal(word.text)
    :one_of(words) => :one_of(words.map(word => Text(word.text)))
    :run(chars, min, extra, except) => :run(Run {
      chars: ascii_set_where(c => chars.text.bytes.has(c)),
      min,
      max: extra.map(more => min + more),
      except: except.map(word => Text(word.text)),
    })
    :encoded_text => :encoded_text
    :optional(first, second) => :optional([:literal(first.text), :literal(second.text)])
  }
}

test "shapes that share a matcher each fit just the links that the model says" (
  samples: [[Sample?; 3]; 2],
) {
  shapes = samples.map(row => row.filter_map(sample => sample?.piece()))
  var matcher = Matcher {}
  goals = shapes.map(shape => add_shape(edit matcher, shape))
  for link in model.all_texts("ab%", 5) {
    reached = goals_for(matcher, link)
    for i, shape in shapes { expect reached.has(goals[i]) == model.fits(shape, link) }
  }
}

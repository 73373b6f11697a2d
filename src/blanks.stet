// The types of blanks: the built-in ones, and those that a release file declares.
import ./compile
import ./escape
import ./matcher { Matcher, step_extends_link }
import ./mistake { Mistake }
import ./shapes { Piece, Run, Shape, fits, hex_digits }

// A matcher has a node for each length, so this keeps a slip from using all the memory.
const max_length = 1000

const digits = ascii_set("0123456789")
const slug_chars = ascii_set_where(c => c is 'a'..='z' | '0'..='9' | '-')
const name_chars = ascii_set_where(c => c is 'a'..='z' | 'A'..='Z' | '0'..='9' | '_' | '-')

// None of these separates the parts of a link, so a blank always stays in its own part.
const blank_chars =
  ascii_set_where(c => c.is_letter() or c.is_digit() or "-._~!$'()+,;:@".bytes.has(c))

pub type Types { shapes: Map<Text, Shape> }

pub fn Types.built_in() -> Types {
  var shapes = Map<Text, Shape>()
  shapes["int"] = [:run(Run { chars: digits, min: 1 })]
  shapes["slug"] = [:run(Run { chars: slug_chars, min: 1 })]
  shapes["text"] = [:encoded_text]
  shapes["uuid"] = uuid_shape()
  Types { shapes }
}

fn uuid_shape() -> Shape {
  var shape = List<Piece>()
  for size in [8, 4, 4, 4, 12] {
    if not shape.is_empty() { shape.push(:literal("-")) }
    shape.push(:run(Run { chars: hex_digits, min: size, max: size }))
  }

  shape
}

pub fn Types.shape_of(self, name: Str) -> Shape {
  @shapes.get(name) else fail Mistake {
    message: "there's no type `{name}`; so far there are {@shapes.keys().join(", ")}",
  }
}

// `definition` is either `one of WORD...` or `[CHARS] [LENGTH] [except WORD...]`.
pub fn Types.declare(edit self, name: Str, definition: [Str]) {
  claim if succeeds {
    @shapes.get(name) is some(shape) and any value: [u8] { fits(shape, value) }
  }

  check_name(name)
  if @shapes.has(name) { fail Mistake { message: "there's already a type `{name}`" } }
  piece: Piece = match definition {
    ["one", "of", _, ..] => :one_of(Frozen.of(read_choices(definition[2..])))
    [chars, ..] if chars.starts_with("[") => :run(read_run(chars, definition[1..]))
    else => fail Mistake { message: "expected `one of WORD...`, or characters such as [a-z0-9_]" }
  }

  // A template with such a blank would have no links, and so would pass on any app.
  if not has_value([piece]) {
    fail Mistake { message: "`except` leaves the type `{name}` with no value" }
  }

  @shapes[name] = [piece]
}

fn has_value(shape: [Piece]) -> Bool {
  claim result == any value: [u8] { fits(shape, value) }

  matcher = compile.matcher_for(shape)
  escape.escaping_link(matcher, Matcher {}, [], _ => {}) is not none
}

// A value for example links to show in a type's blanks. `shape` is that type's.
pub type Sample { pub readonly shape: Shape, pub readonly value: Text, pub line: Int }
  claim fits(@shape, @value.bytes)

// Each is under its type's name.
pub type Samples = Map<Text, Sample>

pub fn Types.sample(self, name: Str, value: Str, line: Int) -> Sample {
  claim succeeds == (@shapes.get(name) is some(shape) and fits(shape, value.bytes))
  claim if succeeds { result.value == value }

  shape = @shape_of(name)
  if not holds(shape, value) {
    fail Mistake { message: "the type `{name}` can't hold `{value}`" }
  }

  Sample { shape, value, line }
}

fn holds(shape: [Piece], value: [u8]) -> Bool {
  claim result == fits(shape, value)

  matcher = compile.matcher_for(shape)
  var position = matcher.starts
  for done, byte in value {
    invariant matcher.is_position_of(position, value[..done])

    spec before = position
    position = matcher.step(position, byte)
    proof step_extends_link(matcher, value[..done], before, byte, position)
  }

  not matcher.goals_at(position).is_empty()
}

pub fn check_name(name: Str) {
  if name.is_empty() or not name.bytes.all(c => name_chars.has(c)) {
    fail Mistake { message: "expected a name of letters, digits, _ and -, but found `{name}`" }
  }
}

fn read_choices(words: [Str]) -> List<Text> {
  if words.has("except") {
    fail Mistake {
      message: "`one of` can't have `except`; list only the words that the type holds",
    }
  }

  words.map(word => read_word(word, blank_chars))
}

fn read_run(set: Str, details: [Str]) -> Run {
  chars = read_chars(set)
  lengths_end = details.find("except") else details.size
  (min, max) = match details[..lengths_end] {
    [] => read_lengths("1..")
    [lengths] => read_lengths(lengths)
    else => fail Mistake { message: "expected only a length and `except WORD...` after {set}" }
  }

  except = match details[lengths_end..] {
    [] => List<Text>()
    [_] => fail Mistake { message: "expected words after `except`" }
    else => details[lengths_end + 1..].map(word => read_word(word, chars))
  }

  Run { chars, min, max, except: Frozen.of(except) }
}

// Reads a set such as [a-z0-9_].
fn read_chars(set: Str) -> AsciiSet {
  inside = set.strip_prefix("[")?.strip_suffix("]") else ""
  if inside.is_empty() {
    fail Mistake { message: "expected characters such as [a-z0-9_], but found `{set}`" }
  }

  var chars = List<u8>(), rest = inside.bytes
  while not rest.is_empty() {
    (low, high, size) = if rest is [from, '-', to, ..] {
      (from, to, 3)
    } else {
      (rest[0], rest[0], 1)
    }

    if low > high { fail Mistake { message: "a range in {set} runs backwards" } }
    for c in low..=high { chars.push(c) }
    rest = rest[size..]
  }

  if not chars.all(c => blank_chars.has(c)) {
    fail Mistake { message: "{set} may only have ASCII letters, digits and -._~!$'()+,;:@" }
  }

  ascii_set_where(c => chars.has(c))
}

// Reads `8`, `3..15` or `3..`.
fn read_lengths(text: Str) -> (Size, Size?) {
  (low, high) = text.cut_text("..")
  min = read_length(low, text)
  if high == "" { return (min, none) }
  max = read_length(high else low, text)
  if min > max { fail Mistake { message: "the lengths {text} run backwards" } }
  (min, max)
}

fn read_length(number: Str, whole: Str) -> Size {
  if number.parse_digits(10) is some(length) and 1 <= length <= max_length { return Size(length) }
  fail Mistake {
    message: "expected lengths from 1 to {max_length}, such as 8, 3..15 or 3.., but found `{whole}`",
  }
}

fn read_word(word: Str, chars: AsciiSet) -> Text {
  // In `posts, likes`, the word that was meant would never be checked.
  if word.ends_with(",") {
    fail Mistake { message: "`{word}` ends in a comma; separate words with spaces alone" }
  }

  if not word.bytes.all(c => chars.has(c)) {
    fail Mistake { message: "`{word}` has a character that this type can't hold" }
  }

  word
}

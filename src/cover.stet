// Usually each pattern that matches one of a template's links matches them all, and so any link
// will do as the example. This sees that without going through a blank's words, as a search would.
import ./alphabet
import ./compile
import ./escape
import ./outline { outline_of }
import ./shapes { Piece, Run, fits, fits_piece, fits_run, is_listed }

type TooCostly {}

// If this is true, `wide` fits every link that `narrow` does. False says nothing, and is also
// the answer if it takes more than `max_work` to tell.
pub fn surely_covers(wide: [Piece], narrow: [Piece], max_work: Int) -> Bool {
  claim every link: [u8] {
    if result and fits(narrow, link) { fits(wide, link) }
  }

  if wide.size > 0 and narrow.size > 0 and wide[0] == narrow[0] {
    surely_covers(wide[1..], narrow[1..], max_work)
  } else {
    soon_finds_no_escape(wide, outline_of(narrow), max_work)
  }
}

fn soon_finds_no_escape(wide: [Piece], narrow: [Piece], max_work: Int) -> Bool {
  claim every link: [u8] {
    if result and fits(narrow, link) { fits(wide, link) }
  }

  (links, patterns) = (compile.matcher_for(narrow), compile.matcher_for(wide))
  rivals: List<List<Size>> = [[0]]

  // A link escapes just when it's one of `narrow`'s that `wide` doesn't fit.
  prove every link: [u8] {
    escape.escapes(links, patterns, rivals, link) == (fits(narrow, link) and not fits(wide, link))
  }

  var work = 0
  escaped = escape.escaping_link(links, patterns, rivals, more => {
    work += more
    if work > max_work { fail TooCostly {} }
  }) catch TooCostly(_) {
    return false
  }

  escaped is none
}

// Returns the link that a search would meet first, or none if it takes a search to find it.
pub fn plainest_link(shape: [Piece]) -> List<u8>? {
  claim if result is some(found) { fits(shape, found) }
  claim every link: [u8] {
    if result is some(found) and fits(shape, link) { found.size <= link.size }
  }

  if shape.is_empty() { return List<u8>() }
  first = try plainest_value(shape[0])
  rest = try plainest_link(shape[1..])
  prove (first + rest)[..first.size] == first and (first + rest)[first.size..] == rest
  first + rest
}

fn plainest_value(piece: Piece) -> List<u8>? {
  claim if result is some(found) { fits_piece(piece, found) }
  claim every part: [u8] {
    if result is some(found) and fits_piece(piece, part) { found.size <= part.size }
  }

  match piece {
    :literal(text) => copy text.bytes
    :one_of(words) => plainest_word(words)
    :run(run) => plainest_of_run(run)
    :encoded_text => copy "a".bytes
    :optional(_) => List<u8>()
  }
}

fn plainest_word(words: [Text]) -> List<u8>? {
  claim if result is some(found) {
    is_listed(words, found) and every word in words { found.size <= word.size }
  }

  shortest = try words.min_by(word => word.size)
  plainest =
    try words.filter(word => word.size == shortest.size).min_by(word => alphabet.rank(word))
  copy plainest.bytes
}

// It only tries the values that differ from the very plainest in their last character.
fn plainest_of_run(run: Run) -> List<u8>? {
  claim if result is some(found) { fits_run(run, found) and found.size == run.min }

  if run.max is some(most) and most < run.min { return none }
  bytes = alphabet.plainest_first(run.chars)
  for last in bytes {
    value = List.filled_by(run.min, at => if at + 1 < run.min { bytes[0] } else { last })
    if not run.except.any(word => word.bytes == value) { return value }
  }

  none
}

import ./drawn_shapes { DrawnShape }
import ./helpers { goals_for, matcher_of, words_of }
import ./model

fn accepts(shape: [Piece], link: Str) -> Bool { goals_for(matcher_for(shape), link) == [0] }

test "a run keeps to its lengths, and leaves out its exceptions" {
  handle: Piece =
    :run(Run { chars: ascii_set("ab"), min: 2, max: 3, except: words_of(["ab", "bbb"]) })
  expect accepts([handle], each("aa", "bb", "aba", "bba"))
  expect not accepts([handle], each("", "a", "ab", "bbb", "aaaa", "ac"))
}

test "a run that can begin in several places keeps to its lengths and exceptions" {
  chars = ascii_set("ab")
  max: Size? = each(3, 5, none)
  code: Piece = :run(Run { chars, min: each(0, 2, 3), max, except: words_of(["aab", "abab"]) })
  shape: List<Piece> = [:run(Run { chars, min: 0 }), :literal("b"), code]
  for link in model.all_texts("ab", 8) { expect accepts(shape, link) == model.fits(shape, link) }
}

test "shapes that begin alike share nodes, but not goals" {
  matcher = matcher_of(["/ab", "/a", "/abc", "/ab"].map(text => [:literal(text)]))
  expect ["/", "/a", "/ab", "/abc"].map(link => "{goals_for(matcher, link)}")
    == ["[]", "[1]", "[0, 3]", "[2]"]
  expect matcher.step(matcher.starts, '/').size == 1
}

test "encoded text has only whole escapes" {
  expect accepts([:encoded_text], each("a", "%2F", "caf%c3%a9-1"))
  expect not accepts([:encoded_text], each("", "%", "%2", "%2g", "a/b"))
  expect model.chars_where(c => accepts([:encoded_text], c))
    == "-.{model.digits}{model.upper}_{model.lower}~"
  expect model.chars_where(c => accepts([:encoded_text], "%{c}{c}")) == "{model.digits}ABCDEFabcdef"
}

test "shapes that share a matcher each fit just the links that the model says" (
  drawn_patterns: [DrawnShape; 2],
) {
  shapes = drawn_patterns.map(drawn => drawn.shape())
  matcher = matcher_of(shapes)
  for link in model.all_texts("ab%", 5) {
    reached = goals_for(matcher, link)
    for i, shape in shapes { expect reached.has(i) == model.fits(shape, link) }
  }
}

import ./helpers { words_of }
import ./model

fn declared(definition: Str) -> Shape {
  var types = Types.built_in()
  types.declare("mine", definition.words().list())
  types.shape_of("mine")
}

fn refusal(definition: Str) -> Text {
  _ = declared(definition) catch e { return e.message }
  "accepted"
}

fn is_a(name: Str, value: Str) -> Bool { model.fits(Types.built_in().shape_of(name), value) }

test "the built-in types" {
  expect is_a("int", each("0", "007", "12345678901234567890123"))
  expect not is_a("int", each("", "-1", "1a"))
  expect is_a("slug", each("a", "my-post-2", "7"))
  expect not is_a("slug", each("", "A", "a_b"))
  expect is_a("text", "Caf%C3%A9_1.~-")
  expect not is_a("text", each("", "a/b", "@a"))
  expect is_a("uuid", "123e4567-e89b-12d3-A456-426614174000")
  expect not is_a("uuid", "123e4567-e89b-12d3-a456-42661417400")
}

// The claims take these sets as given, so only a test can tell that they're the right ones.
test "each type holds just the characters that README.md and NOTES.md list" {
  hex = "{model.digits}ABCDEFabcdef"
  expect model.chars_where(c => is_a("int", c)) == model.digits
  expect model.chars_where(c => is_a("slug", c)) == "-{model.digits}{model.lower}"
  expect model.chars_where(c => is_a("text", c)) == "-.{model.digits}{model.upper}_{model.lower}~"
  expect model.chars_where(c => is_a("text", "%{c}{c}")) == hex
  expect model.chars_where(c => is_a("uuid", "xx-x-x-x-xxx".replace("x", c.repeat(4)))) == hex
  allowed = "!$'()+,-.{model.digits}:;@{model.upper}_{model.lower}~"
  expect model.chars_where(c => refusal("[{c}]") == "accepted") == allowed

  // A word can hold a comma, but can't end in one.
  expect model.chars_where(c => refusal("one of {c}") == "accepted") == allowed.replace(",", "")
  expect refusal("one of ,a") == "accepted"
}

test "a uuid's groups can't be longer or shorter" {
  var sizes = [8, 4, 4, 4, 12]
  sizes[each(0..5)] += each(-1, 1)
  expect not is_a("uuid", sizes.map(size => "a".repeat(size)).join("-"))
}

test "a type can list its values" {
  expect declared("one of posts likes") == [:one_of(words_of(["posts", "likes"]))]
}

test "a type can give its characters, lengths and exceptions" {
  chars = ascii_set("abc_-")
  expect declared("[a-c_-]") == [:run(Run { chars, min: 1 })]
  expect declared("[-_a-c] 8") == [:run(Run { chars, min: 8, max: 8 })]
  expect declared("[a-c_-] 3..") == [:run(Run { chars, min: 3 })]
  expect declared("[a-c_-] except a") == [:run(Run { chars, min: 1, except: words_of(["a"]) })]
  expect declared("[a-c_-] 1..1000 except ab c")
    == [:run(Run { chars, min: 1, max: 1000, except: words_of(["ab", "c"]) })]
}

test "a mistaken definition is refused" {
  expect refusal(each("", "one of", "a-z")).starts_with("expected `one of")
  expect refusal(each("[]", "[a-z")).starts_with("expected characters")
  expect refusal(each("[a/]", "[%]", "[é]", "[A-z]", "[^a]")).contains("may only have")
  expect refusal(each("[z-a]", "[a] 5..4")).contains("backwards")
  expect refusal(each("[a] 0", "[a] ..5", "[a] 1..1001", "[a] x")).starts_with("expected lengths")
  expect refusal("[a] 1 2").starts_with("expected only")
  expect refusal("[a] except") == "expected words after `except`"
  expect refusal(each("one of a/b", "[a-z] except Help")).contains("can't hold")
}

test "a word in a list can't end in a comma" {
  definition = each(
    "one of posts, likes",
    "one of likes posts,",
    "[a-z,] except posts, likes",
    "[a-z] 5 except posts, likes",
  )
  expect refusal(definition) == "`posts,` ends in a comma; separate words with spaces alone"
  expect refusal("one of posts , likes").starts_with("`,` ends in a comma")
}

test "`one of` can't have `except`" {
  expect refusal(each("one of posts likes except likes", "one of except", "one of a except"))
    == "`one of` can't have `except`; list only the words that the type holds"
}

test "`or` is an ordinary word, and a comma inside a word is part of it" {
  expect declared("one of en or posts,likes") == [:one_of(words_of(["en", "or", "posts,likes"]))]
  expect declared("[a-z,] except or a,b except") is [:run(run)]
    and run.except == words_of(["or", "a,b", "except"])
}

// What someone might write after a word of a list.
table Gap      | text: Str {
  space        | " "
  comma        | ", "
  spaced_comma | " , "
  commas       | ",, "
}

table Item | text: Str {
  posts    | "posts"
  likes    | "likes"
  oregon   | "or"
  both     | "posts,likes"
}

fn written(items: [(Item, Gap)]) -> Text {
  items.map(((item, gap)) => item.text + gap.text).join("")
}

test "a type holds just the words that its author meant, or else it's refused" (
  first: (Item, Gap),
  others: [(Item, Gap)?; 2],
  exceptions: [(Item, Gap)?; 2],
  is_listed: Bool,
) {
  listed = if is_listed { [first] + others.filter_map(item => item) } else { [] }
  left_out = exceptions.filter_map(item => item)
  definition = (if is_listed { "one of {written(listed)}" } else { "[a-z,] " })
    + if left_out.is_empty() { "" } else { "except {written(left_out)}" }

  shape = declared(definition) catch _ {
    // A list as README.md gives it is never refused.
    expect (listed + left_out).any(((_, gap)) => gap != :space) or (is_listed and left_out.size > 0)
    return
  }

  for value in Item.all.map(item => item.text) + ["posts,", ",", "except"] {
    is_meant = (not is_listed or listed.any(((item, _)) => item.text == value))
      and not left_out.any(((item, _)) => item.text == value)
    expect model.fits(shape, value) == is_meant
  }
}

test "a type has to hold some value" {
  expect refusal(each("[a] 1 except a", "[ab] 1..2 except a b aa ab ba bb", "[a] 2 except a aa"))
    == "`except` leaves the type `mine` with no value"
  expect refusal(each("[a] except a", "[a] 1..2 except a a", "[ab] 2 except a b aa ab ba"))
    == "accepted"
}

test "a type's name has to be new, and a blank's type has to be known" {
  var types = Types.built_in()
  expect types.declare("int", ["[0-9]"]) fails Mistake { message: "there's already a type `int`" }
  expect types.shape_of("number") fails Mistake {
    message: "there's no type `number`; so far there are int, slug, text, uuid",
  }
}

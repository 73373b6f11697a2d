import ./model

fn produces(template: Str, link: Str) -> Bool {
  model.fits(joined(read_template(template, Types.built_in())), link)
}

fn matches(pattern: Str, link: Str) -> Bool {
  read_pattern(pattern, Types.built_in()).all(shape => model.fits(shape, link))
}

fn template_refusal(text: Str) -> Text {
  _ = read_template(text, Types.built_in()) catch e { return e.message }
  "accepted"
}

fn pattern_refusal(text: Str) -> Text {
  _ = read_pattern(text, Types.built_in()) catch e { return e.message }
  "accepted"
}

test "a template's blanks can be anywhere" {
  template = `app://@{user:slug}/p-{id:int}.html?q={q:text}#c{comment:int}`
  expect produces(template, "app://@ann/p-12.html?q=a%20b#c3")
  expect not produces(template, "app://@ann/p-x.html?q=a#c3")
  expect not produces(template, "app://@/p-12.html?q=a#c3")
}

test "each of a template's blanks is one span, which names its type" {
  spans = read_template(`/p/{room:uuid}{n:int}#top`, Types.built_in())
  expect spans.map(span => (span.type_name else "", span.shape.size))
    == [("", 1), ("uuid", 9), ("int", 1), ("", 1)]
}

test "a pattern's blank or * stays in one segment, and ** doesn't" {
  expect matches(`/u/{name}`, each("/u/ann", "/u/@a.b"))
  expect not matches(`/u/{name}`, each("/u/", "/u/a/b", "/u/?a"))
  expect matches("/u/*.png", each("/u/.png", "/u/a.png.png"))
  expect not matches("/u/*.png", "/u/a/b.png")
  expect matches("/u/**", each("/u/", "/u/a", "/u/a/b/"))
  expect not matches("/u/**", "/u")
  expect not matches("/**/edit", "/a?next=/b/edit")
}

test "a wildcard stands for every character of a link, but for those that end its part" {
  rest = "@{model.upper}[]_{model.lower}~"
  segment = each("/*", `/{name}`)
  expect model.chars_where(c => matches(segment + "/", "/{c}/"))
    == "!$%&'()*+,-.{model.digits}:;={rest}"
  expect model.chars_where(c => matches("/**x", "/{c}x")) == "!$%&'()*+,-./{model.digits}:;={rest}"
  expect model.chars_where(c => matches("/?q=*x", "/?q={c}x"))
    == "!$%'()*+,-./{model.digits}:;=?{rest}"
  expect model.chars_where(c => matches("/?q=1", "/?a={c}&q=1"))
    == "!$%&'()*+,-./{model.digits}:;=?{rest}"
  expect model.chars_where(c => matches("/", "/#{c}")) == "!#$%&'()*+,-./{model.digits}:;=?{rest}"
}

test "a pattern has to match the whole path, as it's spelled" {
  expect not matches("/help", each("/help/", "/helper", "/Help", "/h%65lp", "x/help"))
}

test "a pattern ignores the fragment, and the parameters that it doesn't name" {
  expect matches(`/p/{id:int}`, each("/p/1?ref=push", "/p/1#top", "/p/1?#"))
  pattern = `/p?id={id:int}&tab=*`
  expect matches(pattern, each("/p?id=1&tab=", "/p?tab=a/b&x&id=1#top", "/p?id=x&id=1&tab=a"))
  expect not matches(
    pattern,
    each("/p?id=1", "/p?id=1x&tab=a", "/p?uid=1&tab=a", "/p?tab=a#&id=1", "/p?tab=a?id=1"),
  )
}

test "a mistaken template is refused" {
  expect template_refusal(`/p/{id}`) == `a template's blank needs a type, as in {id:int}`
  expect template_refusal(`/p/{id:int`) == "the blank `\{id:int` isn't closed"
  expect template_refusal(`/{id:int}/{id:int}`) == "two blanks are named `id`"
  expect template_refusal(each(`/{}`, `/{:int}`, `/{a/b:int}`)).starts_with("expected a name")
  expect template_refusal(`/{id:nat}`).starts_with("there's no type `nat`")
  expect template_refusal(each("/*", "/**")).starts_with("only a pattern")
  expect template_refusal(each("/café", "/a}", "/a|b")).starts_with("a link can't have")
  expect template_refusal(each("/100%", "/%2g", `/%{a:int}`)).starts_with("a % has to")
}

test "a mistaken pattern is refused" {
  expect pattern_refusal("/#/p").contains("#fragment")
  expect pattern_refusal(each("/p?", "/p?a", "/p?=1", "/p?a=1&", "/p?*=1")).contains("parameter")
  expect pattern_refusal("/p?a=**") == "only a pattern's path can have **"
}

test "an address is refused as a router's just when a path segment begins like one" {
  for text in model.all_texts("a/:[(.*?#", 5) {
    segments = text.cut('#').0.cut('?').0.split('/').list()[1..]
    is_routers = segments.any(segment => segment.bytes is [':' | '[' | '(', ..] | ['.', '*', ..])
    for refusal in [template_refusal(text), pattern_refusal(text)] {
      expect (text, refusal.contains("router's syntax")) == (text, is_routers)
    }
  }
}

// The rest compares patterns with README.md's rules. This model takes a link apart at its
// separators, as an app would, and uses no shapes.

table Token | text: Str {
  a         | "a"
  one       | "1"
  slash     | "/"
  blank     | `{NAME}`
  int       | `{NAME:int}`
  star      | "*"
  any_path  | "**"
}

// `separator` ends the path segment or the query value that the token is in.
fn Token.takes(self, part: Str, separator: Ascii) -> Bool {
  match self {
    :a | :one | :slash => part == @text
    :blank => part.size > 0 and not part.has(separator)
    :int => part.size > 0 and part.bytes.all(c => c.is_digit())
    :star => not part.has(separator)
    :any_path => true
  }
}

fn take_all(tokens: [Token], text: Str, separator: Ascii) -> Bool {
  first = tokens.first() else return text.is_empty()
  for cut in 0..=text.size {
    if first.takes(text[..cut], separator) and take_all(tokens[1..], text[cut..], separator) {
      return true
    }
  }

  false
}

fn spelled(tokens: [Token]) -> Text {
  var text = ""
  for index, token in tokens { text.add(token.text.replace("NAME", "n{index}")) }
  text
}

// Every row of up to `size` tokens, but for those in which two stars would run together.
fn rows(tokens: [Token], size: Size) -> List<List<Token>> {
  var all: List<List<Token>> = [[]]
  if size == 0 { return all }
  for rest in rows(tokens, size - 1) {
    for first in tokens {
      if first.text.ends_with("*") and spelled(rest).starts_with("*") { continue }
      all.push([first] + rest)
    }
  }

  all
}

data Parameter { name: Text, value: List<Token> }

fn agrees(path: [Token], parameters: [Parameter], links: [Text]) {
  query = parameters.map(parameter => "{parameter.name}={spelled(parameter.value)}").join("&")
  pattern = spelled(path) + if query.is_empty() { "" } else { "?{query}" }
  shapes = read_pattern(pattern, Types.built_in())
  for link in links {
    (link_path, link_query) = link.cut('#').0.cut('?')
    is_match = take_all(path, link_path, '/') and parameters.all(parameter => {
      (link_query else "").split('&').any(given => {
        (name, value) = given.cut('=')
        name == parameter.name and value is some(text) and take_all(parameter.value, text, '&')
      })
    })

    expect (pattern, link, shapes.all(shape => model.fits(shape, link)))
      == (pattern, link, is_match)
  }
}

test "every short path pattern matches just the links that the rules say" {
  links = model.all_texts("a1/?#", 3)
  for path in rows(Token.all, 3) { agrees(path, [], links) }
}

test "every short query value matches just the links that the rules say" {
  links = model.all_texts("a1/?#&=", 2)
    .flat_map(value => ["/?q={value}", "/?q={value}q=1", "/{value}q=1"])
  for value in rows(Token.all.filter(token => token != :any_path), 2) {
    agrees([:slash], [Parameter { name: "q", value }], links)
  }
}

test "parameters match in any order, and by any one of their values" {
  parts = ["", "&q=1", "&q=a", "&r=a", "&qq=1", "&q", "#"]
  links =
    parts.flat_map(a => parts.flat_map(b => parts.map(c => "/?{(a + b + c).trim_prefix("&")}")))
  second = Parameter { name: each("q", "r"), value: [each(Token.a, :star)] }
  agrees([:slash], [Parameter { name: "q", value: [:int] }, second], links)
}

test "a path matches the same links however many parameters follow it" {
  parameters = ["q", "r"].map(name => Parameter { name, value: [:one] })
  links = model.all_texts("a1/", 3).map(path => "{path}?r=1&q=1")
  for path in rows(Token.all, 3) { agrees(path, parameters, links) }
}

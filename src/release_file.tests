import ./helpers { promptly }
import ./matcher { Goal }
import ./model
import ./shapes { Shape }
import ./versions { Relation }

const valid_file = """
  # Release 9
  type tab one of posts likes

  link profile /u/\{name:slug}/\{tab:tab}#top  # from the share button
    opens Profile or Person
    send to ios >= 5 and < 7
    send to web

  app ios
    version 5.0 has 1,200 users
    version 5.1 has 1 user
    pattern /u/** opens Profile
    pattern /search?q=*&in=\{tab:tab} opens Search

  app web
    version 1 has 0 users
  """

fn refusal(text: [u8]) -> Text {
  _ = read(text) catch e { return "{e.line else 0}: {e.message}" }
  "accepted"
}

// A Release has proof-only fields, so it can't be compared as a whole. This has all of the others.
data Contents {
  links: List<(Text, List<Condition>)>,
  templates: List<(Text, Int, Shape, List<Text>)>,
  apps: List<(Text, Int, List<Version>)>,
  shapes: List<Shape>,
  patterns: List<List<(Text, Text, Int, List<Goal>)>>,
}

fn contents(file: Str) -> Contents {
  release = read(file)
  Contents {
    links: release.links.map(link => (link.name, link.conditions)),
    templates: release.links
      .map(link => link.template)
      .map(t => (t.address, t.line, t.shape, t.screens)),
    apps: release.apps.map(app => (app.platform, app.line, app.versions)),
    shapes: release.catalog.shapes,
    patterns: release.apps.map(
      app => app.patterns.map(p => (p.address, p.screen, p.line, p.goals))
    ),
  }
}

// The valid file has 16 lines.
fn refusal_of_more(lines: Str) -> Text { refusal("{valid_file}\n{lines}") }

test "reads every kind of line" {
  release = read(valid_file)
  expect release.links.size == 1
  link = release.links[0]
  expect (link.name, link.template.address) == ("profile", `/u/{name:slug}/{tab:tab}#top`)
  expect link.template.screens == ["Profile", "Person"]
  expect link.conditions.map(c => "{c.platform} {c.bounds.size}") == ["ios 2", "web 0"]
  expect release.apps.map(
    app => app.versions.map(v => "{v.platform} {v.name} {v.users}").join(", ")
  ) == ["ios 5.0 1200, ios 5.1 1", "web 1 0"]
  expect release.apps[0].patterns.map(p => "{p.line} {p.screen} {p.goals}")
    == ["12 Profile [0]", "13 Search [1, 2]"]
}

test "a file from Windows reads the same" {
  expect contents("\u{feff}" + valid_file.replace("\n", "\r\n")) == contents(valid_file)
}

test "iOS and ios are one platform" {
  expect contents(valid_file.replace("app ios", "app iOS").replace("to ios", "to IOS"))
    == contents(valid_file)
}

test "a platform's name holds just the allowed characters, and a refusal shows any other" {
  allowed = "-._{model.digits}{model.upper}{model.lower}"
  codes = List.filled_by(0x500, code => Int(code))
    + List.filled_by(0x70, code => 0x2000 + code)
    + [0x3000, 0x3164, 0xfe0f, 0xfeff, 0xe0020]
  for code in codes {
    c = Char.of(u32(code)) else panic("none of these is a surrogate")
    if c is ' ' | '\t'..='\r' | '#' { continue }  // These end a word, or begin a comment.
    for name in ["{c}ios", "i{c}os", "ios{c}"] {
      app = "app {name}\nversion 9 has 1 user"
      link = "link a /a\nsend to {name} >= 5\nopens A"
      for (lines, line) in [("{app}\n{link}", 17), ("{link}\n{app}", 18)] {
        answer = refusal_of_more(lines)
        if allowed.contains("{c}") {
          expect answer == "accepted"
        } else {
          expect answer.starts_with("{line}: ") and answer.contains("isn't a platform's name")
          expect answer.bytes.all(byte => byte is ' '..='~')
          expect answer.contains(name) or answer.lower_ascii().contains(code.hex(4))
        }
      }
    }
  }
}

test "a pasted space is shown even if it runs into the next word" {
  expect refusal_of_more("app ios\u{a0}# old").starts_with("17: `ios<U+00A0>#` isn't")
  expect refusal_of_more("link a /a\nsend to ios\u{a0}> 5").starts_with("18: `ios<U+00A0>>` isn't")
  expect refusal_of_more("app\u{a0}ios").starts_with("17: a line can't start with `app<U+00A0>ios`")
}

test "a malformed line is refused" {
  expect refusal(['\n', 0xff]) == "2: this line isn't UTF-8"
  expect refusal_of_more("route /a").starts_with("17: a line can't start with `route`")
  expect refusal_of_more("pattern /a -> A") == "17: expected `pattern PATTERN opens SCREEN`"
  expect refusal_of_more(each("app", "app ios web")) == "17: expected `app PLATFORM`"
  expect refusal_of_more("version 2") == "17: expected `version NUMBER has COUNT users`"
  expect refusal_of_more("link a /a\nopens A B") == "18: expected `opens SCREEN [or SCREEN]...`"
  expect refusal_of_more("link a /a\nsend ios") == "18: expected `send to PLATFORM [BOUNDS]`"
  expect refusal_of_more(`link a /{a:b}`).starts_with("17: there's no type `b`")
}

test "a mistake is refused with its own line number, wherever it is" {
  var lines = valid_file.lines().map(line => Text(line))
  at = each(0..=lines.size)
  lines.insert(
    at,
    each(
      "lnk a /a",
      "type x [a] 1 except a",
      "type x one of a, b",
      "type x one of a b except b",
      "sample int x",
      "link a /*",
      "send to ios 5",
      "fallback /*",
      "version 1 has x users",
      "pattern /# opens A",
    ),
  )
  expect refusal(lines.join(each("\n", "\r\n"))).starts_with("{at + 1}: ")
}

test "a line outside its block is refused" {
  expect refusal_of_more(each("opens A", "send to ios", "fallback /a"))
    == "17: this line belongs under a `link` line"
  expect refusal_of_more(each("link a /a", "type a [a]") + "\npattern /a opens A")
    == "18: this line belongs under an `app` line"
  expect refusal("version 1 has 1 user") == "1: this line belongs under an `app` line"
}

test "in any order of lines, the first version that's below a pattern of its app is refused" {
  // Each letter is a line: an app, a version, a pattern or a comment.
  for kinds in model.all_texts("avp#", 6).map(rest => "a{rest}") {
    var file = "link a /a\nopens A", has_pattern = false, late = List<Int>()
    for index, kind in kinds.bytes {
      file.add(match kind {
        'a' => "\napp ios"
        'v' => "\nversion {index} has {index % 2} users"
        'p' => "\npattern /a opens A"
        else => "\n# pattern /a opens A"
      })

      has_pattern = kind == 'p' or (has_pattern and kind != 'a')
      if kind == 'v' and has_pattern { late.push(index + 3) }
    }

    if late.first() is some(line) {
      expect refusal(file).starts_with("{line}: an app's versions share all of its patterns")
    } else {
      has_versions = kinds[1..].split('a').all(block => block.has('v'))
      expect (kinds, refusal(file) == "accepted") == (kinds, has_versions)
    }
  }
}

test "a fallback opens the link's screens, unless it names its own" {
  release = read(
    valid_file + "\n" + """
      link a /a/\{id:int}
        opens A or B
        opens C
        fallback /b/\{id:tab}  # opens D
        fallback / opens Home or Feed
        fallback /c
      link b /b
        opens B
      """
  )
  expect release.links.map(link => link.fallbacks.size) == [0, 3, 0]
  expect release.links[1].template.screens == ["A", "B", "C"]
  expect release.links[1].fallbacks.map(f => "{f.line} {f.address} {f.screens.join(" ")}")
    == [`20 /b/{id:tab} A B C`, "21 / Home Feed", "22 /c A B C"]
}

test "a mistaken fallback is refused" {
  start = "link a /a\nopens A\nfallback"
  rest = each("", "/b B", "/b opens", "/b opens B C", "/b opens B or", "opens B", "/b send to ios")
  expect refusal_of_more("{start} {rest}")
    == "19: expected `fallback TEMPLATE [opens SCREEN [or SCREEN]...]`"
  expect refusal_of_more(start + ` /s/{id}`)
    == `19: a template's blank needs a type, as in {id:int}`
  expect refusal_of_more(start + ` /{id:int}/{id:int} opens B`) == "19: two blanks are named `id`"
  expect refusal_of_more("link a /a\nfallback /b opens B") == "17: this link has no `opens` line"
}

test "a link's own lines can't follow its fallback" {
  start = "link a /a\nopens A\nfallback {each("/b", "/b opens B")}\n\n"
  expect refusal_of_more(start + "opens B")
    == "21: the link's `opens` lines belong above its fallback on line 19"
  expect refusal_of_more(start + "send to ios")
    == "21: the link's `send` lines belong above its fallback on line 19"
  expect refusal_of_more(start + "link b /b\nopens B\nsend to ios") == "accepted"
}

test "a sample is kept as it's spelled, and needn't be used" {
  release = read("sample int 007  # a post\n{valid_file}\nsample tab likes\nsample text a%2Fb")
  expect release.samples.map((name, given) => "{given.line} {name} {given.value}")
    == ["1 int 007", "18 tab likes", "19 text a%2Fb"]
}

test "a mistaken sample is refused" {
  expect refusal_of_more("sample " + each("", "int", "int #1", "int 1 2"))
    == "17: expected `sample TYPE VALUE`"
  expect refusal_of_more("sample id 1\ntype id [0-9]").starts_with("17: there's no type `id`")
  expect refusal_of_more("sample Int 1").starts_with("17: there's no type `Int`")
  expect refusal_of_more("sample int 1\n\nsample int {each(1, 2)}")
    == "19: line 17 already has a sample for `int`"
}

test "a sample has to be a value of its type" {
  (name, value) = each(
    ("int", "48,213"),
    ("slug", "Trip"),
    ("uuid", "3f2b8c1e-77aa-4d10-9c55"),
    ("text", "100%"),
    ("text", "café"),
    ("tab", "post"),
    ("handle", "ab"),
    ("handle", "abcdef"),
    ("handle", "help"),
  )
  expect refusal_of_more("type handle [a-z] 3..5 except help\nsample {name} {value}")
    == "18: the type `{name}` can't hold `{value}`"
}

test "a sample ends the block above it" {
  expect refusal_of_more("sample int 1\n" + each("pattern /a opens A", "version 2 has 1 user"))
    == "18: this line belongs under an `app` line"
  expect refusal_of_more("link a /a\nsample int 1\n" + each("opens A", "send to ios", "fallback /"))
    == "19: this line belongs under a `link` line"
}

test "a version or a link can only be listed once" {
  expect refusal_of_more("app ios\nversion 5.0.0 has 3 users")
    == "18: line 10 already has ios 5.0.0"
  expect refusal_of_more("version 5.0 has 3 users") == "accepted"  // That's web 5.0.
  expect refusal_of_more("link profile /p") == "17: line 4 already has a link named `profile`"
}

test "the users have to fit in a number" {
  expect refusal_of_more("version 2 has {Int.max_value() - 1201} users") == "accepted"
  expect refusal_of_more("version 2 has {Int.max_value() - 1200} users")
    .starts_with("17: the users add up to more than")
}

test "a gap that would let a release pass unchecked is refused" {
  expect refusal("") == "0: there's no `link` line"
  expect refusal("link a /a\nopens A") == "0: there's no `app` line"
  expect refusal_of_more("link a /a") == "17: this link has no `opens` line"
  expect refusal_of_more("app android") == "17: this app has no `version` line"
  expect refusal_of_more("link a /a\nopens A\nsend to iso") == "19: there's no `app iso`"
}

test "a condition that no version could meet is refused, even beside one that holds" {
  bounds = each(">= 7 and < 5", "= 5 and = 6", "< 0", ">= 5 and <= 5.0 and != 5")
  expect refusal_of_more("link a /a\nopens A\nsend to ios {bounds}\nsend to web")
    == "19: no version could meet `{bounds}`"
  expect refusal_of_more("link a /a\nopens A\nsend to ios >= 6\nsend to ios {bounds}")
    == "20: no version could meet `{bounds}`"
}

test "a condition needn't be met by any version in the file" {
  most = Int.max_value()
  bounds = each(
    ">= 70",
    "> 5 and < 5.0.1",
    ">= 5 and <= 5.0 and != 6",
    "<= 0",
    "> 0 and < 0.0.0.1 and != 0.0.0.0.1",
    "> {most}.{most}",
  )
  expect refusal_of_more("link a /a\nopens A\nsend to ios {bounds}") == "accepted"
}

// Version numbers in order, with a rank that leaves room for the many that lie between any two.
table Mark | text: Str | rank: Int {
  zero     | "0"       | 0
  zeros    | "0.0"     | 0
  tiny     | "0.0.1"   | 2
  five     | "5"       | 4
  five_oh  | "5.0"     | 4
  hotfix   | "5.0.0.1" | 6
  patch    | "5.0.1"   | 8
  six      | "6"       | 10
}

fn is_within(rank: Int, relation: Relation, mark: Mark) -> Bool {
  side = if rank < mark.rank { "<" } else if rank > mark.rank { ">" } else { "=" }
  if relation.symbol == "!=" { side != "=" } else { relation.symbol.contains(side) }
}

test "a `send` line is refused just when no version could meet it" (drawn: [(Relation, Mark)?; 4]) {
  bounds = drawn.filter_map(bound => bound)
  text = bounds.map(((relation, mark)) => "{relation.symbol} {mark.text}").join(" and ")
  is_possible = List.filled_by(12, rank => rank).any(rank => {
    bounds.all(((relation, mark)) => is_within(rank, relation, mark))
  })

  expect refusal_of_more("link a /a\nopens A\nsend to ios {text}")
    == if is_possible { "accepted" } else { "19: no version could meet `{text}`" }
}

test "a damaged file is read or refused, without a panic or a hang" (position: u16, new_byte: u8?) {
  var input = copy valid_file.bytes
  index = Int(position) % input.size
  if new_byte is some(byte) { input[index] = byte } else { input.truncate(index) }
  _ = promptly(cpu: 1s, () => refusal(input))
}

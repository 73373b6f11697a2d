// A check has to finish promptly, however many ways there are to cut a link into its blanks, and
// however many patterns compete for it. The claims can't say so: they speak of checks that finish.
import random
import ./address
import ./blanks { Types }
import ./helpers { outcomes_for, promptly, verdict_of }
import ./model
import ./outcome { Outcome }
import ./release_file
import ./report { Details, report }

test "long blanks that can hold their own separator don't swamp the search" {
  types = "type name [a-] 1..40 except aaa"
  pair = `/{x:name}-{y:name}`
  expect promptly(() => outcomes_for(pair, ["{pair} opens Right"], types)) == ["/a-a 0 0"]
}

test "a title can be followed by a long id that holds dashes" {
  post = `/{title:slug}-{id:nanoid}`
  expect promptly(() => outcomes_for(post, ["{post} opens Right"], "type nanoid [A-Za-z0-9_-] 21"))
    == ["/a-{"a".repeat(21)} 0 0"]
}

test "two blanks that hold dashes can come before such an id" {
  types = "type name [a-z-] 1..30\ntype nanoid [A-Za-z0-9_-] 21"
  post = `/{author:name}-{title:name}-{id:nanoid}`
  expect promptly(() => outcomes_for(post, ["{post} opens Right"], types))
    == ["/a-a-{"a".repeat(21)} 0 0"]
}

test "twenty patterns can each look for a word in one blank" {
  words = "sale promo gift live event offer deal shop news help".words().list()
    + "invite bonus quiz poll story reel music game vote club".words().list()
  patterns = words.map(word => "/*{word}* opens Promo") + ["/* opens Right"]
  expect promptly(() => outcomes_for(`/{title:slug}`, patterns)).sorted()
    == (["/a 20 20"] + words.map(word => "/{word} {words.find(word) else 0} 20")).sorted()
}

test "a link can have six filters, with a pattern for each of their values" {
  set_time_limit(120s)
  filters = [
    ("sort", "new top hot old best rising"),
    ("time", "hour day week month year all"),
    ("kind", "text photo video poll link audio"),
    ("from", "friends follows groups pages nearby anyone"),
    ("lang", "en fr de es pt ja"),
    ("view", "list grid card full mini map"),
  ]
  feed = "https://chirp.example/feed?"
  types = filters.map(((name, values)) => "type {name} one of {values}").join("\n")
  template = feed + filters.map(((name, _)) => "{name}=\{{name}:{name}}").join("&")
  patterns = filters.flat_map(((name, values)) => {
    values.words().map(value => "{feed}{name}={value} opens Right")
  })

  rest = "time=all&kind=link&from=pages&lang=de&view=map"

  // Tests aren't optimized, so the built program does this much in a few seconds.
  expect promptly(cpu: 15s, memory: 1 << 30, () => outcomes_for(template, patterns, types))
    == [("hot", 2), ("new", 0), ("old", 3), ("top", 1), ("best", 4), ("rising", 5)].map(
      ((sort, winner)) => "{feed}sort={sort}&{rest} {winner} {winner}"
    )
}

// The last segment of a template. An id can hold the dash that's before it.
table Ending | text: Str {
  title      | `{title:slug}`
  any_text   | `{title:text}`
  title_id   | `{title:slug}-{id:id}`
  id_title   | `{id:id}-{title:slug}`
  touching   | `{title:text}{id:id}`
}

// Ways for a pattern to compete for a link. One with WORD is listed once for each word.
table Rival      | text: Str {
  contains_word  | "/*WORD*"
  word_in_path   | "/**-WORD-**"
  word_in_value  | "/*?a=*WORD*"
  one_value      | "/*?NAME=WORD"
  ends_with_id   | `/*-{id:id}`
  title_and_id   | `/{title:slug}-{id:id}`
  all_parameters | "/*?a=*&b=*&c=*&d=*&e=*&f=*&g=*&h=*"
}

const names = ["a", "b", "c", "d", "e", "f", "g", "h"]

type Length = Int where 1 <= it <= 24
type WordCount = Int where 1 <= it <= 16

data Crowd {
  ending: Ending,
  shortest_id: Length,
  has_longer_ids: Bool,
  words: WordCount,
  wrong: Rival,
  right: Rival?,
}

fn Crowd.id_type(self) -> Text {
  "[a-z0-9_-] {@shortest_id}..{@shortest_id + if @has_longer_ids { 4 } else { 0 }}"
}

fn Crowd.template(self) -> Text {
  "/{@ending.text}?" + names.map(name => "{name}=\{{name}:slug}").join("&")
}

fn Rival.patterns(self, first_letter: Str, count: Int) -> List<Text> {
  if not @text.contains("WORD") { return [@text] }
  List.filled_by(count, i => {
    @text.replace("WORD", "{first_letter}{i}z").replace("NAME", names[i % names.size])
  })
}

fn check_crowd(crowd: Crowd) {
  wrong = crowd.wrong.patterns("w", crowd.words)
  right = (crowd.right?.patterns("r", 2) else []) + ["/*"]
  var file = "type id {crowd.id_type()}\nlink l {crowd.template()}\nopens Right\n"
  file.add("app ios\nversion 1 has 1 user\n")
  for pattern in wrong { file.add("pattern {pattern} opens Wrong\n") }
  for pattern in right { file.add("pattern {pattern} opens Right\n") }

  outcomes = promptly(() => verdict_of(file).apps[0].outcomes)

  var types = Types.built_in()
  types.declare("id", crowd.id_type().words().list())
  patterns = (wrong + right).map(pattern => address.read_pattern(pattern, types))
  for outcome in outcomes {
    matches = patterns.map(shapes => shapes.all(shape => model.fits(shape, outcome.link)))
    intended = matches[wrong.size..].find(true).map(index => wrong.size + index)
    expect outcome == Outcome { ..outcome, winner: matches.find(true), intended }
  }
}

test "no mix of loose blanks and competing patterns swamps the check" (crowd: Crowd) {
  set_time_limit(120s)
  check_crowd(crowd)
}

test "many thieves can come before a pattern with many parameters" {
  check_crowd(Crowd {
    ending: :title_id,
    shortest_id: 24,
    has_longer_ids: true,
    words: 16,
    wrong: :word_in_path,
    right: :all_parameters,
  })
}

test "a fallback is only searched when a plan needs it" {
  // With ten filters, and a pattern for each of their values, a search would take hours.
  filters = List.filled_by(10, n => "f{n}")
  feed = "/feed?" + filters.map(name => "{name}=\{{name}:value}").join("&")
  patterns = filters
    .flat_map(name => {
      "abcdef".chars.map(value => "pattern /feed?{name}={value} opens A")
    })
    .join("\n")

  release = release_file.read("""
    type value one of a b c d e f
    link a /a
      opens A
      send to ios
      fallback /b
      fallback {feed}
    link b /b
      opens A
      send to ios
      fallback {feed}
    link c /c
      opens A
      send to web
      fallback {feed}
    app ios
      version 1 has 1 user
      pattern /b opens A
      {patterns}
    app web
      version 1 has 1 user
    """)
  details = each(Details.failures, :all, :plan)
  expect promptly(() => report(release, details)).failed_links == 2
}

const invite = `/invite/{group:slug}-{code:code}?from={u:int}&c={c:slug}&via={v:slug}`

fn invite_report(lines: Str) -> Text {
  file = """
    type code [A-Za-z0-9_-] 20..64
    link invite {invite}
      opens Invite
    app ios
      version 1 has 10 users
    {lines}
    """
  promptly(cpu: 10s, () => report(release_file.read(file), :failures)).text
}

test "an invite link with a long code and three parameters gets a report" {
  expect invite_report("pattern {invite} opens Invite")
    == "ok invite: sent to 10 users\n\nFailing links: 0 of 1\n"
}

test "an invite link can be stolen from a pattern that's spelled differently" {
  right = `/invite/{g:slug}-{k:code}?via={v:slug}&c={c:slug}&from={u:int}`
  lines = """
    pattern /invite/*?via=admin opens Admin
    pattern {right} opens Invite
    sample code Xk3_9fQ2mB7tLw0ZpR5vN8
    sample slug books
    sample int 48213
    """
  expect invite_report(lines) == """
    FAIL invite: 10 of 10 users exposed
      line 2: {invite} should open Invite
      ios 1 (10 users)
        wrong screen: /invite/books-Xk3_9fQ2mB7tLw0ZpR5vN8?from=48213&c=books&via=admin opens Admin
          captured by line 6: /invite/*?via=admin
          stolen from line 7: {right}

    Failing links: 1 of 1

    """
}

test "500 reserved words don't swamp a release whose addresses begin with a handle" {
  var rng = random.new(1), file = "type handle [a-z0-9_] 3..15 except settings"
  for _ in 1..500 {
    file.add(" ")
    for _ in 0..4 + rng.below(6) { file.push_char(Char(model.lower.bytes[rng.below(26)])) }
  }

  file.add("\nlink reserved /settings/s0/7\nopens S0")
  var expected = "FAIL reserved: 30 of 30 users exposed\n  line 2: /settings/s0/7 should open S0\n"
  for version in 1..=6 {
    file.add("\napp ios\nversion {version} has 5 users")
    var order = List.filled_by(100, n => n)
    rng.shuffle(edit order)
    for n in order { file.add("\npattern /\{u:handle}/s{n}/\{id:int} opens S{n}") }
    expected.add("  ios {version} (5 users)\n    no screen: /settings/s0/7 matches no pattern\n")
  }

  for n in 0..100 {
    file.add("\nlink l{n} /\{u:handle}/s{n}/\{id:int}\nopens S{n}")
    expected.add("\nok l{n}: sent to 30 users\n")
  }

  expect promptly(memory: 1 << 26, () => report(release_file.read(file), :failures)).text
    == expected + "\nFailing links: 1 of 101\n"
}

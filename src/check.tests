import tasks
import ./release_file

fn verdict_of(file: Str) -> Verdict {
  release = release_file.read(file)
  var finder = Finder(release)
  check_link(release.links[0], edit finder)
}

// Checks a template that should open Right. Each outcome is shown as `link winner intended`.
fn outcomes_for(template: Str, patterns: [Str], types: Str = "") -> List<Text> {
  var file = "{types}\nlink a {template}\nopens Right or Fine\napp ios\nversion 1 has 1 user\n"
  for pattern in patterns { file.add("pattern {pattern}\n") }
  verdict_of(file).apps[0].outcomes.map(outcome => {
    "{outcome.link.utf8_lossy()} {index_text(outcome.winner)} {index_text(outcome.intended)}"
  })
}

fn index_text(index: Size?) -> Text {
  if index is some(number) { "{number}" } else { "-" }
}

test "a broad pattern steals links only from later ones" {
  broad = `/{user}/** opens Profile`
  narrow = `/post/{id:int} opens Right`
  expect outcomes_for(`/post/{id:int}`, [broad, narrow]) == ["/post/1 0 1"]
  expect outcomes_for(`/post/{id:int}`, [narrow, broad]) == ["/post/1 0 0"]
}

test "one value of a blank can be captured, unless its type leaves that value out" {
  patterns = ["/settings opens Settings", `/{user} opens Fine`]
  expect outcomes_for(`/{user:slug}`, patterns) == ["/a 1 1", "/settings 0 1"]
  expect outcomes_for(`/{user:name}`, patterns, "type name [a-z] except settings") == ["/a 1 1"]
}

test "a pattern that's too narrow leaves some links with no screen" {
  expect outcomes_for(`/p/{id:int}`, [`/p/{id:short} opens Right`], "type short [0-9] 1..9")
    == ["/p/1 0 0", "/p/1111111111 - -"]
  expect outcomes_for("/p", []) == ["/p - -"]
}

test "several patterns can cover a template together, and shield it from a later one" {
  patterns = ["/a opens Right", "/b opens Fine", "/* opens Wrong"]
  expect outcomes_for(`/{tab:tab}`, patterns, "type tab one of a b") == ["/a 0 0", "/b 1 1"]
}

test "a pattern needs all of its parameters, in any order" {
  patterns = [`/p?id=7&tab=likes opens Wrong`, `/p?id={id:int} opens Right`]
  expect outcomes_for(`/p?tab={tab:slug}&id={id:int}`, patterns)
    == ["/p?tab=a&id=1 1 1", "/p?tab=likes&id=7 0 1"]
}

test "long blanks that can hold their own separator don't swamp the search" {
  types = "type name [a-] 1..40 except aaa"
  pair = `/{x:name}-{y:name}`
  expect outcomes_for(pair, ["{pair} opens Right"], types) == ["/a-a 0 0"]
}

// Fails if the work takes far longer than it should, and doesn't wait for it.
fn promptly(work: fn() -> List<Text> fails release_file.Refusal) -> List<Text> {
  tasks.isolated(limits: tasks.Limits { cpu: :total(5s), memory: 1 << 28 }, work)
}

test "a title can be followed by a long id that holds dashes" {
  post = `/{title:slug}-{id:nanoid}`
  expect promptly(() => outcomes_for(post, ["{post} opens Right"], "type nanoid [A-Za-z0-9_-] 21"))
    == ["/a-{"a".repeat(21)} 0 0"]
}

test "two blanks that hold dashes can come before such an id" {
  types = "type name [a-z-] 1..30\ntype nanoid [A-Za-z0-9_-] 21"
  post = `/{author:name}-{title:name}-{id:nanoid}`
  expect promptly(() => outcomes_for(post, ["{post} opens Right"], types))
    == ["/a-a-{"a".repeat(21)} 0 0"]
}

test "twenty patterns can each look for a word in one blank" {
  words = "sale promo gift live event offer deal shop news help".words().list()
    + "invite bonus quiz poll story reel music game vote club".words().list()
  patterns = words.map(word => "/*{word}* opens Promo") + ["/* opens Right"]
  expect promptly(() => outcomes_for(`/{title:slug}`, patterns)).sorted()
    == (["/a 20 20"] + words.map(word => "/{word} {words.find(word) else 0} 20")).sorted()
}

test "a link can have six filters, with a pattern for each of their values" {
  set_time_limit(120s)
  filters = [
    ("sort", "new top hot old best rising"),
    ("time", "hour day week month year all"),
    ("kind", "text photo video poll link audio"),
    ("from", "friends follows groups pages nearby anyone"),
    ("lang", "en fr de es pt ja"),
    ("view", "list grid card full mini map"),
  ]
  feed = "https://chirp.example/feed?"
  types = filters.map(((name, values)) => "type {name} one of {values}").join("\n")
  template = feed + filters.map(((name, _)) => "{name}=\{{name}:{name}}").join("&")
  patterns = filters.flat_map(((name, values)) => {
    values.words().map(value => "{feed}{name}={value} opens Right")
  })

  // Tests aren't optimized, so the built program does this much in a few seconds.
  limits = tasks.Limits { cpu: :total(15s), memory: 1 << 30 }
  rest = "time=all&kind=link&from=pages&lang=de&view=map"
  expect tasks.isolated(limits: limits, () => outcomes_for(template, patterns, types))
    == [("hot", 2), ("new", 0), ("old", 3), ("top", 1), ("best", 4), ("rising", 5)].map(
      ((sort, winner)) => "{feed}sort={sort}&{rest} {winner} {winner}"
    )
}

test "users count once however many ways a link fails, and only if they're sent it" {
  verdict = verdict_of("""
    link a /\{name:slug}
      opens Profile
      send to ios >= 2
      send to ios >= 3
    app ios
      version 1 has 1 user
      version 2 has 20 users
      version 3 has 300 users
      version 4 has 0 users
      pattern /help opens Help
      pattern /\{id:int} opens Post
    app ios
      version 5 has 4,000 users
      pattern /* opens Profile
    app android
      version 9 has 50,000 users
    """)
  expect verdict.apps.map(app => app.outcomes.count(outcome => outcome.is_failure())) == [3, 0, 0]
  expect verdict.apps.map(app => app.recipients.map(version => version.name).join(" "))
    == ["2 3", "5", ""]
  expect (verdict.exposed_users, verdict.reached_users) == (320, 4320)
}

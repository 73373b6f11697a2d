// Goes from a generated release file to its report, and compares that with a model. The model
// lists every link of the template, tries each on each version, a segment at a time, and writes out
// the whole report that should follow.
import ./release_file

const declarations = "type pick one of a 1\ntype short [ab1] 1..2 except b\n"

// A template's segment, and every value that it can have.
table Slot | text: Str      | values: Str {
  a        | "a"            | "a"
  b        | "b"            | "b"
  one      | "1"            | "1"
  pick     | `{NAME:pick}`  | "a 1"
  short    | `{NAME:short}` | "a 1 aa ab a1 ba bb b1 1a 1b 11"
}

// A pattern's segment.
table Test    | text: Str {
  a           | "a"
  b           | "b"
  ab          | "ab"
  anything    | `{NAME}`
  int         | `{NAME:int}`
  ends_with_1 | "*1"
}

fn Test.accepts(self, value: Str) -> Bool {
  match self {
    :a | :b | :ab => value == @text
    :anything => true
    :int => value.bytes.all(c => c.is_digit())
    :ends_with_1 => value.ends_with("1")
  }
}

type Screen = right | wrong | other | also_right
type Platform = ios | android
type Digit = Int where 0 <= it <= 3

data Route { first: Test, second: Test?, has_rest: Bool, query: Test?, screen: Screen }
data Build { platform: Platform, users: [Digit; 2], routes: [Route?; 5] }
data Send { platform: Platform, from: Digit, below: Digit? }
data World { first: Slot, second: Slot?, query: Slot?, sends: [Send?; 2], builds: [Build; 3] }

// The sample of a slot's type.
data Given { slot: Slot, value: Text }

data Url { segments: List<Text>, query: Text? }

fn Url.text(self) -> Text {
  "/" + @segments.join("/") + (@query.map(value => "?x=0&q={value}") else "")
}

fn Url.values(self) -> List<Text> { @segments + [@query].filter_map(value => value) }

fn Route.text(self) -> Text {
  "/"
    + @first.text.replace("NAME", "first")
    + (@second.map(test => "/" + test.text.replace("NAME", "second")) else "")
    + (if @has_rest { "/**" } else { "" })
    + (@query.map(test => "?q=" + test.text.replace("NAME", "q")) else "")
}

fn Route.matches(self, link: Url) -> Bool {
  size = if @second is none { 1 } else { 2 }
  if (if @has_rest { link.segments.size <= size } else { link.segments.size != size }) {
    return false
  }

  if @second is some(test) and not test.accepts(link.segments[1]) { return false }
  if @query is some(test) and not (link.query is some(value) and test.accepts(value)) {
    return false
  }

  @first.accepts(link.segments[0])
}

fn Route.is_right(self) -> Bool { @screen is :right | :also_right }

fn values_of(slot: Slot?) -> List<Text?> {
  present = slot else return [none]
  present.values.words().map(value => some(Text(value)))
}

// Shortest first. Among links of one size, letters come before digits, and those before / and ?.
fn World.links(self) -> List<Url> {
  var links = List<Url>()
  for first in values_of(@first) {
    for second in values_of(@second) {
      for query in values_of(@query) {
        links.push(Url { segments: [first, second].filter_map(value => value), query })
      }
    }
  }

  links.sorted_by(
    link => (link.text().size, link.text().bytes.map(c => "ab1/?".bytes.find(c) else 0))
  )
}

// The versions of the build at `index` are 0.INDEX and 2.INDEX.
fn World.is_sent(self, platform: Platform, major: Int) -> Bool {
  sends = @sends.filter_map(send => send)
  sends.is_empty()
    or sends.any(send => send.platform == platform and send.from <= major < (send.below else 9))
}

fn World.template(self) -> Text {
  Url {
    segments: [
      some(@first.text.replace("NAME", "first")),
      @second?.text.replace("NAME", "second"),
    ].filter_map(text => text),
    query: @query?.text.replace("NAME", "q"),
  }.text()
}

fn World.file(self) -> Text {
  var file = "{declarations}link l {@template()}\nopens right or also_right\n"
  for send in @sends.filter_map(send => send) {
    upper = send.below.map(below => " and < {below}") else ""
    file.add("send to {send.platform.name} >= {send.from}{upper}\n")
  }

  for index, build in @builds {
    file.add("app {build.platform.name}\n")
    for i, users in build.users { file.add("version {2 * i}.{index} has {users} users\n") }
    for route in build.routes.filter_map(route => route) {
      file.add("pattern {route.text()} opens {route.screen.name}\n")
    }
  }

  // A condition may only name a platform that has an app.
  file + "app ios\nversion 9 has 0 users\napp android\nversion 9 has 0 users\n"
}

// A route, and its line in the file.
data Listed { route: Route, line: Int }

fn World.routes_of(self, index: Size) -> List<Listed> {
  var line = (@file().lines().find_where(text => text.starts_with("version 2.{index} "))
      else panic("every build is in the file"))
    + 1
  var listed = List<Listed>()
  for route in @builds[index].routes.filter_map(route => route) {
    line += 1
    listed.push(Listed { route, line })
  }

  listed
}

// `pairing` has the lines of the first route that matches a link, and of the first right one.
data Trial { link: Url, pairing: (Int?, Int?), is_right: Bool, text: Text }

fn try_link(link: Url, routes: [Listed]) -> Trial {
  matching = routes.filter(listed => listed.route.matches(link))
  winner = matching.first() else return Trial {
    link,
    pairing: (none, none),
    is_right: false,
    text: "    no screen: {link.text()} matches no pattern\n",
  }

  is_right = winner.route.is_right()
  label = if is_right { "right" } else { "wrong" }
  var text = "    {label} screen: {link.text()} opens {winner.route.screen.name}\n"
  text.add("      captured by line {winner.line}: {winner.route.text()}\n")
  first_right = matching.first_where(listed => listed.route.is_right())
  if first_right is some(victim) and not is_right {
    text.add("      stolen from line {victim.line}: {victim.route.text()}\n")
  }

  Trial { link, pairing: (winner.line, first_right?.line), is_right, text }
}

// Of the links with one pairing, keeps those with each blank's sample in turn, unless none has it.
fn World.example_among(self, trials: [Trial], samples: [Given]) -> Trial {
  var left = copy trials
  for at, slot in [some(@first), @second, @query].filter_map(slot => slot) {
    sample = samples.first_where(given => given.slot == slot) else continue
    showing = left.filter(trial => trial.link.values()[at] == sample.value)
    if not showing.is_empty() { left = showing }
  }

  left[0]
}

fn World.unsent_lines(self) -> Text {
  var lines = ""
  for index, build in @builds {
    unsent = [0, 1].filter(i => build.users[i] > 0 and not @is_sent(build.platform, 2 * i))
    if unsent.is_empty() { continue }
    names = unsent.map(i => "{2 * i}.{index}").join(", ")
    users = unsent.sum(i => Int(build.users[i]))
    lines.add("  not sent to {build.platform.name} {names} ({users.with_noun("user")})\n")
  }

  lines
}

fn World.expected_report(self, shows_all: Bool, samples: [Given] = []) -> Report {
  links = @links()
  var reached = 0, exposed = 0, details = ""
  for index, build in @builds {
    var names = List<Text>(), users = 0
    for i, count in build.users {
      if count == 0 or not @is_sent(build.platform, 2 * i) { continue }
      names.push("{2 * i}.{index}")
      users += count
    }

    routes = @routes_of(index)
    var shown = List<Trial>()
    trials = links.map(link => try_link(link, routes))
    for trial in trials {
      is_new = shown.all(earlier => earlier.pairing != trial.pairing)
      if is_new and (shows_all or not trial.is_right) { shown.push(trial) }
    }

    reached += users
    if shown.any(trial => not trial.is_right) { exposed += users }
    if names.is_empty() or shown.is_empty() { continue }
    details.add("  {build.platform.name} {names.join(", ")} ({users.with_noun("user")})\n")
    for trial in shown {
      alike = trials.filter(other => other.pairing == trial.pairing)
      details.add(@example_among(alike, samples).text)
    }
  }

  var text = if reached == 0 {
    "unsent l: no version in use is sent this link\n"
  } else if exposed == 0 {
    "ok l: sent to {reached.with_noun("user")}\n"
  } else {
    "FAIL l: {exposed} of {reached.with_noun("user")} exposed\n"
  }

  if shows_all { details.add(@unsent_lines()) }
  if shows_all or exposed > 0 {
    text.add("  line 3: {@template()} should open right or also_right\n")
  }

  failed_links = Int(exposed > 0)
  Report { text: "{text}{details}\nFailing links: {failed_links} of 1\n", failed_links }
}

// Expects the first `send` line that can never hold to be refused, and then mends it to one that
// only the versions in the file can't meet, until there are no more.
fn World.mend_sends(edit self) {
  var line = 4
  for index in 0..@sends.size {
    send = @sends[index] else continue
    line += 1
    if send.below is some(below) and below <= send.from {
      message = "no version could meet `>= {send.from} and < {below}`"
      expect release_file.read(@file()) fails release_file.Refusal { line, message }
      @sends[index] = Send { ..send, from: 3, below: none }
    }
  }
}

test "a report agrees with trying every link on every version" (drawn: World) {
  var world = copy drawn
  world.mend_sends()
  release = release_file.read(world.file())
  expect report(release, :failures) == world.expected_report(false)
  expect report(release, :all) == world.expected_report(true)
}

fn World.agrees_with_samples(self, samples: [Given]) {
  lines = samples.map(given => "sample {given.slot.name} {given.value}\n")
  release = release_file.read(@file() + lines.join(""))
  expect report(release, :failures) == @expected_report(false, samples)
  expect report(release, :all) == @expected_report(true, samples)
}

test "so does a report with samples" (drawn: World, pick: u8?, short: u8?) {
  var world = copy drawn, samples = List<Given>()
  world.mend_sends()
  for (slot, choice) in [(Slot.pick, pick), (Slot.short, short)] {
    values = slot.values.words().list()
    if choice is some(n) {
      samples.push(Given { slot, value: values[Int(n) % values.size] })
    }
  }

  world.agrees_with_samples(samples)
}

// Few generated worlds have samples that clash, so this tries each route that tests two blanks.
test "samples give way to the outcome, from right to left" {
  route = Route {
    first: each(Test.all),
    second: each(Test.all),
    has_rest: false,
    query: :a,
    screen: :right,
  }

  build = Build { platform: :ios, users: [1, 2], routes: [route, none, none, none, none] }
  world = World {
    first: :short,
    second: :short,
    query: :pick,
    sends: [none; 2],
    builds: [build; 3],
  }

  world.agrees_with_samples([Given { slot: :short, value: each("ab", "11") }])
}

// Few generated worlds have a link that's stolen, so this tries each pair of routes after a thief.
test "a theft names the first later pattern that's right" {
  route = Route { first: :anything, second: none, has_rest: false, query: none, screen: :wrong }
  routes: [Route?; 5] = [
    Route { ..route, first: each(Test.anything, :ends_with_1) },
    Route { ..route, first: each(Test.all), screen: each(Screen.right, :other) },
    Route { ..route, first: each(Test.all), screen: :also_right },
    none,
    none,
  ]
  build = Build { platform: :ios, users: [1, 2], routes }
  world = World { first: :short, second: none, query: none, sends: [none; 2], builds: [build; 3] }
  expect report(release_file.read(world.file()), :all) == world.expected_report(true)
}

// Goes from a generated release file to its report, and compares that with a model. The model
// lists every link of the template, and tries each on each version, a segment at a time.
import ./release_file

const declarations = "type pick one of a 1\ntype short [ab1] 1..2 except b\n"

// A template's segment, and every value that it can have.
table Slot | text: Str      | values: Str {
  a        | "a"            | "a"
  b        | "b"            | "b"
  one      | "1"            | "1"
  pick     | `{NAME:pick}`  | "a 1"
  short    | `{NAME:short}` | "a 1 aa ab a1 ba bb b1 1a 1b 11"
}

// A pattern's segment.
table Test    | text: Str {
  a           | "a"
  b           | "b"
  ab          | "ab"
  anything    | `{NAME}`
  int         | `{NAME:int}`
  ends_with_1 | "*1"
}

fn Test.accepts(self, value: Str) -> Bool {
  match self {
    :a | :b | :ab => value == @text
    :anything => true
    :int => value.bytes.all(c => c.is_digit())
    :ends_with_1 => value.ends_with("1")
  }
}

type Screen = right | wrong | other
type Platform = ios | android
type Digit = Int where 0 <= it <= 3

data Route { first: Test, second: Test?, has_rest: Bool, query: Test?, screen: Screen }
data Build { platform: Platform, users: [Digit; 2], routes: [Route?; 5] }
data Send { platform: Platform, from: Digit, below: Digit? }
data World { first: Slot, second: Slot?, query: Slot?, sends: [Send?; 2], builds: [Build; 3] }

data Link { segments: List<Text>, query: Text? }

fn Link.text(self) -> Text {
  "/" + @segments.join("/") + (@query.map(value => "?x=0&q={value}") else "")
}

fn Route.text(self) -> Text {
  "/"
    + @first.text.replace("NAME", "first")
    + (@second.map(test => "/" + test.text.replace("NAME", "second")) else "")
    + (if @has_rest { "/**" } else { "" })
    + (@query.map(test => "?q=" + test.text.replace("NAME", "q")) else "")
}

fn Route.matches(self, link: Link) -> Bool {
  size = if @second is none { 1 } else { 2 }
  if (if @has_rest { link.segments.size <= size } else { link.segments.size != size }) {
    return false
  }

  if @second is some(test) and not test.accepts(link.segments[1]) { return false }
  if @query is some(test) and not (link.query is some(value) and test.accepts(value)) {
    return false
  }

  @first.accepts(link.segments[0])
}

fn Build.screen_for(self, link: Link) -> Screen? {
  for route in @routes {
    if route is some(present) and present.matches(link) { return present.screen }
  }

  none
}

fn values_of(slot: Slot?) -> List<Text?> {
  present = slot else return [none]
  present.values.words().map(value => some(Text(value)))
}

fn World.links(self) -> List<Link> {
  var links = List<Link>()
  for first in values_of(@first) {
    for second in values_of(@second) {
      for query in values_of(@query) {
        links.push(Link { segments: [first, second].filter_map(value => value), query })
      }
    }
  }

  links
}

// The versions of the build at `index` are 0.INDEX and 2.INDEX.
fn World.is_sent(self, platform: Platform, major: Int) -> Bool {
  sends = @sends.filter_map(send => send)
  sends.is_empty()
    or sends.any(send => send.platform == platform and send.from <= major < (send.below else 9))
}

fn World.file(self) -> Text {
  template = Link {
    segments: [
      some(@first.text.replace("NAME", "first")),
      @second?.text.replace("NAME", "second"),
    ].filter_map(text => text),
    query: @query?.text.replace("NAME", "q"),
  }

  var file = "{declarations}link l {template.text()}\nopens right\n"
  for send in @sends.filter_map(send => send) {
    upper = send.below.map(below => " and < {below}") else ""
    file.add("send to {send.platform.name} >= {send.from}{upper}\n")
  }

  for index, build in @builds {
    file.add("app {build.platform.name}\n")
    for i, users in build.users { file.add("version {2 * i}.{index} has {users} users\n") }
    for route in build.routes.filter_map(route => route) {
      file.add("pattern {route.text()} opens {route.screen.name}\n")
    }
  }

  // A condition may only name a platform that has an app.
  file + "app ios\nversion 9 has 0 users\napp android\nversion 9 has 0 users\n"
}

fn failure_line(link: Link, screen: Screen?) -> Text {
  opened = screen else return "    no screen: {link.text()} matches no pattern"
  "    wrong screen: {link.text()} opens {opened.name}"
}

test "a report agrees with trying every link on every version" (world: World) {
  found = report(release_file.read(world.file()), false)
  lines = found.text.lines()
  var reached = 0, exposed = 0, headings = List<Text>()
  for index, build in world.builds {
    var names = List<Text>(), users = 0
    for i, count in build.users {
      if count == 0 or not world.is_sent(build.platform, 2 * i) { continue }
      names.push("{2 * i}.{index}")
      users += count
    }

    reached += users
    failing = world.links().filter(link => build.screen_for(link) != :right)
    if names.is_empty() or failing.is_empty() { continue }
    exposed += users
    heading = "  {build.platform.name} {names.join(", ")} ({users.with_noun("user")})"
    headings.push(heading)

    // Each example is a real failure, and each screen that's opened by mistake has an example.
    start = (lines.find(heading) else panic("{heading} is missing")) + 1
    size = lines[start..].find_where(line => not line.starts_with("    ")) else 0
    examples = lines[start..start + size].filter(line => line.contains(" screen: "))
    real = failing.map(link => failure_line(link, build.screen_for(link)))
    expect examples.all(example => real.has(example))
    for line in real {
      expect examples.any(example => example.words().last() == line.words().last())
    }
  }

  expect lines.filter(line => line.ends_with(")")).join("\n") == headings.join("\n")
  expect found.failed_links == Int(exposed > 0)
  if exposed > 0 {
    expect lines[0] == "FAIL l: {exposed} of {reached.with_noun("user")} exposed"
  } else {
    expect lines[0].starts_with(if reached > 0 { "ok l: sent to {reached} " } else { "unsent l" })
  }
}

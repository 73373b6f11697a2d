// What the tests of several modules share.
import tasks
import ./check { Verdict }
import ./compile
import ./finder { Finder }
import ./matcher { Goal, Matcher }
import ./release_file
import ./shapes { Shape, Words }

pub fn words_of(words: [Str]) -> Words { Frozen.of(words.map(word => Text(word))) }

pub fn matcher_of(shapes: [Shape]) -> Matcher {
  var matcher = Matcher {}
  for goal, shape in shapes { compile.add_shape(edit matcher, shape, goal) }
  matcher
}

// Returns the goals that the link reaches.
pub fn goals_for(matcher: Matcher, link: Str) -> List<Goal> {
  var position = matcher.starts
  for byte in link.bytes { position = matcher.step(position, byte) }
  matcher.goals_at(position)
}

// Checks the file's first link.
pub fn verdict_of(file: Str) -> Verdict {
  release = release_file.read(file)
  var finder = Finder(release)
  check.check_link(release.links[0], edit finder)
}

// Checks a template that should open Right. Each outcome is shown as `link winner intended`.
pub fn outcomes_for(template: Str, patterns: [Str], types: Str = "") -> List<Text> {
  var file = "{types}\nlink a {template}\nopens Right or Fine\napp ios\nversion 1 has 1 user\n"
  for pattern in patterns { file.add("pattern {pattern}\n") }
  verdict_of(file).apps[0].outcomes.map(outcome => {
    "{outcome.link.utf8_lossy()} {index_text(outcome.winner)} {index_text(outcome.intended)}"
  })
}

fn index_text(index: Size?) -> Text {
  if index is some(number) { "{number}" } else { "-" }
}

// Fails if the work takes far more than it should, and doesn't wait for it.
pub fn promptly<R: Copy + Owned, E: Copy>(
  cpu: Duration = 5s,
  memory: Int = 1 << 28,
  work: concurrent fn() -> R fails E,
) -> R {
  tasks.isolated(limits: tasks.Limits { cpu: :total(cpu), memory }, work)
}

// What a release file describes. Each `line` is a line number in that file.
import ./compile
import ./matcher { Goal, Matcher }
import ./shapes { Shape }
import ./versions { Condition, Version }

pub data Release { templates: List<Template> = [], apps: List<App> = [] }

pub data Template {
  name: Text,
  address: Text,
  line: Int,
  matcher: Matcher,          // has the template's shape, and no other
  screens: List<Text> = [],  // any of these is the right one to open
  conditions: List<Condition> = [],
}

// Some versions of one platform's app, which all have the same patterns.
pub type App {
  pub platform: Text,
  pub line: Int,
  pub versions: List<Version> = [],
  pub readonly patterns: List<Pattern> = [],  // in the order that the app tries them
  pub readonly matcher: Matcher,              // has the shapes of all the patterns
}
  claim compile.is_ready(@matcher)

App is Equal

// A pattern matches the links that reach all of its goals in its app's matcher.
pub data Pattern { address: Text, screen: Text, line: Int, goals: List<Goal> }

pub fn Template.new(name: Str, address: Str, line: Int, shape: Shape) -> Template {
  var matcher = compile.empty_matcher()
  _ = compile.add_shape(edit matcher, shape)
  Template { name, address, line, matcher }
}

pub fn App.new(platform: Str, line: Int) -> App {
  App { platform, line, matcher: compile.empty_matcher() }
}

pub fn App.add_pattern(edit self, address: Str, screen: Str, line: Int, shapes: [Shape]) {
  var goals = List<Goal>()
  for shape in shapes { goals.push(compile.add_shape(edit @matcher, shape)) }
  @patterns.push(Pattern { address, screen, line, goals })
}

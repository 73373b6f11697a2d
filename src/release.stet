// What a release file describes. Each `line` is a line number in that file.
import ./blanks { Samples }
import ./compile
import ./matcher { Goal, Matcher }
import ./shapes { Shape, Span, fits, joined }
import ./versions { Condition, Version }

pub data Release { links: List<Link> = [], apps: List<App> = [], samples: Samples = Map() }

// A `link` line, and the lines under it.
pub data Link {
  name: Text,
  template: Template,
  conditions: List<Condition> = [],
  fallbacks: List<Template> = [],  // best first
}

pub fn Link.addresses(self) -> List<Template> { [@template] + @fallbacks }

pub type Template {
  pub address: Text,
  pub line: Int,
  pub readonly spans: List<Span>,
  pub readonly shape: ProofOnly<Shape>,
  pub readonly matcher: Matcher,
  pub screens: List<Text> = [],  // any of these is the right one to open
}
  claim @shape == @spans.flat_map(span => span.shape)
  claim every link: [u8] { @matcher.accepts(link) == fits(@shape, link) }

// Some versions of one platform's app, which all have the same patterns.
pub type App {
  pub platform: Text,
  pub line: Int,
  pub versions: List<Version> = [],
  pub readonly patterns: List<Pattern> = [],  // in the order that the app tries them
  pub readonly matcher: Matcher,              // has the shapes of all the patterns
}
  claim compile.is_ready(@matcher)
  claim every pattern in @patterns { are_goals_for(@matcher, pattern.goals, pattern.shapes) }

// A pattern matches the links that fit all of its shapes. Each has a goal in its app's matcher.
pub data Pattern {
  address: Text,
  screen: Text,
  line: Int,
  shapes: ProofOnly<List<Shape>>,
  goals: List<Goal>,
}

pub spec fn are_goals_for(matcher: Matcher, goals: [Goal], shapes: [Shape]) -> Bool {
  goals.size == shapes.size and every i, goal in goals {
    goal < matcher.shape_count
      and every link: [u8] { matcher.reaches(link, goal) == fits(shapes[i], link) }
  }
}

pub fn Template.new(address: Str, line: Int, spans: [Span]) -> Template {
  claim result.spans == spans

  shape = joined(spans)
  var matcher = compile.empty_matcher()
  _ = compile.add_shape(edit matcher, shape)
  Template { address, line, spans, shape: proof_only(shape), matcher }
}

pub fn App.new(platform: Str, line: Int) -> App {
  App { platform, line, matcher: compile.empty_matcher() }
}

pub fn App.add_pattern(edit self, address: Str, screen: Str, line: Int, shapes: [Shape]) {
  claim @patterns.size == old @patterns.size + 1 and @patterns[old @patterns.size].shapes == shapes

  var goals = List<Goal>()
  for done, shape in shapes {
    invariant compile.is_ready(@matcher) and are_goals_for(@matcher, goals, shapes[..done])

    goals.push(compile.add_shape(edit @matcher, shape))
  }

  @patterns.push(Pattern { address, screen, line, shapes: proof_only(shapes), goals })
}

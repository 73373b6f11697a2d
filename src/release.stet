// What a release file describes. Each `line` is a line number in that file.
import ./blanks { Samples }
import ./catalog { Catalog }
import ./matcher { Goal }
import ./shapes { Shape, Span, joined }
import ./versions { Condition, Version }

pub type Release {
  pub links: List<Link> = [],
  pub readonly apps: List<App> = [],
  pub readonly catalog: Catalog = Catalog(),  // has the shapes of all the apps' patterns
  pub samples: Samples = Map(),
}
  claim every app in @apps { app.is_in(@catalog.shapes) }

pub fn Release.new() -> Release { Release {} }

pub fn Release.add_app(edit self, platform: Str, line: Int) { @apps.push(App { platform, line }) }

// Adds it to the last app.
pub fn Release.add_version(edit self, take version: Version) {
  @apps[@apps.size - 1].versions.push(version)
}

// Adds it to the last app.
pub fn Release.add_pattern(edit self, address: Str, screen: Str, line: Int, shapes: [Shape]) {
  pattern = Pattern(address, screen, line, shapes, edit @catalog)
  @apps[@apps.size - 1].patterns.push(pattern)
}

// A `link` line, and the lines under it.
pub data Link {
  name: Text,
  template: Template,
  conditions: List<Condition> = [],
  fallbacks: List<Template> = [],  // best first
}

pub fn Link.addresses(self) -> List<Template> { [@template] + @fallbacks }

pub type Template {
  pub address: Text,
  pub line: Int,
  pub readonly spans: List<Span>,
  pub readonly shape: Shape,
  pub screens: List<Text> = [],  // any of these is the right one to open
}
  claim @shape == @spans.flat_map(span => span.shape)

// Some versions of one platform's app, which all have the same patterns.
pub data App {
  platform: Text,
  line: Int,
  versions: List<Version> = [],
  patterns: List<Pattern> = [],  // in the order that the app tries them
}

// A pattern matches the links that fit all of its shapes. Each has a goal in the catalog.
pub data Pattern {
  address: Text,
  screen: Text,
  line: Int,
  shapes: ProofOnly<List<Shape>>,
  goals: List<Goal>,
}

// A pattern needs all of its goals.
pub fn Pattern.is_met(self, is_reached: fn(Goal) -> Bool) -> Bool { @goals.all(is_reached) }

// `shapes` are a catalog's, and each goal of the app's stands for the right one of them.
pub spec fn App.is_in(self, shapes: [Shape]) -> Bool {
  every pattern in @patterns { are_goals_for(shapes, pattern.goals, pattern.shapes) }
}

pub spec fn are_goals_for(all: [Shape], goals: [Goal], shapes: [Shape]) -> Bool {
  goals.size == shapes.size
    and every i, goal in goals { goal < all.size and all[goal] == shapes[i] }
}

pub fn Template.new(address: Str, line: Int, spans: [Span]) -> Template {
  claim result.spans == spans

  Template { address, line, spans, shape: joined(spans) }
}

fn Pattern.new(
  address: Str,
  screen: Str,
  line: Int,
  shapes: [Shape],
  edit catalog: Catalog,
) -> Pattern {
  claim result.shapes == shapes and are_goals_for(catalog.shapes, result.goals, shapes)
  claim (old catalog.shapes).is_prefix_of(catalog.shapes)

  var goals = List<Goal>()
  for shape in shapes { goals.push(catalog.add(shape)) }

  Pattern { address, screen, line, shapes: proof_only(shapes), goals }
}

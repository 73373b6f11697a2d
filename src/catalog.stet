// The different shapes of all of a release's patterns. Its apps mostly list the same ones, so each
// is kept once, and is only built into a matcher for a template whose links it may fit.
import ./compile
import ./matcher { Goal, Matcher }
import ./outline { outline_of }
import ./overlap { Overlap }
import ./shapes { Piece, Shape, fits }

// A shape's goal is its index.
pub type Catalog { pub readonly shapes: List<Shape>, goals: Map<Shape, Goal>, outlines: Matcher }
  claim every shape, goal in @goals { goal < @shapes.size and @shapes[goal] == shape }
  claim compile.is_well_formed(@outlines)
  claim every link: [u8] {
    every goal: Goal {
      not fits_goal(@shapes, goal, link) or @outlines.reaches(link, goal)
    }
  }

pub spec fn fits_goal(shapes: [Shape], goal: Goal, link: [u8]) -> Bool {
  goal < shapes.size and fits(shapes[goal], link)
}

pub fn Catalog.new() -> Catalog {
  Catalog { shapes: [], goals: Map(), outlines: compile.empty_matcher() }
}

// Returns the shape's goal, adding it if it's new.
pub fn Catalog.add(edit self, shape: Shape) -> Goal {
  claim (old @shapes).is_prefix_of(@shapes) and result < @shapes.size and @shapes[result] == shape

  if @goals.get(shape) is some(known) { return known }
  goal = @shapes.size
  compile.add_shape(edit @outlines, outline_of(shape), goal)
  @goals[shape] = goal
  @shapes.push(shape)
  goal
}

// Returns the goal of each shape that a link of `template` fits, and maybe a few more.
pub fn Catalog.candidates(self, template: [Piece]) -> Set<Goal> {
  claim every link: [u8] {
    every goal: Goal {
      if fits(template, link) and fits_goal(@shapes, goal, link) { result.has(goal) }
    }
  }

  overlap = Overlap(compile.matcher_for(outline_of(template)), @outlines)
  overlap.goals()
}

pub fn Catalog.matcher_for(self, goals: [Goal]) -> Matcher {
  claim every link: [u8] {
    every goal: Goal {
      result.reaches(link, goal) == (goals.has(goal) and fits_goal(@shapes, goal, link))
    }
  }

  var matcher = compile.empty_matcher(), added = Set<Goal>()
  for done, next in goals {
    invariant every goal: Goal { added.has(goal) == goals[..done].has(goal) }

    if added.add(next) { compile.add_shape(edit matcher, @shapes[next], next) }
  }

  matcher
}

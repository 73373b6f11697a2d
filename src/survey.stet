// Searches a template once for all the apps. Which shapes a link fits doesn't depend on which app
// lists them, or in what order.
import ./catalog { Catalog, fits_goal }
import ./compile
import ./cover { plainest_link, surely_covers }
import ./example { Example, are_shortest_first, without_repeats }
import ./matcher { Goal }
import ./search { Search }
import ./shapes { Piece, Shape, fits }

// No link of the template fits a shape that isn't one of the `candidates`. `examples` has a link
// for each set of them that a link can fit, or is none if finding those was too much work.
pub data Survey { candidates: Set<Goal>, examples: List<Example>? }

pub spec fn Survey.is_of(self, template: [Piece], shapes: [Shape]) -> Bool {
  are_candidates(@candidates, template, shapes)
    and if @examples is some(examples) { are_examples(examples, template, shapes) } else { true }
}

pub spec fn are_candidates(candidates: Set<Goal>, template: [Piece], shapes: [Shape]) -> Bool {
  every link: [u8] {
    every goal: Goal {
      not (fits(template, link) and fits_goal(shapes, goal, link)) or candidates.has(goal)
    }
  }
}

pub spec fn are_examples(examples: [Example], template: [Piece], shapes: [Shape]) -> Bool {
  are_shortest_first(examples)
    and (every example in examples {
      fits(template, example.link) and fits_just(shapes, example.goals, example.link)
    })
    and every link: [u8] {
      not fits(template, link) or any example in examples {
        fits_just(shapes, example.goals, link) and example.link.size <= link.size
      }
    }
}

pub spec fn fits_just(shapes: [Shape], goals: [Goal], link: [u8]) -> Bool {
  every goal: Goal { goals.has(goal) == fits_goal(shapes, goal, link) }
}

// When a search for examples gives up.
pub data Limits {
  work_per_node: Int,      // of the patterns' matcher, and of the template's once for each app
  examples_per_node: Int,  // of the template's matcher
  memory: Int,
}

// Returns one example to stand for every link, if it's plain that they all fit every candidate.
// It spends up to `max_work` on each of those.
pub fn only_example(
  template: [Piece],
  candidates: Set<Goal>,
  catalog: Catalog,
  max_work: Int,
) -> List<Example>? {
  proved require are_candidates(candidates, template, catalog.shapes)
  claim if result is some(examples) { are_examples(examples, template, catalog.shapes) }

  goals = candidates.keys()
  for done, goal in goals {
    invariant every link: [u8] {
      every earlier in goals[..done] {
        not fits(template, link) or fits_goal(catalog.shapes, earlier, link)
      }
    }

    if not surely_covers(catalog.shapes[goal], template, max_work) { return none }
  }

  prove every link: [u8] {
    not fits(template, link) or fits_just(catalog.shapes, goals, link)
  }

  [Example { link: try plainest_link(template), goals }]
}

// Returns none if it goes past a limit. `app_count` is how many apps may need the result.
pub fn search_for_examples(
  template: [Piece],
  candidates: Set<Goal>,
  catalog: Catalog,
  app_count: Size,
  limits: Limits,
) -> List<Example>? {
  proved require are_candidates(candidates, template, catalog.shapes)
  claim if result is some(examples) { are_examples(examples, template, catalog.shapes) }

  links = compile.matcher_for(template)
  patterns = catalog.matcher_for(candidates.keys())
  prove every link: [u8] {
    every goal: Goal {
      not fits(template, link)
        or patterns.reaches(link, goal) == fits_goal(catalog.shapes, goal, link)
    }
  }

  max_work = limits.work_per_node * (app_count * links.nodes.size + patterns.nodes.size)
  var search = Search(links, patterns)
  while not search.is_finished() {
    if search.work > max_work or search.memory > limits.memory { return none }
    search.step()
  }

  examples = without_repeats(search.examples())
  if examples.size > limits.examples_per_node * links.nodes.size { none } else { examples }
}

import ./drawn_shapes { DrawnShape }
import ./outcome { outcomes_from }
import ./race
import ./release { Release }
import ./search { Search }
import ./shapes { Span }

data Route { shape: DrawnShape, second_shape: DrawnShape?, is_right: Bool }

test "finds the same outcomes and examples as one search for all of them" (
  drawn_template: DrawnShape,
  routes: [Route?; 5],
) {
  var template = Template("", 1, [Span { shape: drawn_template.shape() }])
  template.screens.push("Right")
  var release = Release()
  release.add_app("ios", 2)
  for route in routes.filter_map(route => route) {
    shapes = [some(route.shape), route.second_shape].filter_map(shape => shape?.shape())
    screen = if route.is_right { "Right" } else { "Wrong" }
    release.add_pattern("", screen, 3, shapes)
  }

  app = release.apps[0]
  contenders = List.filled_by(app.patterns.size, index => Size(index))
  contest = Contest(template, release, 0, contenders)
  var search = Search(contest.links, contest.patterns)
  while not search.is_finished() { search.step() }
  at_once = outcomes_from(search.examples(), template, app, contenders)
  expect outcomes(template, app, contest, _ => {}) == at_once

  // So it doesn't matter which of them wins a race.
  var racer = Search(contest.links, contest.patterns)
  raced = race.against_pairings(edit racer, template, app, contest, 1 << 30)
  expect (raced else outcomes_from(racer.examples(), template, app, contenders)) == at_once
}

import ./check
import ./search { Search }
import ./shapes { Span }
import ./samples { SampleShape }

data Route { shape: SampleShape, second_shape: SampleShape?, is_right: Bool }

test "finds the same outcomes and examples as one search for all of them" (
  sample: SampleShape,
  routes: [Route?; 5],
) {
  var template = Template("", 1, [Span { shape: sample.shape() }]), app = App("ios", 2)
  template.screens.push("Right")
  for route in routes.filter_map(route => route) {
    shapes = [some(route.shape), route.second_shape].filter_map(shape => shape?.shape())
    app.add_pattern("", if route.is_right { "Right" } else { "Wrong" }, 3, shapes)
  }

  var search = Search(template.matcher, app.matcher)
  while not search.is_finished() { search.step() }
  at_once = check.outcomes_from(search, template, app)
  expect outcomes(template, app, _ => {}) == at_once

  // So it doesn't matter which of them wins a race.
  var racer = Search(template.matcher, app.matcher)
  raced = check.race(edit racer, template, app, 1 << 30)
  expect (raced else check.outcomes_from(racer, template, app)) == at_once
}

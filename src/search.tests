import ./drawn_shapes { DrawnShape }
import ./helpers { matcher_of }
import ./model
import ./shapes { Run, Shape }

fn examples(links: Matcher, patterns: Matcher, max_visits: Int) -> List<Example> {
  var search = Search(links, patterns)
  while not search.is_finished() {
    if search.visit_count() > max_visits { panic("it's a small search") }
    search.step()
  }

  search.examples()
}

fn goals_by_model(patterns: [Shape], link: [u8]) -> List<Goal> {
  var goals = List<Goal>()
  for goal, pattern in patterns {
    if model.fits(pattern, link) { goals.push(goal) }
  }

  goals
}

test "finds the one link in a billion that a pattern fits" {
  template: Shape = [:run(Run { chars: ascii_set("0123456789"), min: 1 })]
  pattern: Shape = [:literal("314159265")]
  found = examples(matcher_of([template]), matcher_of([pattern]), 100)
  expect found[0] == Example { link: "1".bytes, goals: [] }
  expect found.filter(example => example.goals == [0]).map(example => example.link)
    == [copy "314159265".bytes]
}

test "takes a step for each visit" {
  links = matcher_of([[:literal("abc")]])
  patterns = Matcher {}
  var search = Search(links, patterns)
  for _ in 0..3 { search.step() }
  expect search.visit_count() == 4 and not search.is_finished()
  search.step()
  expect search.examples() == [Example { link: "abc".bytes, goals: [] }]
}

test "every example is real, and every short link has an example like it" (
  drawn_template: DrawnShape,
  drawn_patterns: [DrawnShape; 3],
) {
  template = drawn_template.shape()
  patterns = drawn_patterns.map(drawn => drawn.shape())
  found = examples(matcher_of([template]), matcher_of(patterns), 1 << 20)
  for example in found {
    expect model.fits(template, example.link)
    expect example.goals == goals_by_model(patterns, example.link)
  }

  for link in model.all_texts("ab%", 5) {
    if not model.fits(template, link) { continue }
    goals = goals_by_model(patterns, link)
    expect found.any(example => example.goals == goals and example.link.size <= link.size)
  }
}

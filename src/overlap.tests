import ./drawn_shapes { DrawnShape }
import ./helpers { goals_for, matcher_of, words_of }
import ./model

test "an overlap has just the goals that some link reaches" {
  links = matcher_of([[:literal("/"), :one_of(words_of(["a", "bc"]))]])
  patterns = matcher_of(["/a", "/b", "/bc", "/bcd"].map(text => [:literal(text)]))
  expect Overlap(links, patterns).goals() == Set.of([0, 2])
}

test "narrowing keeps just the links that fit every chosen shape" (
  drawn_template: DrawnShape,
  drawn_patterns: [DrawnShape; 3],
  is_chosen: [Bool; 3],
) {
  template = drawn_template.shape()
  shapes = drawn_patterns.map(drawn => drawn.shape())
  patterns = matcher_of(shapes)
  goals = [Goal(0), 1, 2].filter(goal => is_chosen[goal])
  narrowed = Overlap(matcher_of([template]), patterns).narrowed(patterns, goals)
  for link in model.all_texts("ab%", 5) {
    expect (goals_for(narrowed, link).size > 0)
      == (model.fits(template, link) and goals.all(goal => model.fits(shapes[goal], link)))
  }
}

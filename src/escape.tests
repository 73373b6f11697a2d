import ./drawn_shapes { DrawnShape }
import ./helpers { matcher_of, words_of }
import ./model
import ./shapes { Run, Shape }

fn escapes_by_model(patterns: [Shape], rivals: [List<Goal>], link: [u8]) -> Bool {
  rivals.all(goals => goals.any(goal => not model.fits(patterns[goal], link)))
}

test "finds the one link in a billion that escapes" {
  digits = Run { chars: ascii_set("0123456789"), min: 1 }
  links = matcher_of([[:run(digits)]])
  patterns =
    matcher_of([[:run(Run { ..digits, except: words_of(["314159265"]) })], [:literal("314159265")]])
  expect escaping_link(links, patterns, [], _ => {}) == copy "1".bytes
  expect escaping_link(links, patterns, [[0]], _ => {}) == copy "314159265".bytes
  expect escaping_link(links, patterns, [[0], [1]], _ => {}) is none
}

test "the link that's found escapes, and no short link that escapes comes before it" (
  drawn_template: DrawnShape,
  drawn_patterns: [DrawnShape; 3],
) {
  template = drawn_template.shape()
  patterns = drawn_patterns.map(drawn => drawn.shape())
  choices: List<List<List<Goal>>> = [[], [[0]], [[0], [1], [2]], [[0, 1], [2]], [[0, 1, 2]]]
  short_links = model.all_texts("ab%", 5).filter(link => model.fits(template, link))
  for rivals in choices {
    found = escaping_link(matcher_of([template]), matcher_of(patterns), rivals, _ => {})
    if found is some(link) {
      expect model.fits(template, link) and escapes_by_model(patterns, rivals, link)
    }

    for link in short_links.filter(link => escapes_by_model(patterns, rivals, link)) {
      expect found is some(first) and alphabet.rank(first) <= alphabet.rank(link)
    }
  }
}

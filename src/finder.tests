import ./alphabet
import ./catalog { Catalog }
import ./drawn_shapes { DrawnShape }
import ./model
import ./shapes { Piece, Run }

fn release_with(shapes: [Shape]) -> Release {
  var release = Release()
  release.add_app("ios", 1)
  for shape in shapes { release.add_pattern("", "A", 2, [shape]) }
  release
}

fn survey_of(template: Shape, release: Release, app_count: Size) -> Frozen<Survey> {
  var finder = Finder(release)
  finder.survey(template, app_count)
}

test "each of a survey's examples is real, and is the plainest link that fits just its shapes" (
  drawn_template: DrawnShape,
  others: [DrawnShape?; 3],
  begins_alike: Bool,
) {
  template = drawn_template.shape()
  shapes = others.filter_map(other => other?.shape())
  release = release_with(shapes.map(shape => if begins_alike { template + shape } else { shape }))
  catalog = release.catalog
  examples = survey_of(template, release, 1 << 20).examples else panic("it's a small search")
  for example in examples {
    expect model.fits(template, example.link) and agrees(example, catalog, example.link)
  }

  for link in model.all_texts("ab%", 5).filter(link => model.fits(template, link)) {
    expect examples.any(example => {
      agrees(example, catalog, link) and alphabet.rank(example.link) <= alphabet.rank(link)
    })
  }
}

fn agrees(example: Example, catalog: Catalog, link: [u8]) -> Bool {
  catalog.shapes.map(shape => model.fits(shape, link))
    == List.filled_by(catalog.shapes.size, goal => example.goals.has(goal))
}

test "a survey gives up if the apps' patterns multiply" {
  letters: Piece = :run(Run { chars: ascii_set_where(c => c is 'a'..='z'), min: 0 })
  release = release_with(model.lower.chars.map(letter => [letters, :literal("{letter}"), letters]))
  survey = survey_of([letters], release, 26)
  expect survey.candidates.size == 26 and survey.examples is none
}

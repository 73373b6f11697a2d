// Puts samples into example links. A sample can change what happens to a link, so it's never just
// pasted in: the template is searched again, with the sample in place of the blank.
import ./blanks { Sample, Samples }
import ./check { Outcome }
import ./release { App, Template }
import ./shapes { Span }

// The outcomes of a template, by which of its spans were filled with their samples.
type Searches = Map<List<Size>, List<Outcome>>

// Returns the same outcomes, with links that show the samples wherever they can.
pub fn with_samples(
  outcomes: [Outcome],
  template: Template,
  app: App,
  samples: Samples,
) -> List<Outcome> {
  var searches = Searches()
  outcomes.map(outcome => example_of(outcome, template, app, samples, edit searches))
}

// From left to right, fills each blank whose sample still lets the outcome happen.
fn example_of(
  outcome: Outcome,
  template: Template,
  app: App,
  samples: Samples,
  edit searches: Searches,
) -> Outcome {
  var example = outcome, filled = List<Size>()
  for index, span in template.spans {
    if sample_for(span, samples) is none { continue }
    tried = filled + [index]
    found = searches.get_or_insert_by(tried, () => {
      check.outcomes(fill(template, tried, samples), app)
    })

    example = found.first_where(other => other.pairing() == outcome.pairing()) else continue
    filled = tried
  }

  example
}

fn sample_for(span: Span, samples: Samples) -> read Sample? { samples.get(try span.type_name) }

// Returns the template with samples in place of the spans at `indexes`.
fn fill(template: Template, indexes: [Size], samples: Samples) -> Template {
  spans = List.filled_by(template.spans.size, index => {
    span = template.spans[index]
    if indexes.has(index) and sample_for(span, samples) is some(sample) {
      Span { shape: [:literal(sample.value)] }
    } else {
      span
    }
  })

  var filled = Template(template.address, template.line, spans)
  filled.screens = template.screens
  filled
}

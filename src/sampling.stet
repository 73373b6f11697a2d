// Puts samples into example links. A sample can change what happens to a link, so it's never just
// pasted in: the template is searched again, with the sample in place of the blank.
import ./blanks { Sample, Samples }
import ./finder { Finder }
import ./outcome { Outcome, are_different, happens_to, is_real }
import ./release { App, Template }
import ./rules { produces }
import ./shapes { Piece, Span, fits, fits_piece }

part proofs/sampling

// The link can be cut into a value for each span from `first` on, and the values at `indexes` are
// their types' samples.
spec fn shows(spans: [Span], first: Size, samples: Samples, indexes: [Size], link: [u8]) -> Bool {
  decreases spans.size - first

  if first >= spans.size { return link.is_empty() }
  any cut in 0..=link.size {
    fits(spans[first].shape, link[..cut])
      and (not indexes.has(first) or is_sample(spans[first], samples, link[..cut]))
      and shows(spans, first + 1, samples, indexes, link[cut..])
  }
}

spec fn has_sample(span: Span, samples: Samples) -> Bool {
  span.type_name is some(name) and samples.has(name)
}

spec fn is_sample(span: Span, samples: Samples, value: [u8]) -> Bool {
  span.type_name is some(name) and samples.get(name) is some(sample) and sample.value.bytes == value
}

// The link has the outcome, and the samples at `indexes`.
spec fn would_do(
  template: Template,
  app: App,
  samples: Samples,
  outcome: Outcome,
  indexes: [Size],
  link: [u8],
) -> Bool {
  shows(template.spans, 0, samples, indexes, link) and happens_to(template, app, outcome, link)
}

// The example shows the samples at `indexes`, no link with the outcome could show another as well,
// and no shorter one shows these. If it shows none, it's the outcome's own link.
spec fn is_best(
  template: Template,
  app: App,
  samples: Samples,
  outcome: Outcome,
  indexes: [Size],
  example: [u8],
) -> Bool {
  would_do(template, app, samples, outcome, indexes, example)
    and (every index, span in template.spans {
      if indexes.has(index) or not has_sample(span, samples) {
        true
      } else {
        every link: [u8] {
          not would_do(template, app, samples, outcome, indexes + [index], link)
        }
      }
    })
    and if indexes.is_empty() {
      example == outcome.link
    } else {
      every link: [u8] {
        not would_do(template, app, samples, outcome, indexes, link) or example.size <= link.size
      }
    }
}

// The outcomes of a template, by which of its spans were filled with their samples.
type Searches = Map<List<Size>, List<Outcome>>

// Returns the same outcomes, with links that show the samples wherever they can.
pub fn with_samples(
  outcomes: [Outcome],
  template: Template,
  app_index: Size,
  edit finder: Finder,
) -> List<Outcome> {
  spec app = (old finder).release.apps[app_index]
  spec samples = (old finder).release.samples
  proved require app_index < finder.release.apps.size
  proved require every outcome in outcomes { is_real(template, app, outcome) }
  claim result.size == outcomes.size
  claim every at, example in result {
    any indexes: [Size] {
      is_best(template, app, samples, outcomes[at], indexes, example.link)
    }
  }

  // A sample never makes an example untrue, or turns it into an example of something else.
  claim every at, example in result {
    is_real(template, app, example) and example.pairing() == outcomes[at].pairing()
  }

  claim if samples.is_empty() { result == outcomes }

  var searches = Searches(), examples = List<Outcome>()
  for done, outcome in outcomes {
    invariant examples.size == done and are_searches(template, app, samples, searches)

    examples.push(example_of(outcome, template, app_index, edit searches, edit finder))
  }

  examples
}

// From left to right, fills each blank whose sample still lets the outcome happen.
fn example_of(
  outcome: Outcome,
  template: Template,
  app_index: Size,
  edit searches: Searches,
  edit finder: Finder,
) -> Outcome {
  spec app = (old finder).release.apps[app_index]
  spec samples = (old finder).release.samples
  proved require app_index < finder.release.apps.size
  proved require is_real(template, app, outcome), are_searches(template, app, samples, searches)
  claim are_searches(template, app, samples, searches)
  claim is_real(template, app, result) and result.pairing() == outcome.pairing()
  claim any indexes: [Size] {
    is_best(template, app, samples, outcome, indexes, result.link)
  }

  claim if samples.is_empty() { result == outcome }

  var example = outcome, filled = List<Size>()
  proof filling_fits(template.spans, template.spans, 0, samples, filled, outcome.link)
  for index, span in template.spans {
    invariant are_searches(template, app, samples, searches)
    invariant is_real(template, app, example) and example.pairing() == outcome.pairing()
    invariant every at in filled { at < index and has_sample(template.spans[at], samples) }
    invariant would_do(template, app, samples, outcome, filled, example.link)
    invariant if filled.is_empty() {
      example == outcome
    } else {
      every link: [u8] {
        not would_do(template, app, samples, outcome, filled, link)
          or example.link.size <= link.size
      }
    }

    invariant are_ruled_out(template, app, samples, outcome, filled, index)

    if sample_for(span, finder.release.samples) is none { continue }
    tried = filled + [index]
    if not searches.has(tried) {
      searches[tried] = search(template, app_index, tried, edit finder)
    }

    found = searches[tried]
    prove is_search(template, app, samples, tried, found)
    proof pairing_settles_outcome(template, app, samples, tried, found, outcome)
    example = found.first_where(other => other.pairing() == outcome.pairing()) else continue
    proof more_samples_rule_out_more(template, app, samples, outcome, filled, index)
    filled = tried
  }

  prove is_best(template, app, samples, outcome, filled, example.link)
  example
}

fn sample_for(span: Span, samples: Samples) -> read Sample? { samples.get(try span.type_name) }

// Returns the outcomes of the template's links that have samples in the spans at `indexes`.
fn search(
  template: Template,
  app_index: Size,
  indexes: [Size],
  edit finder: Finder,
) -> List<Outcome> {
  spec app = (old finder).release.apps[app_index]
  spec samples = (old finder).release.samples
  proved require app_index < finder.release.apps.size
  proved require every index in indexes {
    index < template.spans.size and has_sample(template.spans[index], samples)
  }

  claim is_search(template, app, samples, indexes, result)

  spans = List.filled_by(template.spans.size, index => {
    span = template.spans[index]
    if indexes.has(index) { sample_span(span, finder.release.samples) } else { span }
  })

  var filled = Template(template.address, template.line, spans)
  filled.screens = template.screens
  prove every link: [u8] {
    produces(filled, link) == shows(template.spans, 0, samples, indexes, link)
      and (not produces(filled, link) or produces(template, link))
  } by {
    filling_fits(template.spans, spans, 0, samples, indexes, link)
    filling_fits(template.spans, template.spans, 0, samples, [], link)
    fewer_are_shown(template.spans, 0, samples, indexes, [], link)
  }

  finder.outcomes(filled, app_index)
}

fn sample_span(blank: Span, samples: Samples) -> Span {
  claim every value: [u8] {
    fits(result.shape, value) == (fits(blank.shape, value) and is_sample(blank, samples, value))
  }

  sample = sample_for(blank, samples) else panic("only a blank with a sample is filled")
  if sample.shape != blank.shape { panic("a type's name always stands for one shape") }
  Span { shape: [:literal(sample.value)] }
}

// Why a search of a filled template covers just the template's links that show those samples.
part of sampling

spec fn is_search(
  template: Template,
  app: App,
  samples: Samples,
  indexes: [Size],
  found: [Outcome],
) -> Bool {
  are_different(found)
    and (every outcome in found {
      is_real(template, app, outcome) and shows(template.spans, 0, samples, indexes, outcome.link)
    })
    and every link: [u8] {
      not shows(template.spans, 0, samples, indexes, link) or any outcome in found {
        happens_to(template, app, outcome, link) and outcome.link.size <= link.size
      }
    }
}

spec fn are_searches(template: Template, app: App, samples: Samples, searches: Searches) -> Bool {
  every indexes, found in searches { is_search(template, app, samples, indexes, found) }
}

// None of the first `count` spans could show its sample along with those at `indexes`.
spec fn are_ruled_out(
  template: Template,
  app: App,
  samples: Samples,
  outcome: Outcome,
  indexes: [Size],
  count: Size,
) -> Bool {
  count <= template.spans.size and every index in 0..count {
    indexes.has(index) or not has_sample(template.spans[index], samples) or every link: [u8] {
      not would_do(template, app, samples, outcome, indexes + [index], link)
    }
  }
}

spec fn fit_in_turn(front: [Piece], back: [Piece], link: [u8]) -> Bool {
  any cut in 0..=link.size { fits(front, link[..cut]) and fits(back, link[cut..]) }
}

proof fn joined_shapes_fit_in_turn(front: [Piece], back: [Piece], link: [u8]) {
  claim fits(front + back, link) == fit_in_turn(front, back, link)

  if front.is_empty() { return }

  prove every cut in 0..=link.size {
    fits(front[1..] + back, link[cut..]) == fit_in_turn(front[1..], back, link[cut..])
  } by {
    joined_shapes_fit_in_turn(front[1..], back, link[cut..])
  }

  cuts_regroup(front, back, link)
}

// It makes no difference which of a link's two cuts is chosen first.
proof fn cuts_regroup(front: [Piece], back: [Piece], link: [u8]) {
  require front.size > 0
  claim fit_in_turn(front, back, link) == any cut in 0..=link.size {
    fits_piece(front[0], link[..cut]) and fit_in_turn(front[1..], back, link[cut..])
  }
}

// `filled` is `spans`, with those at `indexes` narrowed to their samples.
spec fn is_filling(spans: [Span], filled: [Span], samples: Samples, indexes: [Size]) -> Bool {
  filled.size == spans.size and every index, span in spans {
    every value: [u8] {
      fits(filled[index].shape, value)
        == (fits(span.shape, value) and (not indexes.has(index) or is_sample(span, samples, value)))
    }
  }
}

proof fn filling_fits(
  spans: [Span],
  filled: [Span],
  first: Size,
  samples: Samples,
  indexes: [Size],
  link: [u8],
) {
  require first <= spans.size, is_filling(spans, filled, samples, indexes)
  claim fits(filled[first..].flat_map(span => span.shape), link)
    == shows(spans, first, samples, indexes, link)
  decreases spans.size - first

  if first == spans.size { return }
  rest = filled[first + 1..].flat_map(span => span.shape)
  joined_shapes_fit_in_turn(filled[first].shape, rest, link)
  prove every cut in 0..=link.size {
    fits(rest, link[cut..]) == shows(spans, first + 1, samples, indexes, link[cut..])
  } by {
    filling_fits(spans, filled, first + 1, samples, indexes, link[cut..])
  }
}

proof fn fewer_are_shown(
  spans: [Span],
  first: Size,
  samples: Samples,
  more: [Size],
  fewer: [Size],
  link: [u8],
) {
  require every index in fewer { more.has(index) }
  claim if shows(spans, first, samples, more, link) { shows(spans, first, samples, fewer, link) }
  decreases spans.size - first

  if first >= spans.size { return }
  prove every cut in 0..=link.size {
    if shows(spans, first + 1, samples, more, link[cut..]) {
      shows(spans, first + 1, samples, fewer, link[cut..])
    }
  } by {
    fewer_are_shown(spans, first + 1, samples, more, fewer, link[cut..])
  }
}

proof fn more_samples_rule_out_more(
  template: Template,
  app: App,
  samples: Samples,
  outcome: Outcome,
  indexes: [Size],
  next: Size,
) {
  require next < template.spans.size, are_ruled_out(template, app, samples, outcome, indexes, next)
  claim are_ruled_out(template, app, samples, outcome, indexes + [next], next + 1)

  prove every index in 0..next {
    every link: [u8] {
      if shows(template.spans, 0, samples, indexes + [next] + [index], link) {
        shows(template.spans, 0, samples, indexes + [index], link)
      }
    }
  } by {
    fewer_are_shown(template.spans, 0, samples, indexes + [next] + [index], indexes + [index], link)
  }
}

// A link has only one pairing, so the search's outcome with that pairing is the one that covers it.
proof fn pairing_settles_outcome(
  template: Template,
  app: App,
  samples: Samples,
  indexes: [Size],
  found: [Outcome],
  outcome: Outcome,
) {
  require is_search(template, app, samples, indexes, found)
  claim every link: [u8] {
    if would_do(template, app, samples, outcome, indexes, link) {
      (any other in found { other.pairing() == outcome.pairing() }) and every other in found {
        other.pairing() != outcome.pairing() or other.link.size <= link.size
      }
    }
  }
}

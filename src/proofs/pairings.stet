// Why a search for each pairing finds every outcome: each link has a pairing, and it has a given
// one just when both patterns match it and none of their rivals does.
part of pairings

spec fn has_this_pairing(
  template: Template,
  app: App,
  link: [u8],
  winner: Size?,
  intended: Size?,
) -> Bool {
  produces(template, link)
    and is_winner(app, link, winner)
    and is_intended(template, app, link, intended)
}

spec fn are_sound(template: Template, app: App, found: [Outcome]) -> Bool {
  are_different(found) and every outcome in found { is_real(template, app, outcome) }
}

// If any link has the pairing, then so does an outcome, with a link that's no longer.
spec fn has_pairing(
  template: Template,
  app: App,
  found: [Outcome],
  winner: Size?,
  intended: Size?,
) -> Bool {
  every link: [u8] {
    not has_this_pairing(template, app, link, winner, intended) or any outcome in found {
      outcome.winner == winner and outcome.intended == intended and outcome.link.size <= link.size
    }
  }
}

spec fn has_winner(template: Template, app: App, found: [Outcome], winner: Size) -> Bool {
  has_pairing(template, app, found, winner, none) and every intended in 0..app.patterns.size {
    has_pairing(template, app, found, winner, intended)
  }
}

spec fn always_has_intended(template: Template, app: App) -> Bool {
  every link: [u8] {
    not (produces(template, link) and is_intended(template, app, link, none))
  }
}

spec fn is_below(index: Size?, end: Int) -> Bool {
  if index is some(at) { at < end } else { true }
}

spec fn matches_at(app: App, index: Size?, link: [u8]) -> Bool {
  at = index else return true
  at < app.patterns.size and matches(app.patterns[at], link)
}

spec fn has_matches_of(
  links: Matcher,
  template: Template,
  app: App,
  winner: Size?,
  intended: Size?,
) -> Bool {
  every link: [u8] {
    links.accepts(link)
      == (produces(template, link)
        and matches_at(app, winner, link)
        and matches_at(app, intended, link))
  }
}

spec fn is_right_at(template: Template, app: App, index: Size) -> Bool {
  index < app.patterns.size and template.screens.has(app.patterns[index].screen)
}

// A right winner is its own first right pattern. A wrong one has a later one, or none.
spec fn can_pair(template: Template, app: App, winner: Size?, intended: Size?) -> Bool {
  first = winner else return intended is none
  if is_right_at(template, app, first) { return intended == first }
  if intended is some(later) { first < later and is_right_at(template, app, later) } else { true }
}

// `rivals` has the goals of just the patterns that are rivals.
spec fn are_rivals(
  rivals: [List<Goal>],
  template: Template,
  app: App,
  winner: Size?,
  intended: Size?,
) -> Bool {
  (every index, pattern in app.patterns {
    not is_rival(template, pattern, index, winner, intended) or rivals.has(pattern.goals)
  })
    and every goals in rivals {
      any index, pattern in app.patterns {
        is_rival(template, pattern, index, winner, intended) and pattern.goals == goals
      }
    }
}

proof fn link_has_an_outcome(template: Template, app: App, found: [Outcome], link: [u8]) {
  require produces(template, link), has_pairing(template, app, found, none, none)
  require every winner in 0..app.patterns.size { has_winner(template, app, found, winner) }
  claim any outcome in found {
    happens_to(template, app, outcome, link) and outcome.link.size <= link.size
  }

  winner = app.patterns.find_where(pattern => matches(pattern, link))
  intended = app.patterns.find_where(pattern => would_be_right(template, pattern, link))
  prove has_pairing(template, app, found, winner, intended)
}

proof fn every_pairing_is_complete(template: Template, app: App, found: [Outcome]) {
  require has_pairing(template, app, found, none, none)
  require every winner in 0..app.patterns.size { has_winner(template, app, found, winner) }
  claim are_complete(template, app, found)

  prove every link: [u8] {
    if produces(template, link) {
      any outcome in found {
        happens_to(template, app, outcome, link) and outcome.link.size <= link.size
      }
    }
  } by {
    link_has_an_outcome(template, app, found, link)
  }
}

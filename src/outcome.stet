// What can happen to a template's links in an app, and how a search's examples tell that.
import ./contest { are_contenders }
import ./example { Example, are_shortest_first }
import ./matcher { Goal }
import ./release { App, Template }
import ./rules { is_intended, is_winner, matches, opens_right_screen, produces, would_be_right }

// One thing that can happen to a template's links in an app, with a link that it happens to.
pub data Outcome {
  link: List<u8>,
  winner: Size?,    // the index of the first pattern that matches
  intended: Size?,  // and of the first one that matches and opens a right screen
}

pub fn Outcome.is_failure(self) -> Bool { @winner is none or @winner != @intended }

pub fn Outcome.pairing(self) -> (Size?, Size?) { (@winner, @intended) }

// `link` has the outcome's winner, and its first right pattern.
pub spec fn happens_to(template: Template, app: App, outcome: Outcome, link: [u8]) -> Bool {
  is_winner(app, link, outcome.winner) and is_intended(template, app, link, outcome.intended)
}

// The link is one of the template's, and all that the outcome says of it is true.
pub spec fn is_real(template: Template, app: App, outcome: Outcome) -> Bool {
  produces(template, outcome.link)
    and happens_to(template, app, outcome, outcome.link)
    and outcome.is_failure() == not opens_right_screen(template, app, outcome.link)
    and if outcome.intended is some(index) {
      outcome.winner is some(winner) and winner <= index
    } else {
      true
    }
}

// Whatever happens to a link of the template, an outcome says so, with a link that's no longer.
pub spec fn are_complete(template: Template, app: App, outcomes: [Outcome]) -> Bool {
  every link: [u8] {
    if produces(template, link) {
      any outcome in outcomes {
        happens_to(template, app, outcome, link) and outcome.link.size <= link.size
      }
    }
  }
}

pub spec fn are_different(outcomes: [Outcome]) -> Bool {
  every j in 0..outcomes.size {
    every i in 0..j {
      outcomes[i].winner != outcomes[j].winner or outcomes[i].intended != outcomes[j].intended
    }
  }
}

// Each outcome that can happen is there once, with a shortest link, and no other is.
pub spec fn are_outcomes_of(template: Template, app: App, outcomes: [Outcome]) -> Bool {
  (every outcome in outcomes { is_real(template, app, outcome) })
    and are_complete(template, app, outcomes)
    and are_different(outcomes)
}

// The goals tell which of the app's patterns match the link.
pub spec fn describes(goals: [Goal], app: App, link: [u8]) -> Bool {
  every pattern in app.patterns {
    matches(pattern, link) == every goal in pattern.goals { goals.has(goal) }
  }
}

// Each example is real, and each link matches the same patterns as one that's no longer.
pub spec fn serve(examples: [Example], template: Template, app: App) -> Bool {
  are_shortest_first(examples)
    and (every example in examples {
      produces(template, example.link) and describes(example.goals, app, example.link)
    })
    and every link: [u8] {
      not produces(template, link) or any example in examples {
        describes(example.goals, app, link) and example.link.size <= link.size
      }
    }
}

// The outcome happens to every link that these goals describe.
spec fn stands_for(template: Template, app: App, outcome: Outcome, goals: [Goal]) -> Bool {
  every link: [u8] {
    if describes(goals, app, link) { happens_to(template, app, outcome, link) }
  }
}

// Returns each different outcome of the examples, with the first link that has it.
pub fn outcomes_from(
  examples: [Example],
  template: Template,
  app: App,
  contenders: [Size],
) -> List<Outcome> {
  proved require serve(examples, template, app), are_contenders(contenders, template, app)
  claim are_outcomes_of(template, app, result)

  var found = List<Outcome>()
  for done, example in examples {
    invariant every earlier in examples[..done] {
      any outcome in found {
        stands_for(template, app, outcome, earlier.goals) and outcome.link.size <= earlier.link.size
      }
    }

    invariant every outcome in found {
      every later in done..examples.size { outcome.link.size <= examples[later].link.size }
    }

    outcome = outcome_of(example, template, app, contenders)
    if not found.any(
      known => known.winner == outcome.winner and known.intended == outcome.intended
    ) {
      found.push(outcome)
    }
  }

  found
}

fn outcome_of(example: Example, template: Template, app: App, contenders: [Size]) -> Outcome {
  proved require produces(template, example.link),
    describes(example.goals, app, example.link),
    are_contenders(contenders, template, app)
  claim result.link == example.link and is_real(template, app, result)
  claim stands_for(template, app, result, example.goals)

  var winner: Size? = none
  for done, index in contenders {
    invariant every earlier in contenders[..done] {
      not would_be_right(template, app.patterns[earlier], example.link)
        and (winner is not none or not matches(app.patterns[earlier], example.link))
    }

    invariant winner is none or is_winner(app, example.link, winner)

    pattern = app.patterns[index]
    if not pattern.is_met(goal => example.goals.has(goal)) { continue }

    // Only a contender can match, so no earlier pattern has been overlooked.
    prove every earlier in 0..index {
      not matches(app.patterns[earlier], example.link) or contenders[..done].has(earlier)
    }

    if winner is none { winner = index }
    if template.screens.has(pattern.screen) {
      return Outcome { link: example.link, winner, intended: index }
    }
  }

  Outcome { link: example.link, winner, intended: none }
}

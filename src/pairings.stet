// Finds a template's outcomes with a search for each pairing of a winner and a first right pattern.
// That's more work than one search for all of them, but it doesn't double with each competing
// pattern, or with each character of an id that could start in several places.
import ./alphabet
import ./check { Outcome }
import ./escape
import ./matcher { Goal, Matcher }
import ./overlap { Overlap }
import ./release { App, Pattern, Template }

// Returns each different outcome once, with its shortest link, shortest first.
pub fn outcomes(template: Template, app: App) -> List<Outcome> {
  overlap = Overlap(template.matcher, app.matcher)
  var found = outcome_among(template.matcher, template, app, none, none)
  for winner in capturing(overlap, app) {
    captured = overlap.narrowed(app.matcher, app.patterns[winner].goals)
    found.append(outcomes_won_by(winner, captured, template, app))
  }

  found.sorted_by(outcome => alphabet.rank(outcome.link))
}

// Returns the indexes of the patterns that may match some of the links.
fn capturing(overlap: Overlap, app: App) -> List<Size> {
  reached = overlap.goals()
  var indexes = List<Size>()
  for index, pattern in app.patterns {
    if pattern.goals.all(goal => reached.has(goal)) { indexes.push(index) }
  }

  indexes
}

// `captured` has the template's links that the pattern at `winner` matches.
fn outcomes_won_by(winner: Size, captured: Matcher, template: Template, app: App) -> List<Outcome> {
  if is_right_pattern(template, app.patterns[winner]) {
    return outcome_among(captured, template, app, winner, winner)
  }

  overlap = Overlap(captured, app.matcher)
  var found = outcome_among(captured, template, app, winner, none)
  for intended in capturing(overlap, app) {
    if intended > winner and is_right_pattern(template, app.patterns[intended]) {
      stolen = overlap.narrowed(app.matcher, app.patterns[intended].goals)
      found.append(outcome_among(stolen, template, app, winner, intended))
    }
  }

  found
}

// `links` has the template's links that both patterns match. The outcome happens to those of them
// that escape every pattern before the winner, and every right one before the intended one.
fn outcome_among(
  links: Matcher,
  template: Template,
  app: App,
  winner: Size?,
  intended: Size?,
) -> List<Outcome> {
  var rivals = List<List<Goal>>()
  for index, pattern in app.patterns {
    if comes_before(index, winner)
        or (comes_before(index, intended) and is_right_pattern(template, pattern)) {
      rivals.push(pattern.goals)
    }
  }

  link = escape.escaping_link(links, app.matcher, rivals) else return []
  [Outcome { link, winner, intended }]
}

fn comes_before(index: Size, other: Size?) -> Bool {
  if other is some(at) { index < at } else { true }
}

fn is_right_pattern(template: Template, pattern: Pattern) -> Bool {
  template.screens.has(pattern.screen)
}

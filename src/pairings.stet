// Finds a template's outcomes with a search for each pairing of a winner and a first right pattern.
// That's more work than one search for all of them, but it doesn't double with each competing
// pattern, or with each character of an id that could start in several places.
import ./alphabet
import ./contest { Contest }
import ./escape { escapes }
import ./matcher { Goal, Matcher }
import ./outcome { Outcome, are_complete, are_different, are_outcomes_of, happens_to, is_real }
import ./overlap { Overlap, reaching }
import ./release { App, Pattern, Template }
import ./rules { is_intended, is_winner, matches, produces, would_be_right }

part proofs/pairings

// Returns each different outcome once, with its shortest link, shortest first. As it goes, it tells
// `spend` about how many nodes it has looked at, and stops if that fails.
pub fn outcomes<E>(
  template: Template,
  app: App,
  contest: Contest,
  spend: fn(Int) fails E,
) -> List<Outcome> {
  proved require contest.is_of(template, app)
  claim if succeeds { are_outcomes_of(template, app, result) }

  overlap = Overlap(contest.links, contest.patterns)
  reached = overlap.goals()
  may_miss = can_miss_right_patterns(template, app, contest, spend)
  var found = List<Outcome>()
  if may_miss {
    found = outcome_among(contest.links, template, app, none, none, contest, spend)
  }

  for winner, pattern in app.patterns {
    invariant are_sound(template, app, found) and has_pairing(template, app, found, none, none)
    invariant every outcome in found { is_below(outcome.winner, winner) }
    invariant every earlier in 0..winner { has_winner(template, app, found, earlier) }

    if not pattern.is_met(goal => reached.has(goal)) { continue }
    captured = overlap.narrowed(contest.patterns, pattern.goals)
    spec before = found
    found.append(outcomes_won_by(winner, captured, may_miss, template, app, contest, spend))

    // Adding outcomes loses none of the earlier winners'. This makes the proof much quicker.
    prove every outcome in before { found.has(outcome) }
    prove every earlier in 0..winner { has_winner(template, app, found, earlier) }
    prove has_winner(template, app, found, winner)
  }

  proof every_pairing_is_complete(template, app, found)
  in_order(found)
}

// Whether some link matches no right pattern. Usually none does, and it's far quicker to show that
// once, without the wrong patterns, than for each winner.
fn can_miss_right_patterns<E>(
  template: Template,
  app: App,
  contest: Contest,
  spend: fn(Int) fails E,
) -> Bool {
  proved require contest.is_of(template, app)
  claim if succeeds { result or always_has_intended(template, app) }

  right = rivals_of(template, app, 0, none)
  patterns = reaching(contest.patterns, right.flat_map(goals => goals))
  prove every link: [u8] {
    if produces(template, link) and is_intended(template, app, link, none) {
      escapes(contest.links, patterns, right, link)
    }
  }

  escape.escaping_link(contest.links, patterns, right, spend) is not none
}

fn in_order(found: [Outcome]) -> List<Outcome> {
  claim every outcome in result { found.has(outcome) }
  claim every outcome in found { result.has(outcome) }
  claim if are_different(found) { are_different(result) }

  found.sorted_by(outcome => alphabet.rank(outcome.link))
}

// `captured` has the template's links that the pattern at `winner` matches.
fn outcomes_won_by<E>(
  winner: Size,
  captured: Matcher,
  may_miss: Bool,
  template: Template,
  app: App,
  contest: Contest,
  spend: fn(Int) fails E,
) -> List<Outcome> {
  proved require contest.is_of(template, app)
  proved require winner < app.patterns.size, has_matches_of(captured, template, app, winner, none)
  proved require may_miss or always_has_intended(template, app)
  claim if succeeds {
    are_sound(template, app, result)
      and has_winner(template, app, result, winner)
      and every outcome in result { outcome.winner == winner }
  }

  if is_right_pattern(template, app.patterns[winner]) {
    return outcome_among(captured, template, app, winner, winner, contest, spend)
  }

  overlap = Overlap(captured, contest.patterns)
  reached = overlap.goals()
  var found = List<Outcome>()
  if may_miss {
    found = outcome_among(captured, template, app, winner, none, contest, spend)
  }

  for intended, pattern in app.patterns {
    invariant are_sound(template, app, found) and has_pairing(template, app, found, winner, none)
    invariant every outcome in found {
      outcome.winner == winner and is_below(outcome.intended, intended)
    }

    invariant every earlier in 0..intended { has_pairing(template, app, found, winner, earlier) }

    if intended <= winner or not is_right_pattern(template, pattern) { continue }
    if not pattern.is_met(goal => reached.has(goal)) { continue }
    stolen = overlap.narrowed(contest.patterns, pattern.goals)
    found.append(outcome_among(stolen, template, app, winner, intended, contest, spend))
  }

  found
}

// Returns the pairing's outcome, or an empty list if it happens to no link. `links` has the
// template's links that both of its patterns match.
fn outcome_among<E>(
  links: Matcher,
  template: Template,
  app: App,
  winner: Size?,
  intended: Size?,
  contest: Contest,
  spend: fn(Int) fails E,
) -> List<Outcome> {
  proved require contest.is_of(template, app)
  proved require can_pair(template, app, winner, intended),
    has_matches_of(links, template, app, winner, intended)
  claim if succeeds {
    are_sound(template, app, result)
      and has_pairing(template, app, result, winner, intended)
      and every outcome in result { outcome.winner == winner and outcome.intended == intended }
  }

  rivals = rivals_of(template, app, winner, intended)

  // Of these links, just those that escape the rivals have the pairing.
  prove every link: [u8] {
    escapes(links, contest.patterns, rivals, link)
      == has_this_pairing(template, app, link, winner, intended)
  }

  spend(links.nodes.size)  // for narrowing the links
  link = escape.escaping_link(links, contest.patterns, rivals, spend) else return []
  [Outcome { link, winner, intended }]
}

// Returns the goals of each pattern that would spoil the pairing if it matched.
fn rivals_of(template: Template, app: App, winner: Size?, intended: Size?) -> List<List<Goal>> {
  claim are_rivals(result, template, app, winner, intended)

  var rivals = List<List<Goal>>()
  for index, pattern in app.patterns {
    if is_rival(template, pattern, index, winner, intended) { rivals.push(pattern.goals) }
  }

  rivals
}

fn is_rival(
  template: Template,
  pattern: Pattern,
  index: Size,
  winner: Size?,
  intended: Size?,
) -> Bool {
  comes_before(index, winner)
    or (comes_before(index, intended) and is_right_pattern(template, pattern))
}

fn comes_before(index: Size, other: Size?) -> Bool {
  if other is some(at) { index < at } else { true }
}

fn is_right_pattern(template: Template, pattern: Pattern) -> Bool {
  template.screens.has(pattern.screen)
}

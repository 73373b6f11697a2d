// Works out where a template's links end up on each version, and who is exposed to a failure.
import ./catalog { Catalog }
import ./contest { Contest, are_contenders, contenders_in, goals_say_what_matches }
import ./matcher { Goal }
import ./pairings
import ./release { App, Link, Pattern, Template }
import ./search { Example, Search }
import ./shapes { Shape }
import ./survey { Survey, are_examples, are_shortest_first, fits_just }
import ./versions { Condition, Version, is_excluded, is_sent_to }
import ./rules {
  can_fail, exposed_users, is_intended, is_winner, matches, opens_right_screen, produces,
  reached_users, would_be_right,
}

part proofs/check

// One thing that can happen to a template's links in an app, with a link that it happens to.
pub data Outcome {
  link: List<u8>,
  winner: Size?,    // the index of the first pattern that matches
  intended: Size?,  // and of the first one that matches and opens a right screen
}

// `left_out` has the other versions that are in use. `outcomes` is empty if there are no
// recipients.
pub data AppVerdict { recipients: List<Version>, left_out: List<Version>, outcomes: List<Outcome> }

// `apps` has an item for each of the release's apps, in order.
pub data Verdict { apps: List<AppVerdict>, reached_users: Int, exposed_users: Int }

pub fn Outcome.is_failure(self) -> Bool { @winner is none or @winner != @intended }

pub fn Outcome.pairing(self) -> (Size?, Size?) { (@winner, @intended) }

pub fn AppVerdict.has_failure(self) -> Bool { @outcomes.any(outcome => outcome.is_failure()) }

pub fn AppVerdict.users(self) -> Int { @recipients.sum(version => version.users) }

// `link` has the outcome's winner, and its first right pattern.
pub spec fn happens_to(template: Template, app: App, outcome: Outcome, link: [u8]) -> Bool {
  is_winner(app, link, outcome.winner) and is_intended(template, app, link, outcome.intended)
}

// The link is one of the template's, and all that the outcome says of it is true.
pub spec fn is_real(template: Template, app: App, outcome: Outcome) -> Bool {
  produces(template, outcome.link)
    and happens_to(template, app, outcome, outcome.link)
    and outcome.is_failure() == not opens_right_screen(template, app, outcome.link)
    and if outcome.intended is some(index) {
      outcome.winner is some(winner) and winner <= index
    } else {
      true
    }
}

// Whatever happens to a link of the template, an outcome says so, with a link that's no longer.
pub spec fn are_complete(template: Template, app: App, outcomes: [Outcome]) -> Bool {
  every link: [u8] {
    if produces(template, link) {
      any outcome in outcomes {
        happens_to(template, app, outcome, link) and outcome.link.size <= link.size
      }
    }
  }
}

pub spec fn are_different(outcomes: [Outcome]) -> Bool {
  every j in 0..outcomes.size {
    every i in 0..j {
      outcomes[i].winner != outcomes[j].winner or outcomes[i].intended != outcomes[j].intended
    }
  }
}

pub spec fn is_right(link: Link, app: App, verdict: AppVerdict) -> Bool {
  verdict.recipients == app.versions.filter(
    version => version.users > 0 and not is_excluded(version, link.conditions)
  )
    and verdict.left_out
      == app.versions.filter(version => version.users > 0 and is_excluded(version, link.conditions))
    and (every outcome in verdict.outcomes { is_real(link.template, app, outcome) })
    and are_different(verdict.outcomes)
    and if verdict.recipients.is_empty() {
      verdict.outcomes.is_empty()
    } else {
      verdict.outcomes.size > 0 and are_complete(link.template, app, verdict.outcomes)
    }
}

pub fn check_link(link: Link, apps: [App], catalog: Catalog) -> Verdict {
  proved require every app in apps { app.is_in(catalog.shapes) }
  claim result.apps.size == apps.size
  claim every index, app in apps { is_right(link, app, result.apps[index]) }
  claim result.reached_users == apps.sum(app => reached_users(link, app))
  claim result.exposed_users == apps.sum(app => exposed_users(link, app))

  // Nobody who isn't sent the link is blamed, and no more people are exposed than are sent it.
  claim every verdict in result.apps {
    every version in verdict.recipients { not is_excluded(version, link.conditions) }
  }

  claim 0 <= result.exposed_users <= result.reached_users

  // A link is never written off as reaching nobody while someone is sent it.
  claim (result.reached_users == 0) == every app in apps {
    every version in app.versions { version.users == 0 or is_excluded(version, link.conditions) }
  } by {
    no_users_means_no_recipients(link, apps)
  }

  // No version in use goes unmentioned, or is said both to get the link and not to.
  claim every index, app in apps {
    every version in app.versions {
      Int(result.apps[index].recipients.has(version))
          + Int(result.apps[index].left_out.has(version))
        == Int(version.users > 0)
    }
  }

  // An app with no patterns never passes a link that it's sent.
  claim every index, app in apps {
    if app.patterns.is_empty() and result.apps[index].recipients.size > 0 {
      result.apps[index].has_failure()
    }
  }

  sent_count =
    apps.count(app => app.versions.any(version => is_recipient(version, link.conditions)))
  survey = Survey(link.template.shape, catalog, sent_count)
  verdicts = apps.map(app => check_app(link, app, survey, catalog))
  Verdict {
    apps: verdicts,
    reached_users: verdicts.sum(verdict => verdict.users()),
    exposed_users: verdicts.sum(verdict => if verdict.has_failure() { verdict.users() } else { 0 }),
  }
}

fn check_app(link: Link, app: App, survey: Survey, catalog: Catalog) -> AppVerdict {
  proved require app.is_in(catalog.shapes), survey.is_of(link.template.shape, catalog.shapes)
  claim is_right(link, app, result)
  claim reached_users(link, app) == result.recipients.sum(version => version.users)
  claim exposed_users(link, app)
    == if result.has_failure() { result.recipients.sum(version => version.users) } else { 0 }

  claim if app.patterns.is_empty() and result.recipients.size > 0 { result.has_failure() } by {
    // With no pattern to win, any outcome is a failure.
    prove result.outcomes.size > 0 and result.outcomes[0].winner is none
  }

  recipients = app.versions.filter(version => is_recipient(version, link.conditions))
  AppVerdict {
    recipients,
    left_out: app.versions.filter(version => is_left_out(version, link.conditions)),
    outcomes: if recipients.is_empty() {
      []
    } else {
      outcomes(link.template, app, survey, catalog)
    },
  }
}

// A version with no users is no longer in use.
fn is_recipient(version: Version, conditions: [Condition]) -> Bool {
  version.users > 0 and is_sent_to(version, conditions)
}

fn is_left_out(version: Version, conditions: [Condition]) -> Bool {
  version.users > 0 and not is_sent_to(version, conditions)
}

// Returns each different outcome once, with its shortest link.
pub fn outcomes(template: Template, app: App, survey: Survey, catalog: Catalog) -> List<Outcome> {
  proved require app.is_in(catalog.shapes), survey.is_of(template.shape, catalog.shapes)
  claim every outcome in result { is_real(template, app, outcome) }
  claim are_complete(template, app, result)
  claim are_different(result) and result.size > 0
  claim result.any(outcome => outcome.is_failure()) == can_fail(template, app)

  contenders =
    contenders_in(app, proof_only(template), survey.candidates, proof_only(catalog.shapes))
  found = if survey.examples is some(examples) {
    proof survey_serves_app(examples, template, app, catalog.shapes)
    outcomes_from(examples, template, app, contenders)
  } else {
    search_app(template, app, contenders, catalog)
  }

  // With no outcome, the template would pass on any app.
  if found.is_empty() { panic("every blank has a value, so a template has a link") }
  found
}

fn search_app(template: Template, app: App, contenders: [Size], catalog: Catalog) -> List<Outcome> {
  proved require app.is_in(catalog.shapes), are_contenders(contenders, template, app)
  claim every outcome in result { is_real(template, app, outcome) }
  claim are_complete(template, app, result) and are_different(result)

  contest = Contest(template, app, contenders, catalog)
  var search = Search(contest.links, contest.patterns)
  while not search.is_finished() and search.visit_count() <= head_start(contest) { search.step() }
  if race(edit search, template, app, contest, max_search_memory) is some(found) { return found }
  examples = search.examples()
  proof contest_describes_links(contest, template, app)
  outcomes_from(examples, template, app, contenders)
}

// One search for all outcomes is much the quickest, unless its visits multiply. Two long blanks can
// need a visit for each two of their lengths, so it makes that many before it has to share its
// time. This only affects speed.
fn head_start(contest: Contest) -> Int { min(contest.links.nodes.size, 400).pow(2) }

// Past this, the search for all outcomes stops, so that it can't starve the other way of memory.
const max_search_memory = 2 << 30

type Overtaken {}

// Either way of searching can take a second where the other takes hours, and nothing tells which
// beforehand. So this searches for each pairing, and in turns lets `search` do as much work.
// Returns none if `search` finishes first.
pub fn race(
  edit search: Search,
  template: Template,
  app: App,
  contest: Contest,
  max_memory: Int,
) -> List<Outcome>? {
  proved require contest.is_of(template, app)
  claim search.template == old search.template and search.patterns == old search.patterns
  claim if result is some(found) {
    (every outcome in found { is_real(template, app, outcome) })
      and are_complete(template, app, found)
      and are_different(found)
  } else {
    search.is_finished()
  }

  if search.is_finished() { return none }
  var allowed_work = search.work
  pairings.outcomes(template, app, contest, work => {
    invariant not search.is_finished()
    invariant search.template == old search.template and search.patterns == old search.patterns

    allowed_work += work
    while search.work < allowed_work and search.memory < max_memory {
      search.step()
      if search.is_finished() { fail Overtaken {} }
    }
  }) catch Overtaken(_) {
    return none
  }
}

pub fn outcomes_from(
  examples: [Example],
  template: Template,
  app: App,
  contenders: [Size],
) -> List<Outcome> {
  proved require serve(examples, template, app), are_contenders(contenders, template, app)
  claim every outcome in result { is_real(template, app, outcome) }
  claim are_complete(template, app, result) and are_different(result)

  var found = List<Outcome>()
  for done, example in examples {
    invariant every earlier in examples[..done] {
      any outcome in found {
        stands_for(template, app, outcome, earlier.goals) and outcome.link.size <= earlier.link.size
      }
    }

    invariant every outcome in found {
      every later in done..examples.size { outcome.link.size <= examples[later].link.size }
    }

    outcome = outcome_of(example, template, app, contenders)
    if not found.any(
      known => known.winner == outcome.winner and known.intended == outcome.intended
    ) {
      found.push(outcome)
    }
  }

  found
}

fn outcome_of(example: Example, template: Template, app: App, contenders: [Size]) -> Outcome {
  proved require produces(template, example.link),
    describes(example.goals, app, example.link),
    are_contenders(contenders, template, app)
  claim result.link == example.link and is_real(template, app, result)
  claim stands_for(template, app, result, example.goals)

  var winner: Size? = none
  for done, index in contenders {
    invariant every earlier in contenders[..done] {
      not would_be_right(template, app.patterns[earlier], example.link)
        and (winner is not none or not matches(app.patterns[earlier], example.link))
    }

    invariant winner is none or is_winner(app, example.link, winner)

    pattern = app.patterns[index]
    if not is_met(pattern, example.goals) { continue }
    prove every earlier in 0..index {
      not matches(app.patterns[earlier], example.link) or contenders[..done].has(earlier)
    }

    if winner is none { winner = index }
    if template.screens.has(pattern.screen) {
      return Outcome { link: example.link, winner, intended: index }
    }
  }

  Outcome { link: example.link, winner, intended: none }
}

fn is_met(pattern: Pattern, goals: [Goal]) -> Bool { pattern.goals.all(goal => goals.has(goal)) }

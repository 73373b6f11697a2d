// Works out where a template's links end up on each version, and who is exposed to a failure.
import ./catalog { Catalog }
import ./contest { Contest, are_contenders, contenders_in, goals_say_what_matches }
import ./matcher { Goal }
import ./outcome {
  Outcome, are_complete, are_different, are_outcomes_of, describes, is_real, outcomes_from, serve,
}
import ./pairings
import ./release { App, Link, Template }
import ./search { Example, Search }
import ./shapes { Shape }
import ./survey { Survey, are_examples, fits_just }
import ./versions { Condition, Version, is_excluded, is_sent_to }
import ./rules { can_fail, exposed_users, matches, produces, reached_users }

part proofs/check

// `left_out` has the other versions that are in use. `outcomes` is empty if there are no
// recipients.
pub data AppVerdict { recipients: List<Version>, left_out: List<Version>, outcomes: List<Outcome> }

// `apps` has an item for each of the release's apps, in order.
pub data Verdict { apps: List<AppVerdict>, reached_users: Int, exposed_users: Int }

pub fn AppVerdict.has_failure(self) -> Bool { @outcomes.any(outcome => outcome.is_failure()) }

pub fn AppVerdict.users(self) -> Int { @recipients.sum(version => version.users) }

pub spec fn is_right(link: Link, app: App, verdict: AppVerdict) -> Bool {
  verdict.recipients == app.versions.filter(
    version => version.users > 0 and not is_excluded(version, link.conditions)
  )
    and verdict.left_out
      == app.versions.filter(version => version.users > 0 and is_excluded(version, link.conditions))
    and (every outcome in verdict.outcomes { is_real(link.template, app, outcome) })
    and are_different(verdict.outcomes)
    and if verdict.recipients.is_empty() {
      verdict.outcomes.is_empty()
    } else {
      verdict.outcomes.size > 0 and are_complete(link.template, app, verdict.outcomes)
    }
}

pub fn check_link(link: Link, apps: [App], catalog: Catalog) -> Verdict {
  proved require every app in apps { app.is_in(catalog.shapes) }
  claim result.apps.size == apps.size
  claim every index, app in apps { is_right(link, app, result.apps[index]) }
  claim result.reached_users == apps.sum(app => reached_users(link, app))
  claim result.exposed_users == apps.sum(app => exposed_users(link, app))

  // Nobody who isn't sent the link is blamed, and no more people are exposed than are sent it.
  claim every verdict in result.apps {
    every version in verdict.recipients { not is_excluded(version, link.conditions) }
  }

  claim 0 <= result.exposed_users <= result.reached_users

  // A link is never written off as reaching nobody while someone is sent it.
  claim (result.reached_users == 0) == every app in apps {
    every version in app.versions { version.users == 0 or is_excluded(version, link.conditions) }
  } by {
    no_users_means_no_recipients(link, apps)
  }

  // No version in use goes unmentioned, or is said both to get the link and not to.
  claim every index, app in apps {
    every version in app.versions {
      Int(result.apps[index].recipients.has(version))
          + Int(result.apps[index].left_out.has(version))
        == Int(version.users > 0)
    }
  }

  // An app with no patterns never passes a link that it's sent.
  claim every index, app in apps {
    if app.patterns.is_empty() and result.apps[index].recipients.size > 0 {
      result.apps[index].has_failure()
    }
  }

  sent_count =
    apps.count(app => app.versions.any(version => is_recipient(version, link.conditions)))
  survey = Survey(link.template.shape, catalog, sent_count)
  verdicts = apps.map(app => check_app(link, app, survey, catalog))
  Verdict {
    apps: verdicts,
    reached_users: verdicts.sum(verdict => verdict.users()),
    exposed_users: verdicts.sum(verdict => if verdict.has_failure() { verdict.users() } else { 0 }),
  }
}

fn check_app(link: Link, app: App, survey: Survey, catalog: Catalog) -> AppVerdict {
  proved require app.is_in(catalog.shapes), survey.is_of(link.template.shape, catalog.shapes)
  claim is_right(link, app, result)
  claim reached_users(link, app) == result.recipients.sum(version => version.users)
  claim exposed_users(link, app)
    == if result.has_failure() { result.recipients.sum(version => version.users) } else { 0 }

  claim if app.patterns.is_empty() and result.recipients.size > 0 { result.has_failure() } by {
    // With no pattern to win, any outcome is a failure.
    prove result.outcomes.size > 0 and result.outcomes[0].winner is none
  }

  recipients = app.versions.filter(version => is_recipient(version, link.conditions))
  AppVerdict {
    recipients,
    left_out: app.versions.filter(version => is_left_out(version, link.conditions)),
    outcomes: if recipients.is_empty() {
      []
    } else {
      outcomes(link.template, app, survey, catalog)
    },
  }
}

// A version with no users is no longer in use.
fn is_recipient(version: Version, conditions: [Condition]) -> Bool {
  version.users > 0 and is_sent_to(version, conditions)
}

fn is_left_out(version: Version, conditions: [Condition]) -> Bool {
  version.users > 0 and not is_sent_to(version, conditions)
}

// Returns each different outcome once, with its shortest link.
pub fn outcomes(template: Template, app: App, survey: Survey, catalog: Catalog) -> List<Outcome> {
  proved require app.is_in(catalog.shapes), survey.is_of(template.shape, catalog.shapes)
  claim are_outcomes_of(template, app, result) and result.size > 0
  claim result.any(outcome => outcome.is_failure()) == can_fail(template, app)

  contenders =
    contenders_in(app, proof_only(template), survey.candidates, proof_only(catalog.shapes))
  found = if survey.examples is some(examples) {
    proof survey_serves_app(examples, template, app, catalog.shapes)
    outcomes_from(examples, template, app, contenders)
  } else {
    search_app(template, app, contenders, catalog)
  }

  // With no outcome, the template would pass on any app.
  if found.is_empty() { panic("every blank has a value, so a template has a link") }
  found
}

fn search_app(template: Template, app: App, contenders: [Size], catalog: Catalog) -> List<Outcome> {
  proved require app.is_in(catalog.shapes), are_contenders(contenders, template, app)
  claim are_outcomes_of(template, app, result)

  contest = Contest(template, app, contenders, catalog)
  var search = Search(contest.links, contest.patterns)
  while not search.is_finished() and search.visit_count() <= head_start(contest) { search.step() }
  if race(edit search, template, app, contest, max_search_memory) is some(found) { return found }
  examples = search.examples()
  proof contest_describes_links(contest, template, app)
  outcomes_from(examples, template, app, contenders)
}

// One search for all outcomes is much the quickest, unless its visits multiply. Two long blanks can
// need a visit for each two of their lengths, so it makes that many before it has to share its
// time. This only affects speed.
fn head_start(contest: Contest) -> Int { min(contest.links.nodes.size, 400).pow(2) }

// Past this, the search for all outcomes stops, so that it can't starve the other way of memory.
const max_search_memory = 2 << 30

type Overtaken {}

// Either way of searching can take a second where the other takes hours, and nothing tells which
// beforehand. So this searches for each pairing, and in turns lets `search` do as much work.
// Returns none if `search` finishes first.
pub fn race(
  edit search: Search,
  template: Template,
  app: App,
  contest: Contest,
  max_memory: Int,
) -> List<Outcome>? {
  proved require contest.is_of(template, app)
  claim search.template == old search.template and search.patterns == old search.patterns
  claim if result is some(found) {
    are_outcomes_of(template, app, found)
  } else {
    search.is_finished()
  }

  if search.is_finished() { return none }
  var allowed_work = search.work
  pairings.outcomes(template, app, contest, work => {
    invariant not search.is_finished()
    invariant search.template == old search.template and search.patterns == old search.patterns

    allowed_work += work
    while search.work < allowed_work and search.memory < max_memory {
      search.step()
      if search.is_finished() { fail Overtaken {} }
    }
  }) catch Overtaken(_) {
    return none
  }
}

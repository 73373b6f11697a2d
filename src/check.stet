// Works out where a template's links end up on each version, and who is exposed to a failure.
import ./matcher { Goal }
import ./release { App, Pattern, Template }
import ./search { Example }
import ./versions { Condition, Version, is_sent_to }

// One thing that can happen to a template's links in an app, with a link that it happens to.
pub data Outcome {
  link: List<u8>,
  winner: Size?,    // the index of the first pattern that matches
  intended: Size?,  // and of the first one that matches and opens a right screen
}

// `outcomes` is empty if there are no recipients.
pub data AppVerdict { recipients: List<Version>, outcomes: List<Outcome> }

// `apps` has an item for each of the release's apps, in order.
pub data Verdict { apps: List<AppVerdict>, reached_users: Int, exposed_users: Int }

pub fn Outcome.is_failure(self) -> Bool { @winner is none or @winner != @intended }

pub fn AppVerdict.has_failure(self) -> Bool { @outcomes.any(outcome => outcome.is_failure()) }

pub fn AppVerdict.users(self) -> Int { @recipients.sum(version => version.users) }

pub fn check_template(template: Template, apps: [App]) -> Verdict {
  verdicts = apps.map(app => check_app(template, app))
  Verdict {
    apps: verdicts,
    reached_users: verdicts.sum(verdict => verdict.users()),
    exposed_users: verdicts.sum(verdict => if verdict.has_failure() { verdict.users() } else { 0 }),
  }
}

fn check_app(template: Template, app: App) -> AppVerdict {
  recipients = app.versions.filter(version => is_recipient(version, template.conditions))
  AppVerdict {
    recipients,
    outcomes: if recipients.is_empty() { [] } else { outcomes(template, app) },
  }
}

// A version with no users is no longer in use.
fn is_recipient(version: Version, conditions: [Condition]) -> Bool {
  version.users > 0 and is_sent_to(version, conditions)
}

// Returns each different outcome once, with its shortest link.
fn outcomes(template: Template, app: App) -> List<Outcome> {
  var found = List<Outcome>()
  for example in search.examples(template.matcher, app.matcher) {
    outcome = outcome_of(example, template, app)
    if not found.any(
      known => known.winner == outcome.winner and known.intended == outcome.intended
    ) {
      found.push(outcome)
    }
  }

  found
}

fn outcome_of(example: Example, template: Template, app: App) -> Outcome {
  Outcome {
    link: example.link,
    winner: app.patterns.find_where(pattern => is_met(pattern, example.goals)),
    intended: app.patterns.find_where(pattern => {
      is_met(pattern, example.goals) and template.screens.has(pattern.screen)
    }),
  }
}

fn is_met(pattern: Pattern, goals: [Goal]) -> Bool { pattern.goals.all(goal => goals.has(goal)) }

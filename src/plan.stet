// Works out which of a link's addresses each version should get.
import ./check { AppVerdict, Outcome, Verdict }
import ./narrowing { Assignment }
import ./release { App, Link }
import ./versions { Condition }

// `shares` has an item for each of the link's addresses, and `choices` for each app, in order.
pub data Plan { shares: List<Share>, choices: List<Choice> }

// Who gets an address, and the `send` lines that give it to them.
pub data Share { users: Int, conditions: List<Condition> }

// What an app's recipients get. `nothing` holds each address's failures in turn.
pub type Choice = address(Size) | nothing(List<Outcome>)

fn Choice.index(self) -> Size? {
  if self is :address(index) { index } else { none }
}

// `verdict` is the link's, so its own template needn't be searched again.
pub fn plan_link(link: Link, apps: [App], verdict: Verdict) -> Plan {
  choices = List.filled_by(apps.size, index => choose(link, apps[index], verdict.apps[index]))
  assignments = assign(verdict.apps, choices)
  lines = own_conditions(link, apps).flat_map(own => narrowing.narrow(own, assignments))
  shares = List.filled_by(link.fallbacks.size + 1, address => Share {
    users: assignments.sum(given => if given.address == address { given.version.users } else { 0 }),
    conditions: lines.filter(line => line.address == address).map(line => line.condition),
  })

  Plan { shares, choices }
}

// An app that isn't sent the link has no failure, so no fallback is searched for it.
fn choose(link: Link, app: App, verdict: AppVerdict) -> Choice {
  if not verdict.has_failure() { return :address(0) }
  var failures = verdict.outcomes.filter(outcome => outcome.is_failure())
  for index, fallback in link.fallbacks {
    found = check.outcomes(fallback, app).filter(outcome => outcome.is_failure())
    if found.is_empty() { return :address(index + 1) }
    failures.append(found)
  }

  :nothing(failures)
}

fn assign(verdicts: [AppVerdict], choices: [Choice]) -> List<Assignment> {
  var assignments = List<Assignment>()
  for index, verdict in verdicts {
    address = choices[index].index()
    assignments.append(verdict.recipients.map(version => Assignment { version, address }))
  }

  assignments
}

// A link with no `send` line counts as having a bare one for each platform.
fn own_conditions(link: Link, apps: [App]) -> List<Condition> {
  if not link.conditions.is_empty() { return link.conditions }
  var conditions = List<Condition>()
  for app in apps {
    conditions.push_unique(Condition.whole_platform(app.platform))
  }

  conditions
}

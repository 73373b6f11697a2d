// Works out which of a link's addresses each version should get.
import ./check { AppVerdict, Verdict, is_right }
import ./finder { Finder }
import ./narrowing { Assignment, PlannedLine, are_consistent, is_served, is_sound }
import ./outcome { Outcome, is_real }
import ./release { App, Link, Template }
import ./rules { can_fail, lists_versions_once, reached_users }
import ./versions { Condition, Version, admits, is_excluded }

// `shares` has an item for each of the link's addresses, and `choices` for each app, in order.
pub data Plan { shares: List<Share>, choices: List<Choice> }

// Who gets an address, and the `send` lines that give it to them.
pub data Share { users: Int, conditions: List<Condition> }

// What an app's recipients get. `nothing` holds a list of failures for each address.
pub type Choice = address(Size) | nothing(List<List<Outcome>>)

fn Choice.index(self) -> Size? {
  if self is :address(index) { index } else { none }
}

spec fn template_at(link: Link, address: Size) -> Template {
  if 0 < address <= link.fallbacks.size { link.fallbacks[address - 1] } else { link.template }
}

spec fn fail_before(link: Link, app: App, address: Int) -> Bool {
  every earlier in 0..address { can_fail(template_at(link, earlier), app) }
}

// Each is a failure that really happens to a link of the address that it's listed for.
spec fn are_failures(link: Link, app: App, failures: [List<Outcome>]) -> Bool {
  every address, outcomes in failures {
    every outcome in outcomes {
      outcome.is_failure() and is_real(template_at(link, address), app, outcome)
    }
  }
}

spec fn is_first_that_works(link: Link, app: App, choice: Choice) -> Bool {
  match choice {
    :address(address) => address <= link.fallbacks.size
      and fail_before(link, app, address)
      and not can_fail(template_at(link, address), app)
    :nothing(failures) => failures.size == link.fallbacks.size + 1
      and fail_before(link, app, failures.size)
      and are_failures(link, app, failures)
  }
}

spec fn is_choice_for(link: Link, app: App, verdict: AppVerdict, choice: Choice) -> Bool {
  if verdict.recipients.is_empty() {
    choice is :address(_)
  } else {
    is_first_that_works(link, app, choice)
  }
}

spec fn gets(version: Version, share: Share) -> Bool {
  any condition in share.conditions { admits(condition, version) }
}

// `verdict` is the link's, so its own template needn't be searched again.
pub fn plan_link(link: Link, verdict: Verdict, edit finder: Finder) -> Plan {
  spec apps = (old finder).release.apps
  proved require lists_versions_once(apps), verdict.is_of(link, apps)
  claim result.shares.size == link.fallbacks.size + 1 and result.choices.size == apps.size
  claim every index, app in apps {
    is_choice_for(link, app, verdict.apps[index], result.choices[index])
  }

  // A version that was sent the link meets the lines of the address that's chosen, and no other's.
  claim every index, app in apps {
    every version in app.versions {
      version.users == 0
        or is_excluded(version, link.conditions)
        or every address, share in result.shares {
          gets(version, share) == (result.choices[index].index() == address)
        }
    }
  }

  // Each version's users count once, however many lines it meets.
  claim every address, share in result.shares {
    share.users
      == range_list(0, apps.size).sum(index => if result.choices[index].index() == address {
        reached_users(link, apps[index])
      } else {
        0
      })
  }

  // No version in use is given an address that can fail there.
  claim every address, share in result.shares {
    every app in apps {
      every version in app.versions {
        if version.users > 0 and gets(version, share) {
          not can_fail(template_at(link, address), app)
        }
      }
    }
  }

  // No version that was excluded, listed or not, is given any address.
  claim every version: Version {
    every share in result.shares {
      not (is_excluded(version, link.conditions) and gets(version, share))
    }
  }

  choices = choose_for_each(link, verdict, edit finder)
  assignments = assign(verdict.apps, choices)
  prove every index, app in apps {
    reached_users(link, app) == verdict.apps[index].recipients.sum(version => version.users)
  }

  lines = planned_lines(link, finder.release.apps, assignments)
  shares = List.filled_by(link.fallbacks.size + 1, address => Share {
    users: users_who_get(address, verdict.apps, choices),
    conditions: conditions_for(address, lines),
  })

  prove every version: Version {
    every address, share in shares {
      gets(version, share)
        == any line in lines { line.address == address and admits(line.condition, version) }
    }
  }

  prove every index, app in apps {
    every version in app.versions {
      version.users == 0
        or is_excluded(version, link.conditions)
        or (verdict.apps[index].recipients.has(version) and version.platform == app.platform)
    }
  }

  Plan { shares, choices }
}

fn choose_for_each(link: Link, verdict: Verdict, edit finder: Finder) -> List<Choice> {
  spec apps = (old finder).release.apps
  proved require verdict.is_of(link, apps)
  claim result.size == apps.size
  claim every index, app in apps { is_choice_for(link, app, verdict.apps[index], result[index]) }

  var choices = List<Choice>()
  for app_index, app_verdict in verdict.apps {
    invariant choices.size == app_index

    choices.push(choose(link, app_index, app_verdict, edit finder))
  }

  choices
}

// An app that isn't sent the link has no failure, so no fallback is searched for it.
fn choose(link: Link, app_index: Size, verdict: AppVerdict, edit finder: Finder) -> Choice {
  spec app = (old finder).release.apps[app_index]
  proved require app_index < finder.release.apps.size, is_right(link, app, verdict)
  claim is_choice_for(link, app, verdict, result)

  if not verdict.has_failure() { return :address(0) }
  var failures: List<List<Outcome>> = [verdict.outcomes.filter(outcome => outcome.is_failure())]
  prove every outcome in failures[0] {
    outcome.is_failure() and is_real(template_at(link, 0), app, outcome)
  }

  for index, fallback in link.fallbacks {
    invariant fail_before(link, app, index + 1)
    invariant failures.size == index + 1 and are_failures(link, app, failures)

    found = finder.outcomes(fallback, app_index).filter(outcome => outcome.is_failure())
    prove identical(template_at(link, index + 1), fallback)
    prove every outcome in found {
      outcome.is_failure() and is_real(template_at(link, index + 1), app, outcome)
    }

    if found.is_empty() { return :address(index + 1) }
    failures.push(found)
  }

  :nothing(failures)
}

fn assign(verdicts: [AppVerdict], choices: [Choice]) -> List<Assignment> {
  proved require choices.size == verdicts.size
  claim every given in result {
    any index, verdict in verdicts {
      verdict.recipients.has(given.version) and given.address == choices[index].index()
    }
  }

  claim every index, verdict in verdicts {
    every version in verdict.recipients {
      any given in result {
        given.version == version and given.address == choices[index].index()
      }
    }
  }

  var assignments = List<Assignment>()
  for index, verdict in verdicts {
    address = choices[index].index()
    assignments.append(verdict.recipients.map(version => Assignment { version, address }))
  }

  assignments
}

fn planned_lines(link: Link, apps: [App], assignments: [Assignment]) -> List<PlannedLine> {
  proved require are_consistent(assignments),
    every given in assignments {
      not is_excluded(given.version, link.conditions)
        and any app in apps { app.platform == given.version.platform }
    }

  claim every line in result { is_sound(line, assignments) }
  claim every given in assignments { is_served(given, result) }
  claim every version: Version {
    every line in result {
      not (is_excluded(version, link.conditions) and admits(line.condition, version))
    }
  }

  conditions = own_conditions(link, apps)
  var lines = List<PlannedLine>()
  for done, own in conditions {
    invariant every given in assignments {
      every earlier in conditions[..done] {
        not admits(earlier, given.version) or is_served(given, lines)
      }
    }

    lines.append(narrowing.narrow(own, assignments))
  }

  lines
}

fn conditions_for(address: Size, lines: [PlannedLine]) -> List<Condition> {
  claim every version: Version {
    (any condition in result { admits(condition, version) })
      == any line in lines { line.address == address and admits(line.condition, version) }
  }

  lines.filter(line => line.address == address).map(line => line.condition)
}

fn users_who_get(address: Size, verdicts: [AppVerdict], choices: [Choice]) -> Int {
  proved require choices.size == verdicts.size
  claim result == range_list(0, verdicts.size).sum(index => if choices[index].index() == address {
    verdicts[index].recipients.sum(version => version.users)
  } else {
    0
  })

  var users = 0
  for index, verdict in verdicts {
    if choices[index].index() == address { users += verdict.users() }
  }

  users
}

// A link with no `send` line counts as having a bare one for each platform.
fn own_conditions(link: Link, apps: [App]) -> List<Condition> {
  claim if link.conditions.size > 0 { result == link.conditions }
  claim if link.conditions.is_empty() {
    every app in apps {
      any own in result { own.platform == app.platform and own.bounds.is_empty() }
    }
  }

  if not link.conditions.is_empty() { return link.conditions }
  var conditions = List<Condition>()
  for app in apps {
    conditions.push_unique(Condition.whole_platform(app.platform))
  }

  conditions
}

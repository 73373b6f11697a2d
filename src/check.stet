// Works out which versions are sent a link, and how many of their users are exposed to a failure.
import ./finder { Finder, is_answer }
import ./outcome { Outcome, are_complete, are_different, is_real }
import ./release { App, Link }
import ./versions { Condition, Version, is_excluded, is_sent_to }
import ./rules { exposed_users, reached_users }

// `left_out` has the other versions that are in use. `outcomes` is empty if there are no
// recipients.
pub data AppVerdict { recipients: List<Version>, left_out: List<Version>, outcomes: List<Outcome> }

// `apps` has an item for each of the release's apps, in order.
pub data Verdict { apps: List<AppVerdict>, reached_users: Int, exposed_users: Int }

pub fn AppVerdict.has_failure(self) -> Bool { @outcomes.any(outcome => outcome.is_failure()) }

pub fn AppVerdict.users(self) -> Int { @recipients.sum(version => version.users) }

pub spec fn is_right(link: Link, app: App, verdict: AppVerdict) -> Bool {
  verdict.recipients == app.versions.filter(
    version => version.users > 0 and not is_excluded(version, link.conditions)
  )
    and verdict.left_out
      == app.versions.filter(version => version.users > 0 and is_excluded(version, link.conditions))
    and (every outcome in verdict.outcomes { is_real(link.template, app, outcome) })
    and are_different(verdict.outcomes)
    and if verdict.recipients.is_empty() {
      verdict.outcomes.is_empty()
    } else {
      verdict.outcomes.size > 0 and are_complete(link.template, app, verdict.outcomes)
    }
}

pub spec fn Verdict.is_of(self, link: Link, apps: [App]) -> Bool {
  @apps.size == apps.size and every index, app in apps { is_right(link, app, @apps[index]) }
}

pub fn check_link(link: Link, edit finder: Finder) -> Verdict {
  spec apps = (old finder).release.apps
  claim result.is_of(link, apps)
  claim result.reached_users == apps.sum(app => reached_users(link, app))
  claim result.exposed_users == apps.sum(app => exposed_users(link, app))

  // Nobody who isn't sent the link is blamed, and no more people are exposed than are sent it.
  claim every verdict in result.apps {
    every version in verdict.recipients { not is_excluded(version, link.conditions) }
  }

  claim 0 <= result.exposed_users <= result.reached_users

  // A link is never written off as reaching nobody while someone is sent it.
  claim (result.reached_users == 0) == every app in apps {
    every version in app.versions { version.users == 0 or is_excluded(version, link.conditions) }
  } by {
    no_users_means_no_recipients(link, apps)
  }

  // No version in use goes unmentioned, or is said both to get the link and not to.
  claim every index, app in apps {
    every version in app.versions {
      Int(result.apps[index].recipients.has(version))
          + Int(result.apps[index].left_out.has(version))
        == Int(version.users > 0)
    }
  }

  // An app with no patterns never passes a link that it's sent.
  claim every index, app in apps {
    if app.patterns.is_empty() and result.apps[index].recipients.size > 0 {
      result.apps[index].has_failure()
    }
  }

  release = finder.release
  is_sent = release.apps.map(app => has_recipient(app, link))
  found = finder.outcomes_on_each(link.template, is_sent)
  var verdicts = List<AppVerdict>()
  for index, outcomes in take found {
    invariant verdicts.size == index
    invariant every i, verdict in verdicts {
      is_right(link, apps[i], verdict) and counts_users(link, apps[i], verdict)
    }

    verdicts.push(check_app(link, release.apps[index], outcomes))
  }

  Verdict {
    apps: verdicts,
    reached_users: verdicts.sum(verdict => verdict.users()),
    exposed_users: verdicts.sum(verdict => if verdict.has_failure() { verdict.users() } else { 0 }),
  }
}

spec fn counts_users(link: Link, app: App, verdict: AppVerdict) -> Bool {
  users = verdict.recipients.sum(version => version.users)
  reached_users(link, app) == users
    and exposed_users(link, app) == if verdict.has_failure() { users } else { 0 }
}

fn check_app(link: Link, app: App, take outcomes: List<Outcome>) -> AppVerdict {
  proved require if has_recipient(app, link) {
    is_answer(link.template, app, outcomes)
  } else {
    outcomes.is_empty()
  }

  claim is_right(link, app, result) and counts_users(link, app, result)
  claim if app.patterns.is_empty() and result.recipients.size > 0 { result.has_failure() } by {
    // With no pattern to win, any outcome is a failure.
    prove result.outcomes.size > 0 and result.outcomes[0].winner is none
  }

  AppVerdict {
    recipients: app.versions.filter(version => is_recipient(version, link.conditions)),
    left_out: app.versions.filter(version => is_left_out(version, link.conditions)),
    outcomes,
  }
}

fn has_recipient(app: App, link: Link) -> Bool {
  app.versions.any(version => is_recipient(version, link.conditions))
}

// A version with no users is no longer in use.
fn is_recipient(version: Version, conditions: [Condition]) -> Bool {
  version.users > 0 and is_sent_to(version, conditions)
}

fn is_left_out(version: Version, conditions: [Condition]) -> Bool {
  version.users > 0 and not is_sent_to(version, conditions)
}

proof fn no_users_means_no_recipients(link: Link, apps: [App]) {
  claim (apps.sum(app => reached_users(link, app)) == 0) == every app in apps {
    every version in app.versions { version.users == 0 or is_excluded(version, link.conditions) }
  }
}

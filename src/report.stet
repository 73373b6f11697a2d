// Checks every link of a release, and puts the verdicts into words.
import printf
import ./check { Verdict }
import ./sampling { with_samples }
import ./finder { Finder }
import ./outcome { Outcome, is_real }
import ./plan { plan_link }
import ./release { App, Link, Release, Template }
import ./rules
import ./versions { Version }

pub data Report { text: Text, failed_links: Size }

// What goes under a link's headline.
pub type Details =
  | failures
  | all   // also the patterns that open a right screen, and the versions that aren't sent the link
  | plan  // in place of a link's failures, which address each version should get

spec fn exposes_someone(link: Link, apps: [App]) -> Bool {
  apps.sum(app => rules.exposed_users(link, app)) > 0
}

pub fn report(release: Release, details: Details) -> Report {
  proved require rules.lists_versions_once(release.apps)  // or users would count twice
  claim result.failed_links == release.links.count(link => exposes_someone(link, release.apps))

  var lines = List<Text>(), failed_links = 0
  for link in release.links {
    var finder = Finder(release)  // One for all links would keep every survey in memory.
    verdict = check.check_link(link, edit finder)
    if verdict.exposed_users > 0 { failed_links += 1 }
    lines.push(headline(link, verdict))
    lines.append(match details {
      :failures | :all => verdict_lines(link, verdict, details is :all, edit finder)
      :plan => plan_lines(link, verdict, edit finder)
    })

    lines.push("")
  }

  lines.push("Failing links: {failed_links.with_commas()} of {release.links.size.with_commas()}")

  // Names come from the file, and may hold anything but spaces.
  text = lines.map(line => printf.replace_control_chars(line) + "\n").join("")
  Report { text, failed_links }
}

fn verdict_lines(link: Link, verdict: Verdict, shows_all: Bool, edit finder: Finder) -> List<Text> {
  proved require verdict.is_of(link, finder.release.apps)

  if not shows_all and verdict.exposed_users == 0 { return [] }
  apps = finder.release.apps
  template = link.template
  var lines: List<Text> = [
    "  line {template.line}: {template.address} should open {template.screens.join(" or ")}",
  ]
  for index, app_verdict in verdict.apps {
    shown = app_verdict.outcomes.filter(outcome => shows_all or outcome.is_failure())
    if shown.is_empty() { continue }
    lines.push("  {versions_text(apps[index], app_verdict.recipients)}")
    lines.append(example_lines(shown, template, index, edit finder))
  }

  for index, app_verdict in verdict.apps {
    if shows_all and not app_verdict.left_out.is_empty() {
      lines.push("  not sent to {versions_text(apps[index], app_verdict.left_out)}")
    }
  }

  lines
}

fn plan_lines(link: Link, verdict: Verdict, edit finder: Finder) -> List<Text> {
  proved require rules.lists_versions_once(finder.release.apps)
  proved require verdict.is_of(link, finder.release.apps)

  if verdict.exposed_users == 0 { return [] }
  planned = plan_link(link, verdict, edit finder)
  addresses = link.addresses()
  var lines = List<Text>()
  for index, template in addresses {
    share = planned.shares[index]
    lines.push("  line {template.line}: {template.address} ({share.users.with_noun("user")})")
    if share.conditions.is_empty() { lines.push("    don't send") }
    for condition in share.conditions { lines.push("    {condition.send_line()}") }
  }

  apps = finder.release.apps
  for index, choice in planned.choices {
    :nothing(failures) = choice else continue
    lines.push("  nothing works on {versions_text(apps[index], verdict.apps[index].recipients)}")
    for address, outcomes in failures {
      lines.append(example_lines(outcomes, addresses[address], index, edit finder))
    }
  }

  lines
}

fn headline(link: Link, verdict: Verdict) -> Text {
  reached = verdict.reached_users.with_noun("user")
  if verdict.exposed_users > 0 {
    "FAIL {link.name}: {verdict.exposed_users.with_commas()} of {reached} exposed"
  } else if verdict.reached_users > 0 {
    "ok {link.name}: sent to {reached}"
  } else {
    "unsent {link.name}: no version in use is sent this link"
  }
}

fn versions_text(app: App, listed: [Version]) -> Text {
  names = listed.map(version => version.name).join(", ")
  users = listed.sum(version => version.users)
  "{app.platform} {names} ({users.with_noun("user")})"
}

fn example_lines(
  outcomes: [Outcome],
  template: Template,
  app_index: Size,
  edit finder: Finder,
) -> List<Text> {
  proved require app_index < finder.release.apps.size
  proved require every outcome in outcomes {
    is_real(template, finder.release.apps[app_index], outcome)
  }

  examples = with_samples(outcomes, template, app_index, edit finder)
  examples.flat_map(example => outcome_lines(example, finder.release.apps[app_index]))
}

fn outcome_lines(outcome: Outcome, app: App) -> List<Text> {
  link = outcome.link.utf8() else panic("a matcher only reads ASCII")
  winner = app.patterns[outcome.winner else return ["    no screen: {link} matches no pattern"]]
  label = if outcome.is_failure() { "wrong screen" } else { "right screen" }
  var lines: List<Text> = [
    "    {label}: {link} opens {winner.screen}",
    "      captured by line {winner.line}: {winner.address}",
  ]
  if outcome.intended is some(index) and outcome.is_failure() {
    lines.push("      stolen from line {app.patterns[index].line}: {app.patterns[index].address}")
  }

  lines
}

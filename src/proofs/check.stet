// Why examples give all of an app's outcomes, whether they're from a survey or from its own search:
// an example's goals say which of the app's patterns match.
part of check

spec fn describes(goals: [Goal], app: App, link: [u8]) -> Bool {
  every pattern in app.patterns {
    matches(pattern, link) == every goal in pattern.goals { goals.has(goal) }
  }
}

// The outcome happens to every link that these goals describe.
spec fn stands_for(template: Template, app: App, outcome: Outcome, goals: [Goal]) -> Bool {
  every link: [u8] {
    if describes(goals, app, link) { happens_to(template, app, outcome, link) }
  }
}

// Each example is real, and each link matches the same patterns as one that's no longer.
spec fn serve(examples: [Example], template: Template, app: App) -> Bool {
  are_shortest_first(examples)
    and (every example in examples {
      produces(template, example.link) and describes(example.goals, app, example.link)
    })
    and every link: [u8] {
      not produces(template, link) or any example in examples {
        describes(example.goals, app, link) and example.link.size <= link.size
      }
    }
}

proof fn survey_serves_app(examples: [Example], template: Template, app: App, shapes: [Shape]) {
  require app.is_in(shapes), are_examples(examples, template.shape, shapes)
  claim serve(examples, template, app)

  prove every pattern in app.patterns {
    every example in examples {
      every link: [u8] {
        if fits_just(shapes, example.goals, link) {
          matches(pattern, link) == every goal in pattern.goals { example.goals.has(goal) }
        }
      }
    }
  } by {
    goals_say_what_matches(pattern, shapes)
  }
}

proof fn contest_describes_links(contest: Contest, template: Template, app: App) {
  require contest.is_of(template, app)
  claim every link: [u8] {
    every goals: [Goal] {
      if produces(template, link) and contest.patterns.are_goals_of(goals, link) {
        describes(goals, app, link)
      }
    }
  }
}

proof fn no_users_means_no_recipients(link: Link, apps: [App]) {
  claim (apps.sum(app => reached_users(link, app)) == 0) == every app in apps {
    every version in app.versions { version.users == 0 or is_excluded(version, link.conditions) }
  }
}

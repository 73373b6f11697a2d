// The spec's terms, for claims to use. They speak of every possible link, and none of them runs.
// None mentions a matcher, so a claim in these terms covers the building of matchers too.
import ./release { App, Link, Pattern, Template }
import ./shapes { fits }
import ./versions { is_excluded }

pub spec fn produces(template: Template, link: [u8]) -> Bool { fits(template.shape, link) }

pub spec fn matches(pattern: Pattern, link: [u8]) -> Bool {
  every shape in pattern.shapes { fits(shape, link) }
}

// `winner` is the index of the first pattern that matches, or none if no pattern does.
pub spec fn is_winner(app: App, link: [u8], winner: Size?) -> Bool {
  index = winner else return every pattern in app.patterns { not matches(pattern, link) }
  index < app.patterns.size
    and matches(app.patterns[index], link)
    and every earlier in 0..index { not matches(app.patterns[earlier], link) }
}

pub spec fn would_be_right(template: Template, pattern: Pattern, link: [u8]) -> Bool {
  matches(pattern, link) and template.screens.has(pattern.screen)
}

// `intended` is the index of the first pattern that would be right, or none if no pattern would.
pub spec fn is_intended(template: Template, app: App, link: [u8], intended: Size?) -> Bool {
  index = intended
    else return every pattern in app.patterns { not would_be_right(template, pattern, link) }

  index < app.patterns.size
    and would_be_right(template, app.patterns[index], link)
    and every earlier in 0..index { not would_be_right(template, app.patterns[earlier], link) }
}

pub spec fn opens_right_screen(template: Template, app: App, link: [u8]) -> Bool {
  any index, pattern in app.patterns {
    is_winner(app, link, index) and template.screens.has(pattern.screen)
  }
}

// Some link of the template opens the wrong screen, or none.
pub spec fn can_fail(template: Template, app: App) -> Bool {
  any link: [u8] {
    produces(template, link) and not opens_right_screen(template, app, link)
  }
}

// No two places in the apps' lists have the same platform and number. A number has no zeros at its
// end, so 5 and 5.0 can't pass for two versions.
pub spec fn lists_versions_once(apps: [App]) -> Bool {
  every a, app in apps {
    every i, version in app.versions {
      version.platform == app.platform
        and version.number.last() != 0
        and every b, other_app in apps {
          every j, other in other_app.versions {
            (a == b and i == j)
              or version.platform != other.platform
              or version.number != other.number
          }
        }
    }
  }
}

// Each version adds its users once, or not at all.
pub spec fn reached_users(link: Link, app: App) -> Int {
  app.versions.sum(version => if is_excluded(version, link.conditions) { 0 } else { version.users })
}

pub spec fn exposed_users(link: Link, app: App) -> Int {
  if can_fail(link.template, app) { reached_users(link, app) } else { 0 }
}

// Narrows an app to the patterns that may match a template's links, and builds matchers for them.
import ./catalog { fits_goal }
import ./compile
import ./matcher { Goal, Matcher }
import ./release { App, Pattern, Release, Template, are_goals_for }
import ./rules { matches, produces }
import ./shapes { Shape }
import ./survey { are_candidates }

// The indexes are in order, and no other pattern matches any of the template's links.
pub spec fn are_contenders(indexes: [Size], template: Template, app: App) -> Bool {
  (every j, index in indexes {
    index < app.patterns.size and every i in 0..j { indexes[i] < index }
  })
    and every link: [u8] {
      every index, pattern in app.patterns {
        not (produces(template, link) and matches(pattern, link)) or indexes.has(index)
      }
    }
}

pub fn contenders_in(
  release: Release,
  app_index: Size,
  template: ProofOnly<Template>,
  candidates: Set<Goal>,
) -> List<Size> {
  proved require app_index < release.apps.size
  proved require are_candidates(candidates, template.shape, release.catalog.shapes)
  claim are_contenders(result, template, release.apps[app_index])

  app = release.apps[app_index]
  var indexes = List<Size>()
  for index, pattern in app.patterns {
    invariant every j, later in indexes {
      later < index and every i in 0..j { indexes[i] < later }
    }

    invariant every link: [u8] {
      every earlier in 0..index {
        not (produces(template, link) and matches(app.patterns[earlier], link))
          or indexes.has(earlier)
      }
    }

    proof goals_say_what_matches(pattern, release.catalog.shapes)
    if pattern.is_met(goal => candidates.has(goal)) { indexes.push(index) }
  }

  indexes
}

proof fn goals_say_what_matches(pattern: Pattern, shapes: [Shape]) {
  require are_goals_for(shapes, pattern.goals, pattern.shapes)
  claim every link: [u8] {
    matches(pattern, link) == every goal in pattern.goals { fits_goal(shapes, goal, link) }
  }
}

// The matchers for a search of one template's links on one app.
pub data Contest { links: Matcher, patterns: Matcher }

pub spec fn Contest.is_of(self, template: Template, app: App) -> Bool {
  every link: [u8] {
    @links.accepts(link) == produces(template, link) and every pattern in app.patterns {
      not produces(template, link)
        or @patterns.reaches_all(link, pattern.goals) == matches(pattern, link)
    }
  }
}

pub fn Contest.new(
  template: Template,
  release: Release,
  app_index: Size,
  contenders: [Size],
) -> Contest {
  proved require app_index < release.apps.size
  proved require are_contenders(contenders, template, release.apps[app_index])
  claim result.is_of(template, release.apps[app_index])

  app = release.apps[app_index]
  goals = contenders.flat_map(index => app.patterns[index].goals)
  prove every index in contenders {
    every goal in app.patterns[index].goals { goals.has(goal) }
  }

  patterns = release.catalog.matcher_for(goals)
  Contest { links: compile.matcher_for(template.shape), patterns }
}

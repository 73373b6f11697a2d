// Runs two ways of finding an app's outcomes side by side, until either finishes.
import ./contest { Contest }
import ./outcome { Outcome, are_outcomes_of }
import ./pairings
import ./release { App, Template }
import ./search { Search }

type Overtaken {}

// Searches for each pairing, and in turns lets `search` do as much work, while it takes less than
// `max_memory`. Returns none if `search` finishes first.
pub fn against_pairings(
  edit search: Search,
  template: Template,
  app: App,
  contest: Contest,
  max_memory: Int,
) -> List<Outcome>? {
  proved require contest.is_of(template, app)
  claim search.links == old search.links and search.patterns == old search.patterns
  claim if result is some(found) {
    are_outcomes_of(template, app, found)
  } else {
    search.is_finished()
  }

  if search.is_finished() { return none }
  var allowed_work = search.work
  pairings.outcomes(template, app, contest, work => {
    invariant not search.is_finished()
    invariant search.links == old search.links and search.patterns == old search.patterns

    allowed_work += work
    while search.work < allowed_work and search.memory < max_memory {
      search.step()
      if search.is_finished() { fail Overtaken {} }
    }
  }) catch Overtaken(_) {
    return none
  }
}

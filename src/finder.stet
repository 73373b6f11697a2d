// Finds a template's outcomes on an app. There are four ways, which all give the same answer, so
// the order and the limits in this file only affect speed. Each is tried if those before it give
// up.
//
// The first two survey the template, once for all the apps, and are in `Finder.survey`.
// 1. `only_example` doesn't search. It's enough in the usual case, where each pattern that may
//    match the template plainly matches all of its links.
// 2. `search_for_examples` searches with every app's patterns together. Apps mostly list the same
//    ones, but different ones can multiply each other's visits.
//
// The last two are for just one app, and are in `search_app`.
// 3. The same search runs with only that app's patterns. It's much the quickest, unless its visits
//    still multiply.
// 4. That search goes on, in a race with a separate search for each pairing of patterns. Either can
//    take a second where the other takes hours, and nothing tells which beforehand.
import ./contest { Contest, are_contenders, contenders_in }
import ./example { Example }
import ./matcher { Goal }
import ./outcome { Outcome, are_outcomes_of, describes, outcomes_from, serve }
import ./race
import ./release { App, Release, Template }
import ./rules { can_fail, produces }
import ./search { Search }
import ./shapes { Shape }
import ./survey { Limits, Survey, are_examples, only_example, search_for_examples }

part proofs/finder

// Way 1 gives up if it takes more work than this to see that a pattern matches every link.
const max_cover_work = 10_000

// Way 2 gives up once it has done the least work that a search for each app would, or if it has
// more examples than an app could go through in the time of its own search.
const survey_limits = Limits { work_per_node: 100, examples_per_node: 100, memory: 1 << 29 }

// Way 3 makes this many visits before it has to share its time, since two long blanks can need a
// visit for each two of their lengths.
fn head_start(contest: Contest) -> Int { min(contest.links.nodes.size, 400).pow(2) }

// In way 4, the search for all outcomes stops at this, so that it can't starve the other of memory.
const max_race_memory = 2 << 30

// Keeps the survey of each template that it's asked about. It takes an app by its index, since a
// survey only applies to the apps of the release whose catalog it was made from.
pub type Finder { pub readonly release: read Release, surveys: Map<Shape, Frozen<Survey>> = Map() }
  claim every template, survey in @surveys { survey.is_of(template, @release.catalog.shapes) }

pub fn Finder.new(release: Release) -> Finder { Finder { release } }

// Returns each different outcome on the app once, with its shortest link.
pub fn Finder.outcomes(edit self, template: Template, app_index: Size) -> List<Outcome> {
  claim app_index < @release.apps.size and is_answer(template, @release.apps[app_index], result)

  survey = @survey(template.shape, @release.apps.size)
  outcomes_by(survey, template, @release, app_index)
}

// The same for each app that's wanted, and an empty list for each other. Knowing how many there are
// keeps a survey from costing more than it saves.
pub fn Finder.outcomes_on_each(
  edit self,
  template: Template,
  is_wanted: [Bool],
) -> List<List<Outcome>> {
  proved require is_wanted.size == @release.apps.size
  claim result.size == is_wanted.size and every index, app in @release.apps {
    if is_wanted[index] {
      is_answer(template, app, result[index])
    } else {
      result[index].is_empty()
    }
  }

  survey = @survey(template.shape, is_wanted.count(wanted => wanted))
  List.filled_by(is_wanted.size, index => {
    if is_wanted[index] { outcomes_by(survey, template, @release, index) } else { [] }
  })
}

// They're all of the outcomes, and they have a failure just when some link can fail.
pub spec fn is_answer(template: Template, app: App, found: [Outcome]) -> Bool {
  are_outcomes_of(template, app, found)
    and found.size > 0
    and (any outcome in found { outcome.is_failure() }) == can_fail(template, app)
}

// `app_count` is how many apps may need the result.
fn Finder.survey(edit self, template: Shape, app_count: Size) -> Frozen<Survey> {
  claim result.is_of(template, @release.catalog.shapes)

  if @surveys.get(template) is some(known) { return known }
  catalog = @release.catalog
  candidates = catalog.candidates(template)
  examples = only_example(template, candidates, catalog, max_cover_work)
    else search_for_examples(template, candidates, catalog, app_count, survey_limits)
  survey = Frozen.of(Survey { candidates, examples })
  @surveys[template] = survey
  survey
}

fn outcomes_by(
  survey: Survey,
  template: Template,
  release: Release,
  app_index: Size,
) -> List<Outcome> {
  proved require survey.is_of(template.shape, release.catalog.shapes)
  claim app_index < release.apps.size and is_answer(template, release.apps[app_index], result)

  app = release.apps[app_index]
  contenders = contenders_in(release, app_index, proof_only(template), survey.candidates)
  found = if survey.examples is some(examples) {
    proof survey_serves_app(examples, template, app, release.catalog.shapes)
    outcomes_from(examples, template, app, contenders)
  } else {
    search_app(template, app, contenders, Contest(template, release, app_index, contenders))
  }

  // With no outcome, the template would pass on any app.
  if found.is_empty() { panic("every blank has a value, so a template has a link") }
  found
}

fn search_app(template: Template, app: App, contenders: [Size], contest: Contest) -> List<Outcome> {
  proved require are_contenders(contenders, template, app), contest.is_of(template, app)
  claim are_outcomes_of(template, app, result)

  var search = Search(contest.links, contest.patterns)
  while not search.is_finished() and search.visit_count() <= head_start(contest) { search.step() }
  if race.against_pairings(edit search, template, app, contest, max_race_memory) is some(found) {
    return found
  }

  examples = search.examples()
  proof contest_describes_links(contest, template, app)
  outcomes_from(examples, template, app, contenders)
}

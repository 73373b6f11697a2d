// Finds a template's outcomes on an app. There are four ways to, which give the same answer, so the
// order and the limits in this file only affect speed. Each is tried if those before it give up.
//
// The first two survey the template, once for all the apps.
// 1. `only_example` doesn't search. It's enough in the usual case, where each pattern that may
//    match the template plainly matches all of its links.
// 2. `search_for_examples` searches with every app's patterns together. Apps mostly list the same
//    ones, but different ones can multiply each other's visits.
//
// The last two are for just one app, and are in `search_app`.
// 3. The same search runs with only that app's patterns. It's much the quickest, unless its visits
//    still multiply.
// 4. That search goes on, in a race with a separate search for each pairing of patterns. Either can
//    take a second where the other takes hours, and nothing tells which beforehand.
import ./catalog { Catalog }
import ./contest { Contest, are_contenders, contenders_in, goals_say_what_matches }
import ./matcher { Goal }
import ./outcome { Outcome, are_outcomes_of, describes, outcomes_from, serve }
import ./race
import ./release { App, Template }
import ./rules { can_fail, matches, produces }
import ./search { Example, Search }
import ./shapes { Piece, Shape }
import ./survey { Limits, Survey, are_examples, fits_just, only_example, search_for_examples }

part proofs/finder

// Way 1 gives up if it takes more work than this to see that a pattern matches every link.
const max_cover_work = 10_000

// Way 2 gives up once it has done the least work that a search for each app would, or if it has
// more examples than an app could go through in the time of its own search.
const survey_limits = Limits { work_per_node: 100, examples_per_node: 100, memory: 1 << 29 }

// Way 3 makes this many visits before it has to share its time, since two long blanks can need a
// visit for each two of their lengths.
fn head_start(contest: Contest) -> Int { min(contest.links.nodes.size, 400).pow(2) }

// In way 4, the search for all outcomes stops at this, so that it can't starve the other of memory.
const max_race_memory = 2 << 30

// Returns each different outcome once, with its shortest link.
pub fn outcomes(template: Template, app: App, survey: Survey, catalog: Catalog) -> List<Outcome> {
  proved require app.is_in(catalog.shapes), survey.is_of(template.shape, catalog.shapes)
  claim are_outcomes_of(template, app, result) and result.size > 0
  claim result.any(outcome => outcome.is_failure()) == can_fail(template, app)

  contenders =
    contenders_in(app, proof_only(template), survey.candidates, proof_only(catalog.shapes))
  found = if survey.examples is some(examples) {
    proof survey_serves_app(examples, template, app, catalog.shapes)
    outcomes_from(examples, template, app, contenders)
  } else {
    search_app(template, app, contenders, catalog)
  }

  // With no outcome, the template would pass on any app.
  if found.is_empty() { panic("every blank has a value, so a template has a link") }
  found
}

// `app_count` is how many apps may need the result.
pub fn survey_of(template: [Piece], catalog: Catalog, app_count: Size) -> Survey {
  claim result.is_of(template, catalog.shapes)

  candidates = catalog.candidates(template)
  if only_example(template, candidates, catalog, max_cover_work) is some(example) {
    return Survey { candidates, examples: [example] }
  }

  examples = search_for_examples(template, candidates, catalog, app_count, survey_limits)
  Survey { candidates, examples }
}

fn search_app(template: Template, app: App, contenders: [Size], catalog: Catalog) -> List<Outcome> {
  proved require app.is_in(catalog.shapes), are_contenders(contenders, template, app)
  claim are_outcomes_of(template, app, result)

  contest = Contest(template, app, contenders, catalog)
  var search = Search(contest.links, contest.patterns)
  while not search.is_finished() and search.visit_count() <= head_start(contest) { search.step() }
  if race.against_pairings(edit search, template, app, contest, max_race_memory) is some(found) {
    return found
  }

  examples = search.examples()
  proof contest_describes_links(contest, template, app)
  outcomes_from(examples, template, app, contenders)
}

// Surveys each template when an app first needs it.
pub type Surveys {
  pub readonly catalog: read Catalog,
  app_count: Size,
  known: Map<Shape, Frozen<Survey>> = Map(),
}
  claim every template, survey in @known { survey.is_of(template, @catalog.shapes) }

pub fn Surveys.new(catalog: Catalog, app_count: Size) -> Surveys {
  claim result.catalog.shapes == catalog.shapes

  Surveys { catalog, app_count }
}

pub fn Surveys.get(edit self, template: Shape) -> Frozen<Survey> {
  claim @catalog.shapes == old @catalog.shapes and result.is_of(template, @catalog.shapes)

  if @known.get(template) is some(known) { return known }
  survey = Frozen.of(survey_of(template, @catalog, @app_count))
  @known[template] = survey
  survey
}

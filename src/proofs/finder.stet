// Why examples give all of an app's outcomes, whether they're from a survey or from its own search:
// an example's goals say which of the app's patterns match.
part of finder

proof fn survey_serves_app(examples: [Example], template: Template, app: App, shapes: [Shape]) {
  require app.is_in(shapes), are_examples(examples, template.shape, shapes)
  claim serve(examples, template, app)
}

proof fn contest_describes_links(contest: Contest, template: Template, app: App) {
  require contest.is_of(template, app)
  claim every link: [u8] {
    every goals: [Goal] {
      if produces(template, link) and contest.patterns.are_goals_of(goals, link) {
        describes(goals, app, link)
      }
    }
  }
}

import ./release_file

test "a search that's out of memory leaves the race to the other" {
  release = release_file.read("link a /\{n:int}\nopens A\napp ios\nversion 1 has 1 user")
  (template, app) = (release.links[0].template, release.apps[0])
  contest = Contest(template, release, 0, [])
  var search = Search(contest.links, contest.patterns)
  expect against_pairings(edit search, template, app, contest, 1)
    == [Outcome { link: "/1".bytes, winner: none, intended: none }]
  expect search.visit_count() == 2

  _ = against_pairings(edit search, template, app, contest, 1 << 20)
  expect search.visit_count() == 3
}

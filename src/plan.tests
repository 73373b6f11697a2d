import ./release_file

// Plans the file's first link.
fn plan_of(file: Str) -> Plan {
  release = release_file.read(file)
  link = release.links[0]
  var finder = Finder(release)
  verdict = check.check_link(link, edit finder)
  plan_link(link, verdict, edit finder)
}

// Shows each address's users, and then its lines.
fn shares_of(file: Str) -> List<Text> {
  plan_of(file).shares.map(share => {
    "{share.users}: {share.conditions.map(condition => condition.send_line()).join(", ")}"
  })
}

test "a version gets the first address whose every link opens one of its screens" {
  file = """
    link a /a/\{id:int}
      opens A
      fallback /b/\{id:int}
      fallback /c opens C
      fallback /c
    app ios
      version 1 has 1 user
      pattern /a/1 opens A
      pattern /b/7 opens C
      pattern /b/* opens A
      pattern /c opens A
    app ios
      version 2 has 20 users
      pattern /b/* opens A
      pattern /c opens C
    app ios
      version 3 has 300 users
      pattern /** opens A
    """
  expect shares_of(file)
    == ["300: send to ios >= 3", "20: send to ios >= 2 and < 3", "0: ", "1: send to ios < 2"]
}

test "a link with no `send` line has one for each platform, even one that nobody uses" {
  file = """
    link a /a
      opens A
      fallback /b
    app web
      version 1 has 0 users
    app ios
      version 1 has 1 user
      pattern /* opens A
    app android
      version 1 has 20 users
      pattern /* opens A
    app ios
      version 2 has 0 users
    """
  expect shares_of(file) == ["21: send to web, send to ios, send to android", "0: "]
}

test "a version that meets two lines counts once, and one that meets none isn't planned" {
  file = """
    link a /a
      opens A
      send to ios >= 2
      send to ios > 1
      send to ios >= 2
      fallback /b
    app ios
      version 1 has 1 user
    app ios
      version 2 has 20 users
      pattern /b opens A
    """
  expect shares_of(file) == ["0: ", "20: send to ios >= 2, send to ios > 1, send to ios >= 2"]
  expect plan_of(file).choices == [:address(0), :address(1)]
}

test "where nothing works, each address's failures are kept in turn" {
  file = """
    link a /a/\{id:int}
      opens A
      fallback /b opens B
    app ios
      version 1 has 1 user
      pattern /a/1 opens A
      pattern /* opens A
      pattern /b opens B
    """
  expect plan_of(file).choices == [
    :nothing([
      [Outcome { link: "/a/2".bytes, winner: none, intended: none }],
      [Outcome { link: "/b".bytes, winner: 1, intended: 2 }],
    ]),
  ]
  expect shares_of(file) == ["0: ", "0: "]
}

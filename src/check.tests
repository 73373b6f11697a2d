import ./helpers { outcomes_for, verdict_of }

test "a broad pattern steals links only from later ones" {
  broad = `/{user}/** opens Profile`
  narrow = `/post/{id:int} opens Right`
  expect outcomes_for(`/post/{id:int}`, [broad, narrow]) == ["/post/1 0 1"]
  expect outcomes_for(`/post/{id:int}`, [narrow, broad]) == ["/post/1 0 0"]
}

test "one value of a blank can be captured, unless its type leaves that value out" {
  patterns = ["/settings opens Settings", `/{user} opens Fine`]
  expect outcomes_for(`/{user:slug}`, patterns) == ["/a 1 1", "/settings 0 1"]
  expect outcomes_for(`/{user:name}`, patterns, "type name [a-z] except settings") == ["/a 1 1"]
}

test "a pattern that's too narrow leaves some links with no screen" {
  expect outcomes_for(`/p/{id:int}`, [`/p/{id:short} opens Right`], "type short [0-9] 1..9")
    == ["/p/1 0 0", "/p/1111111111 - -"]
  expect outcomes_for("/p", []) == ["/p - -"]
}

test "several patterns can cover a template together, and shield it from a later one" {
  patterns = ["/a opens Right", "/b opens Fine", "/* opens Wrong"]
  expect outcomes_for(`/{tab:tab}`, patterns, "type tab one of a b") == ["/a 0 0", "/b 1 1"]
}

test "a pattern needs all of its parameters, in any order" {
  patterns = [`/p?id=7&tab=likes opens Wrong`, `/p?id={id:int} opens Right`]
  expect outcomes_for(`/p?tab={tab:slug}&id={id:int}`, patterns)
    == ["/p?tab=a&id=1 1 1", "/p?tab=likes&id=7 0 1"]
}

test "users count once however many ways a link fails, and only if they're sent it" {
  verdict = verdict_of("""
    link a /\{name:slug}
      opens Profile
      send to ios >= 2
      send to ios >= 3
    app ios
      version 1 has 1 user
      version 2 has 20 users
      version 3 has 300 users
      version 4 has 0 users
      pattern /help opens Help
      pattern /\{id:int} opens Post
    app ios
      version 5 has 4,000 users
      pattern /* opens Profile
    app android
      version 9 has 50,000 users
    """)
  expect verdict.apps.map(app => app.outcomes.count(outcome => outcome.is_failure())) == [3, 0, 0]
  expect verdict.apps.map(app => app.recipients.map(version => version.name).join(" "))
    == ["2 3", "5", ""]
  expect (verdict.exposed_users, verdict.reached_users) == (320, 4320)
}

// These tests run the real main on a simulated machine.
import server/scenarios { CommandResult, run_command, start_command }

const chirp: Str = embed "../examples/chirp.links"
const chirp_report: Str = embed "../examples/chirp.report"

const one_app = "app ios\nversion 1 has 1 user\npattern /a opens A\n"

const story = """
  link story https://c.example/story/\{id:int}
    opens Story
    fallback https://c.example/s/\{id:int}
    fallback https://c.example/ opens Home or Feed

  app ios
    version 3.0 has 40 users

  app ios
    version 4.2 has 500 users
    pattern https://c.example/s/\{id:int} opens Story
    pattern https://c.example/ opens Home

  app ios
    version 5.0 has 9,000 users
    pattern https://c.example/story/\{id:int} opens Story
    pattern https://c.example/s/\{id:int} opens Story
  """

fn with_tool(scene: fn()) {
  scenarios.run(main, autostart: false, files: [("chirp", chirp), ("bad", "\nlnk a /a")], scene)
}

test "a release with failures exits with 1" with scenarios {
  with_tool(() => {
    expect run_command("chirp") == CommandResult { exit_code: 1, stdout: chirp_report }
  })
}

test "a clean release exits with 0, and points out a link that nobody is sent" with scenarios {
  input = one_app + "link a /a\nopens A\nlink b /b\nopens B\nsend to ios > 1"
  stdout = """
    ok a: sent to 1 user

    unsent b: no version in use is sent this link

    Failing links: 0 of 2

    """
  with_tool(() => {
    expect run_command("-", input: input) == CommandResult { stdout }
  })
}

test "a wrong screen isn't a theft if no later pattern is right" with scenarios {
  stdout = """
    FAIL a: 1 of 1 user exposed
      line 4: /a should open B or C
      ios 1 (1 user)
        wrong screen: /a opens A
          captured by line 3: /a

    Failing links: 1 of 1

    """
  with_tool(() => {
    expect run_command("-", input: one_app + "link a /a\nopens B or C")
      == CommandResult { exit_code: 1, stdout }
  })
}

test "--all lists every pattern that can capture a template" with scenarios {
  input = one_app
    + "pattern /b opens B\npattern /* opens A\npattern /** opens C\n"
    + "link a /\{name:slug}\nopens A"
  stdout = """
    FAIL a: 1 of 1 user exposed
      line 7: /\{name:slug} should open A
      ios 1 (1 user)
        right screen: /a opens A
          captured by line 3: /a
        wrong screen: /b opens B
          captured by line 4: /b
          stolen from line 5: /*
        right screen: /c opens A
          captured by line 5: /*

    Failing links: 1 of 1

    """
  with_tool(() => {
    expect run_command("--all -", input: input) == CommandResult { exit_code: 1, stdout }
  })
}

test "--all ends each link's part with the versions in use that aren't sent it" with scenarios {
  input = """
    link inbox /inbox
      opens Inbox
      send to ios <= 6
    link live /live
      opens Live
      send to ios >= 7
    link shop /shop
      opens Shop
      send to iso
    app ios
      version 6.2 has 200 users
      version 6.0 has 9,000 users
      version 6.1 has 1,500 users
      version 6.3 has 0 users
      pattern /inbox opens Inbox
    app iso
      version 5 has 1 user
    app ios
      version 3 has 0 users
    """
  stdout = """
    ok inbox: sent to 9,000 users
      line 1: /inbox should open Inbox
      ios 6.0 (9,000 users)
        right screen: /inbox opens Inbox
          captured by line 15: /inbox
      not sent to ios 6.2, 6.1 (1,700 users)
      not sent to iso 5 (1 user)

    unsent live: no version in use is sent this link
      line 4: /live should open Live
      not sent to ios 6.2, 6.0, 6.1 (10,700 users)
      not sent to iso 5 (1 user)

    FAIL shop: 1 of 1 user exposed
      line 7: /shop should open Shop
      iso 5 (1 user)
        no screen: /shop matches no pattern
      not sent to ios 6.2, 6.0, 6.1 (10,700 users)

    Failing links: 1 of 3

    """
  with_tool(() => {
    expect run_command("--all -", input: input) == CommandResult { exit_code: 1, stdout }
  })
}

test "a name can't send control characters to the terminal" with scenarios {
  with_tool(() => {
    expect run_command("-", input: one_app + "link \u{1b}[2J /a\nopens A").stdout
      .starts_with("ok \u{fffd}[2J: ")
  })
}

test "input that can't be used exits with 2, and prints no report" with scenarios {
  with_tool(() => {
    expect run_command("x")
      == CommandResult { exit_code: 2, stderr: "linkcheck: \"x\": no such file or folder\n" }
    expect run_command("-", input: one_app)
      == CommandResult { exit_code: 2, stderr: "linkcheck: -: there's no `link` line\n" }
    bad = run_command("bad")
    expect (bad.exit_code, bad.stdout) == (2, "")
    expect bad.stderr.starts_with("linkcheck: bad:2: a line can't start with `lnk`")
    expect run_command("").exit_code == 2
    expect run_command("--help").stdout.contains("usage")
  })
}

test "a type with no value can't make a link pass on an app with no patterns" with scenarios {
  input = "type x [a] 1 except a\nlink l /\{v:x}\nopens A\napp ios\nversion 1 has 1 user"
  stderr = "linkcheck: -:1: `except` leaves the type `x` with no value\n"
  with_tool(() => {
    expect run_command("-", input: input) == CommandResult { exit_code: 2, stderr }
  })
}

test "a condition that only other versions could meet isn't a mistake" with scenarios {
  input = """
    link post /p/\{id:int}
      opens Post
      send to ios >= 70
      send to ios > 5 and < 5.0.1
    link room /r/\{id:int}
      opens Room
      send to ios >= 5 and <= 5.0 and != 6
    app ios
      version 5.0 has 10 users
      version 5.0.1 has 20 users
      pattern /r/* opens Room
    """
  stdout = """
    unsent post: no version in use is sent this link

    ok room: sent to 10 users

    Failing links: 0 of 2

    """
  with_tool(() => {
    expect run_command("-", input: input) == CommandResult { stdout }
  })
}

test "`or` and a word with a comma inside it are checked as values" with scenarios {
  input = """
    type language one of en or
    type fields one of posts,likes
    link help /help/\{language:language}?show=\{show:fields}
      opens Help
    app ios
      version 6 has 10 users
      pattern /help/en?show=posts,likes opens Help
    """
  stdout = """
    FAIL help: 10 of 10 users exposed
      line 3: /help/\{language:language}?show=\{show:fields} should open Help
      ios 6 (10 users)
        no screen: /help/or?show=posts,likes matches no pattern

    Failing links: 1 of 1

    """
  with_tool(() => {
    expect run_command("-", input: input) == CommandResult { exit_code: 1, stdout }
  })
}

test "fallbacks don't change the report" with scenarios {
  stdout = """
    FAIL story: 540 of 9,540 users exposed
      line 1: https://c.example/story/\{id:int} should open Story
      ios 3.0 (40 users)
        no screen: https://c.example/story/1 matches no pattern
      ios 4.2 (500 users)
        no screen: https://c.example/story/1 matches no pattern

    Failing links: 1 of 1

    """
  with_tool(() => {
    expect run_command("-", input: story) == CommandResult { exit_code: 1, stdout }
  })
}

test "a slip in or after a fallback is refused with any options" with scenarios {
  app = "\napp ios\nversion 1 has 10 users\npattern /** opens Home"
  late_opens = "link story /story/\{id:int}\nopens Story\nfallback /\nopens Home"
  untyped = "link home /\nopens Home\nfallback /s/\{id}"
  with_tool(() => {
    for arguments in ["-", "--all -"] {
      for (link, line) in [(late_opens, 4), (untyped, 3)] {
        run = run_command(arguments, input: link + app)
        expect (run.exit_code, run.stdout) == (2, "")
        expect run.stderr.starts_with("linkcheck: -:{line}: ")
      }
    }
  })
}

test "a reader that goes away ends the tool with 141" with scenarios {
  with_tool(() => {
    process = start_command("chirp")
    process.close_output()
    expect process.wait_for_exit(1m) == 141
  })
}

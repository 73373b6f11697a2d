// These tests run the real main on a simulated machine.
import server/scenarios { CommandResult, run_command, start_command }

const chirp: Str = embed "../examples/chirp.links"
const chirp_report: Str = embed "../examples/chirp.report"
const reply: Str = embed "../examples/reply.links"
const story: Str = embed "../examples/story.links"
const readme: Str = embed "../README.md"

const one_app = "app ios\nversion 1 has 1 user\npattern /a opens A\n"

fn with_tool(scene: fn()) {
  scenarios.run(main, autostart: false, files: [("chirp", chirp), ("bad", "\nlnk a /a")], scene)
}

// The file gets this report and exit code, and nothing goes to standard error.
fn expect_report(options: Str, input: Str, exit_code: Int, stdout: Str) {
  with_tool(() => {
    expect run_command("- {options}", input: input) == CommandResult { exit_code, stdout }
  })
}

// With any options, the file gets this refusal and no report.
fn expect_refusal(input: Str, line: Int, message: Str) {
  with_tool(() => {
    for arguments in ["-", "--all -", "--plan -"] {
      expect run_command(arguments, input: input)
        == CommandResult { exit_code: 2, stderr: "linkcheck: -:{line}: {message}\n" }
    }
  })
}

// Exit codes, input and output.

test "a release with failures exits with 1" with scenarios {
  with_tool(() => {
    expect run_command("chirp") == CommandResult { exit_code: 1, stdout: chirp_report }
  })
}

fn as_code_block(text: Str) -> Text {
  "\n\n"
    + text.lines().map(line => if line.is_empty() { "\n" } else { "    {line}\n" }).join("")
    + "\n"
}

test "README.md shows each of its example files whole, and what it really prints" with scenarios {
  (file, arguments) = each((reply, "-"), (story, "- --plan"))
  with_tool(() => {
    run = run_command(arguments, input: file)
    expect run.exit_code == 1
    expect readme.contains(as_code_block(file)) and readme.contains(as_code_block(run.stdout))
  })
}

test "a clean release exits with 0, and points out a link that nobody is sent" with scenarios {
  input = one_app + "link a /a\nopens A\nlink b /b\nopens B\nsend to ios > 1"
  stdout = """
    ok a: sent to 1 user

    unsent b: no version in use is sent this link

    Failing links: 0 of 2

    """
  expect_report("", input, 0, stdout)
}

test "input that can't be used exits with 2, and prints no report" with scenarios {
  with_tool(() => {
    expect run_command("x")
      == CommandResult { exit_code: 2, stderr: "linkcheck: \"x\": no such file or folder\n" }
    expect run_command("-", input: one_app)
      == CommandResult { exit_code: 2, stderr: "linkcheck: -: there's no `link` line\n" }
    bad = run_command("bad")
    expect (bad.exit_code, bad.stdout) == (2, "")
    expect bad.stderr.starts_with("linkcheck: bad:2: a line can't start with `lnk`")
    expect run_command("").exit_code == 2
    expect run_command("--help").stdout.contains("usage")
  })
}

test "a reader that goes away ends the tool with 141" with scenarios {
  with_tool(() => {
    process = start_command("chirp")
    process.close_output()
    expect process.wait_for_exit(1m) == 141
  })
}

test "a name can't send control characters to the terminal" with scenarios {
  with_tool(() => {
    expect run_command("-", input: one_app + "link \u{1b}[2J /a\nopens A").stdout
      .starts_with("ok \u{fffd}[2J: ")
  })
}

// The report.

test "a wrong screen isn't a theft if no later pattern is right" with scenarios {
  stdout = """
    FAIL a: 1 of 1 user exposed
      line 4: /a should open B or C
      ios 1 (1 user)
        wrong screen: /a opens A
          captured by line 3: /a

    Failing links: 1 of 1

    """
  expect_report("", one_app + "link a /a\nopens B or C", 1, stdout)
}

test "each app has its own order of patterns, in a file from Windows too" with scenarios {
  input = """
    link page /\{name:slug}
      opens Page
    app ios
      version 1 has 1,000 users
      pattern /help opens Help
      pattern /\{id:int} opens Post
      pattern /* opens Page
    app ios
      version 2 has 20 users
      pattern /* opens Page
      pattern /\{id:int} opens Post
      pattern /help opens Help
    app android
      version 1 has 300 users
      pattern /\{id:int} opens Page
    """
  stdout = """
    FAIL page: 1,300 of 1,320 users exposed
      line 1: /\{name:slug} should open Page
      ios 1 (1,000 users)
        right screen: /a opens Page
          captured by line 7: /*
        wrong screen: /1 opens Post
          captured by line 6: /\{id:int}
          stolen from line 7: /*
        wrong screen: /help opens Help
          captured by line 5: /help
          stolen from line 7: /*
      ios 2 (20 users)
        right screen: /a opens Page
          captured by line 10: /*
      android 1 (300 users)
        no screen: /a matches no pattern
        right screen: /1 opens Page
          captured by line 15: /\{id:int}

    Failing links: 1 of 1

    """
  expect_report("--all", "\u{feff}" + input.replace("\n", "\r\n") + "\r\n", 1, stdout)
}

test "each of twenty thieves gets an example, shortest first" with scenarios {
  words = "sale promo gift live event offer deal shop news help".words().list()
    + "invite bonus quiz poll story reel music game vote club".words().list()
  input = """
    link page /\{title:slug}
      opens Page
    app ios
      version 1 has 100 users
    {words.map(word => "  pattern /*{word}* opens Promo").join("\n")}
      pattern /* opens Page
    app ios
      version 2 has 7 users
      pattern /*sale* opens Page
      pattern /*gift* opens Promo
      pattern /* opens Page
    """
  thefts = words.sorted_by(word => (word.size, word)).map(word => """
        wrong screen: /{word} opens Promo
          captured by line {5 + (words.find(word) else panic("it's listed"))}: /*{word}*
          stolen from line 25: /*
    """)
  stdout = """
    FAIL page: 107 of 107 users exposed
      line 1: /\{title:slug} should open Page
      ios 1 (100 users)
    {thefts.join("\n")}
      ios 2 (7 users)
        wrong screen: /gift opens Promo
          captured by line 29: /*gift*
          stolen from line 30: /*

    Failing links: 1 of 1

    """
  expect_report("", input, 1, stdout)
}

test "a blank with words gets its plainest value" with scenarios {
  input = """
    type handle [a-z] 3..15 except aaa help
    type region one of asia us EU uk
    type rare [ab] 2 except aa ab
    link shop /shop/\{u:handle}/\{r:region}/\{q:text}/\{n:int}
      opens Shop
    link rare /rare/\{x:rare}
      opens Rare
    app ios
      version 1 has 10 users
      pattern /** opens Home
    app android
      version 1 has 5 users
    """
  stdout = """
    FAIL shop: 15 of 15 users exposed
      line 4: /shop/\{u:handle}/\{r:region}/\{q:text}/\{n:int} should open Shop
      ios 1 (10 users)
        wrong screen: /shop/aab/uk/a/1 opens Home
          captured by line 10: /**
      android 1 (5 users)
        no screen: /shop/aab/uk/a/1 matches no pattern

    FAIL rare: 15 of 15 users exposed
      line 6: /rare/\{x:rare} should open Rare
      ios 1 (10 users)
        wrong screen: /rare/ba opens Home
          captured by line 10: /**
      android 1 (5 users)
        no screen: /rare/ba matches no pattern

    Failing links: 2 of 2

    """
  expect_report("", input, 1, stdout)
}

test "fallbacks don't change the report" with scenarios {
  stdout = """
    FAIL story: 540 of 9,540 users exposed
      line 1: https://c.example/story/\{id:int} should open Story
      ios 3.0 (40 users)
        no screen: https://c.example/story/1 matches no pattern
      ios 4.2 (500 users)
        no screen: https://c.example/story/1 matches no pattern

    Failing links: 1 of 1

    """
  expect_report("", story, 1, stdout)
}

test "--all lists every pattern that can capture a template" with scenarios {
  input = one_app
    + "pattern /b opens B\npattern /* opens A\npattern /** opens C\n"
    + "link a /\{name:slug}\nopens A"
  stdout = """
    FAIL a: 1 of 1 user exposed
      line 7: /\{name:slug} should open A
      ios 1 (1 user)
        right screen: /a opens A
          captured by line 3: /a
        wrong screen: /b opens B
          captured by line 4: /b
          stolen from line 5: /*
        right screen: /c opens A
          captured by line 5: /*

    Failing links: 1 of 1

    """
  expect_report("--all", input, 1, stdout)
}

test "--all ends each link's part with the versions in use that aren't sent it" with scenarios {
  input = """
    link inbox /inbox
      opens Inbox
      send to ios <= 6
    link live /live
      opens Live
      send to ios >= 7
    link shop /shop
      opens Shop
      send to iso
    app ios
      version 6.2 has 200 users
      version 6.0 has 9,000 users
      version 6.1 has 1,500 users
      version 6.3 has 0 users
      pattern /inbox opens Inbox
    app iso
      version 5 has 1 user
    app ios
      version 3 has 0 users
    """
  stdout = """
    ok inbox: sent to 9,000 users
      line 1: /inbox should open Inbox
      ios 6.0 (9,000 users)
        right screen: /inbox opens Inbox
          captured by line 15: /inbox
      not sent to ios 6.2, 6.1 (1,700 users)
      not sent to iso 5 (1 user)

    unsent live: no version in use is sent this link
      line 4: /live should open Live
      not sent to ios 6.2, 6.0, 6.1 (10,700 users)
      not sent to iso 5 (1 user)

    FAIL shop: 1 of 1 user exposed
      line 7: /shop should open Shop
      iso 5 (1 user)
        no screen: /shop matches no pattern
      not sent to ios 6.2, 6.0, 6.1 (10,700 users)

    Failing links: 1 of 3

    """
  expect_report("--all", input, 1, stdout)
}

// Plans.

test "--plan gives each version the first address that works there" with scenarios {
  stdout = """
    FAIL story: 540 of 9,540 users exposed
      line 1: https://c.example/story/\{id:int} (9,000 users)
        send to ios >= 5.0
      line 3: https://c.example/s/\{id:int} (500 users)
        send to ios >= 4.2 and < 5.0
      line 4: https://c.example/ (0 users)
        don't send
      nothing works on ios 3.0 (40 users)
        no screen: https://c.example/story/1 matches no pattern
        no screen: https://c.example/s/1 matches no pattern
        no screen: https://c.example/ matches no pattern

    Failing links: 1 of 1

    """
  expect_report("--plan", story, 1, stdout)
}

test "--plan holds a link back where nothing works, and only plans links that fail" with scenarios {
  input = """
    link room /live/\{id:int}
      opens Room
    link home /
      opens Home
      fallback /nowhere
    link later /later
      opens Later
      send to ios >= 9

    app android
      version 2 has 700 users
      pattern /live/\{id:int} opens Room
      pattern / opens Home

    app ios
      version 5 has 4,000 users
      version 4.9 has 300 users
      version 6.0 has 1 user
      pattern /live/\{id:int} opens Room
      pattern / opens Home

    app ios
      version 4.11 has 20 users
      version 5.5 has 0 users
      version 4.10 has 60 users
      pattern /\{user}/* opens Album
      pattern /live/\{id:int} opens Room
      pattern / opens Home
    """
  stdout = """
    FAIL room: 80 of 5,081 users exposed
      line 1: /live/\{id:int} (5,001 users)
        send to android
        send to ios < 4.10
        send to ios >= 5
      nothing works on ios 4.11, 4.10 (80 users)
        wrong screen: /live/1 opens Album
          captured by line 26: /\{user}/*
          stolen from line 27: /live/\{id:int}

    ok home: sent to 5,081 users

    unsent later: no version in use is sent this link

    Failing links: 1 of 3

    """
  expect_report("--plan", input, 1, stdout)
}

test "--plan narrows each `send` line, and keeps one that no version in use meets" with scenarios {
  input = """
    link invite /invite/\{code:int}
      opens Invite
      send to android >= 70
      send to iOS > 3.00 and != 5.1 and <= 7
      fallback /i/\{code:int}

    app ios
      version 3 has 10 users
      version 5.1 has 20 users

    app ios
      version 4.0 has 100 users
      version 6.2 has 200 users
      pattern /i/* opens Invite

    app ios
      version 5.0 has 1,000 users
      version 6 has 2,000 users
      version 8 has 4,000 users
      pattern /invite/* opens Invite

    app android
      version 9 has 50 users
    """
  stdout = """
    FAIL invite: 300 of 3,300 users exposed
      line 1: /invite/\{code:int} (3,000 users)
        send to android >= 70
        send to ios >= 5.0 and != 5.1 and < 6.2
      line 5: /i/\{code:int} (300 users)
        send to ios > 3.00 and != 5.1 and < 5.0
        send to ios >= 6.2 and != 5.1 and <= 7

    Failing links: 1 of 1

    """
  expect_report("--plan", input, 1, stdout)
}

test "--plan passes over an address that only works for some of its links" with scenarios {
  input = """
    type old_id [0-9] 1..3
    type handle [a-z] 3..8
    link clip /clip/\{id:int}
      opens Clip
      opens Post
      fallback /post/\{id:int}
      fallback /u/\{author:handle}
      fallback /u/\{author:handle} opens Feed or Profile

    app android
      version 1 has 1 user
      pattern /post/\{id:old_id} opens Post
      pattern /u/\{name} opens Profile

    app android
      version 2 has 30 users
      pattern /post/\{id:int} opens Post
      pattern /u/\{name} opens Profile

    app ios
      version 1 has 500 users
      pattern /post/* opens Post
    """
  stdout = """
    FAIL clip: 531 of 531 users exposed
      line 3: /clip/\{id:int} (0 users)
        don't send
      line 6: /post/\{id:int} (530 users)
        send to android >= 2
        send to ios
      line 7: /u/\{author:handle} (0 users)
        don't send
      line 8: /u/\{author:handle} (1 user)
        send to android < 2

    Failing links: 1 of 1

    """
  expect_report("--plan", input, 1, stdout)
}

test "a version with no users can get an address from each of two `send` lines" with scenarios {
  input = """
    link story /story/\{id:int}
      opens Story
      send to ios >= 4 and < 7
      send to ios >= 5
      fallback /s/\{id:int}
    app ios
      version 4 has 100 users
      version 7 has 3 users
      pattern /s/* opens Story
    app ios
      version 6 has 2,000 users
      pattern /story/* opens Story
    app ios
      version 5 has 0 users
    """
  stdout = """
    FAIL story: 103 of 2,103 users exposed
      line 1: /story/\{id:int} (2,000 users)
        send to ios >= 6 and < 7
        send to ios >= 5 and < 7
      line 5: /s/\{id:int} (103 users)
        send to ios >= 4 and < 6
        send to ios >= 7

    Failing links: 1 of 1

    """
  expect_report("--plan", input, 1, stdout)
}

test "--plan on a clean release exits with 0, but can't be used with --all" with scenarios {
  input = "link home /\nopens Home\napp ios\nversion 1 has 10 users\npattern /** opens Home"
  with_tool(() => {
    expect run_command("- --plan", input: input)
      == CommandResult { stdout: "ok home: sent to 10 users\n\nFailing links: 0 of 1\n" }
    both = run_command("--plan --all -", input: input)
    expect (both.exit_code, both.stdout) == (2, "")
    expect both.stderr.contains("--plan can't be used with --all")
  })
}

// Samples.

test "an example shows samples, and templates and patterns are printed as written" with scenarios {
  input = """
    type handle [a-z0-9_] 3..15
    sample int 48213
    sample handle maria_k

    link reply https://c.example/\{user:handle}/post/\{id:int}?from=push
      opens Post

    app ios
      version 4.2 has 1,200 users
      pattern https://c.example/\{user}/** opens Profile
      pattern https://c.example/\{user}/post/\{id:int} opens Post

    app android
      version 3.9 has 300 users
      pattern https://c.example/\{user} opens Profile
    """
  stdout = """
    FAIL reply: 1,500 of 1,500 users exposed
      line 5: https://c.example/\{user:handle}/post/\{id:int}?from=push should open Post
      ios 4.2 (1,200 users)
        wrong screen: https://c.example/maria_k/post/48213?from=push opens Profile
          captured by line 10: https://c.example/\{user}/**
          stolen from line 11: https://c.example/\{user}/post/\{id:int}
      android 3.9 (300 users)
        no screen: https://c.example/maria_k/post/48213?from=push matches no pattern

    Failing links: 1 of 1

    """
  expect_report("", input, 1, stdout)
}

test "a sample is shown as it's spelled, and a blank with none gets its plainest value"
    with scenarios {
  input = """
    type code [0-9] 2..6
    sample int 007
    sample uuid 3F2b8c1e-77aa-4d10-9c55-0e6b1a2d4f90
    sample text red%20panda   # as the server encodes it

    link thread https://c.example/\{group:slug}/\{post:int}/\{reply:int}?code=\{c:code}
      opens Thread

    link room https://c.example/live/\{room:uuid}?title=\{title:text}
      opens Room

    app ios
      version 5.0 has 10 users
    """
  stdout = """
    FAIL thread: 10 of 10 users exposed
      line 6: https://c.example/\{group:slug}/\{post:int}/\{reply:int}?code=\{c:code} should open Thread
      ios 5.0 (10 users)
        no screen: https://c.example/a/007/007?code=11 matches no pattern

    FAIL room: 10 of 10 users exposed
      line 9: https://c.example/live/\{room:uuid}?title=\{title:text} should open Room
      ios 5.0 (10 users)
        no screen: https://c.example/live/3F2b8c1e-77aa-4d10-9c55-0e6b1a2d4f90?title=red%20panda matches no pattern

    Failing links: 2 of 2

    """
  expect_report("", input, 1, stdout)
}

test "each app's example leaves out just the samples that would make it untrue" with scenarios {
  input = """
    type handle [a-z0-9_] 3..15
    type old_id [0-9] 1..9
    sample handle maria_k
    sample int 48213
    link reply /\{user:handle}/post/\{id:int}
      opens Post
    app android
      version 3.9 has 300 users
      pattern /*/post/\{id:old_id} opens Post
    app ios
      version 4.2 has 20 users
      pattern /maria_k/post/48213 opens Post
    app ios
      version 5.0 has 1 user
      pattern /help/** opens Help
      pattern /*/post/* opens Post
    """
  stdout = """
    FAIL reply: 321 of 321 users exposed
      line 5: /\{user:handle}/post/\{id:int} should open Post
      android 3.9 (300 users)
        no screen: /maria_k/post/1111111111 matches no pattern
      ios 4.2 (20 users)
        no screen: /maria_k/post/1 matches no pattern
      ios 5.0 (1 user)
        wrong screen: /help/post/48213 opens Help
          captured by line 15: /help/**
          stolen from line 16: /*/post/*

    Failing links: 1 of 1

    """
  expect_report("", input, 1, stdout)
}

test "--all shows samples in links that open the right screen" with scenarios {
  input = """
    type tab one of posts likes
    sample tab posts
    sample int 48213
    sample slug unused-here

    link profile https://c.example/u/\{id:int}?tab=\{tab:tab}
      opens Profile
      send to ios >= 5

    app ios
      version 4.2 has 70 users
      version 5.0 has 9,000 users
      pattern https://c.example/u/\{id:int} opens Profile
    """
  stdout = """
    ok profile: sent to 9,000 users
      line 6: https://c.example/u/\{id:int}?tab=\{tab:tab} should open Profile
      ios 5.0 (9,000 users)
        right screen: https://c.example/u/48213?tab=posts opens Profile
          captured by line 13: https://c.example/u/\{id:int}
      not sent to ios 4.2 (70 users)

    Failing links: 0 of 1

    """
  expect_report("--all", input, 0, stdout)
}

test "--plan shows samples in fallbacks, even from the end of the file" with scenarios {
  input = """
    link story https://c.example/story/\{id:int}
      opens Story
      fallback https://c.example/s/\{name:slug}

    app ios
      version 3.0 has 40 users

    app ios
      version 4.2 has 500 users
      pattern https://c.example/s/* opens Story

    app ios
      version 5.0 has 9,000 users
      pattern https://c.example/story/\{id:int} opens Story

    sample int 48213
    sample slug summer-trip
    """
  stdout = """
    FAIL story: 540 of 9,540 users exposed
      line 1: https://c.example/story/\{id:int} (9,000 users)
        send to ios >= 5.0
      line 3: https://c.example/s/\{name:slug} (500 users)
        send to ios >= 4.2 and < 5.0
      nothing works on ios 3.0 (40 users)
        no screen: https://c.example/story/48213 matches no pattern
        no screen: https://c.example/s/summer-trip matches no pattern

    Failing links: 1 of 1

    """
  expect_report("--plan", input, 1, stdout)
}

// Files that are refused.

test "a type with no value can't make a link pass on an app with no patterns" with scenarios {
  input = "type x [a] 1 except a\nlink l /\{v:x}\nopens A\napp ios\nversion 1 has 1 user"
  expect_refusal(input, 1, "`except` leaves the type `x` with no value")
}

test "a slip in or after a sample is refused" with scenarios {
  handle = "type handle [a-z0-9_] 3..15"
  profile = "\n\nlink profile https://c.example/\{user:handle}\n  opens Profile"
  post = "link post https://c.example/post/\{id:int}\n  opens Post"
  (start, line, message) = each(
    (
      "{handle} except settings\nsample handle settings{profile}",
      2,
      "the type `handle` can't hold `settings`",
    ),
    (
      "{handle}\nsample handle maria_k\nsample handle maria_k{profile}",
      3,
      "line 2 already has a sample for `handle`",
    ),
    (
      "sample int 48213\nsample handle maria_k\n{handle}{profile}",
      2,
      "there's no type `handle`; so far there are int, slug, text, uuid",
    ),
    ("{post}\nsample int 48213\n  send to ios", 4, "this line belongs under a `link` line"),
  )
  expect_refusal("{start}\n\n{one_app}", line, message)
}

test "a slip in or after a fallback is refused with any options" with scenarios {
  app = "\napp ios\nversion 1 has 10 users\npattern /** opens Home"
  late_opens = "link story /story/\{id:int}\nopens Story\nfallback /\nopens Home"
  untyped = "link home /\nopens Home\nfallback /s/\{id}"
  (link, line, message) = each(
    (late_opens, 4, "the link's `opens` lines belong above its fallback on line 3"),
    (untyped, 3, `a template's blank needs a type, as in {id:int}`),
  )
  expect_refusal(link + app, line, message)
}

test "a pattern or a fallback that's copied from a router is refused" with scenarios {
  input = """
    link post /p/\{id:int}
      opens Post
    app ios
      version 5 has 10 users
      pattern /p/:id opens Album
      pattern /p/* opens Post
    """
  if each(true, false) {
    expect_refusal(input, 5, "`/:` looks like a router's syntax; write \{id}, \{id:int}, * or **")
  } else {
    expect_refusal(
      "link home /\nopens Home\nfallback https://c.example/u/[name]/posts\n" + one_app,
      3,
      "`/[` looks like a router's syntax; write a blank with a type, such as \{id:int}",
    )
  }
}

test "an old version can't pass on a newer one's patterns" with scenarios {
  input = """
    link post /post/\{id:int}
      opens Post
    app ios
      version 5.0 has 9,000 users
        pattern /post/\{id:int} opens Post
      version 4.2 has 500 users
        pattern /p/\{id:int} opens Post
    """
  message = "an app's versions share all of its patterns; move this line above line 5, "
    + "or write `app ios` above it to give it patterns of its own"
  expect_refusal(input, 6, message)
}

test "a pasted space can't hide an app, and the message shows it" with scenarios {
  (name, shown) = each(
    ("ios\u{a0}", "ios<U+00A0>"),
    ("iOS\u{200b}", "iOS<U+200B>"),
    ("ios,android", "ios,android"),
  )
  input = """
    link post /p
      opens Post
      send to ios
    app ios
      version 5 has 10 users
      pattern /p opens Post
    app {name}
      version 4 has 500 users
    """
  expect_refusal(
    input,
    7,
    "`{shown}` isn't a platform's name; write one name, of ASCII letters, digits, `-`, `_` and `.`",
  )
}

// Valid files that may look like mistakes, or may not mean what they seem to.

test "a condition that only other versions could meet isn't a mistake" with scenarios {
  input = """
    link post /p/\{id:int}
      opens Post
      send to ios >= 70
      send to ios > 5 and < 5.0.1
    link room /r/\{id:int}
      opens Room
      send to ios >= 5 and <= 5.0 and != 6
    app ios
      version 5.0 has 10 users
      version 5.0.1 has 20 users
      pattern /r/* opens Room
    """
  stdout = """
    unsent post: no version in use is sent this link

    ok room: sent to 10 users

    Failing links: 0 of 2

    """
  expect_report("", input, 0, stdout)
}

test "`or` and a word with a comma inside it are checked as values" with scenarios {
  input = """
    type language one of en or
    type fields one of posts,likes
    link help /help/\{language:language}?show=\{show:fields}
      opens Help
    app ios
      version 6 has 10 users
      pattern /help/en?show=posts,likes opens Help
    """
  stdout = """
    FAIL help: 10 of 10 users exposed
      line 3: /help/\{language:language}?show=\{show:fields} should open Help
      ios 6 (10 users)
        no screen: /help/or?show=posts,likes matches no pattern

    Failing links: 1 of 1

    """
  expect_report("", input, 1, stdout)
}

test "a router's characters are valid where they don't begin a path segment" with scenarios {
  input = """
    link wiki https://c.example:8443/.well-known/Help:Mercury_(planet).html?next=/:home&ids=[1]#/(top)
      opens Wiki
      send to Android-TV_2.x
    app android-tv_2.x   # télé
      version 5 has 10 users
      version 6 has 5 users
      pattern https://c.example:8443/.well-known/Help:*_(planet).*?next=/:home opens Wiki
    app ios
      version 4 has 500 users
    """
  stdout = "ok wiki: sent to 15 users\n\nFailing links: 0 of 1\n"
  expect_report("", input, 0, stdout)
}

test "a type has no ranges of numbers, quotes or `;`, and `#` cuts it short" with scenarios {
  input = """
    type month [1-12]
    type day one of 1..12
    type tab one of 'posts' likes; #sports news
    link month /m/\{m:month}
      opens Month
    link day /d/\{d:day}
      opens Day
    link tab /t/\{t:tab}
      opens Tab
    app ios
      version 1 has 10 users
      pattern /m/7 opens Other
      pattern /m/10 opens Other
      pattern /m/212 opens Other
      pattern /m/* opens Month
      pattern /t/posts opens Other
      pattern /t/likes opens Other
      pattern /t/news opens Other
      pattern /t/likes; opens Tab
    """
  stdout = """
    FAIL month: 10 of 10 users exposed
      line 4: /m/\{m:month} should open Month
      ios 1 (10 users)
        wrong screen: /m/212 opens Other
          captured by line 14: /m/212
          stolen from line 15: /m/*

    FAIL day: 10 of 10 users exposed
      line 6: /d/\{d:day} should open Day
      ios 1 (10 users)
        no screen: /d/1..12 matches no pattern

    FAIL tab: 10 of 10 users exposed
      line 8: /t/\{t:tab} should open Tab
      ios 1 (10 users)
        no screen: /t/'posts' matches no pattern

    Failing links: 3 of 3

    """
  expect_report("", input, 1, stdout)
}

test "a pattern with no host, `/**/` or `=*` steals less than it may seem to" with scenarios {
  input = """
    link post https://c.example/post/\{id:int}
      opens Post
    link short https://c.example/a/b
      opens Short
    link draft https://c.example/draft?edit
      opens Draft
    link tags https://c.example/tags?t=\{first:slug}&t=news#top
      opens News
    app ios
      version 1 has 10 users
      pattern /\{user}/* opens Album
      pattern https://c.example/a/**/b opens Deep
      pattern https://c.example/draft?edit=* opens Editor
      pattern https://c.example/tags?t=news opens News
      pattern **/post/* opens Post
      pattern https://c.example/a/b opens Short
      pattern https://c.example/draft opens Draft
    """
  stdout = """
    ok post: sent to 10 users

    ok short: sent to 10 users

    ok draft: sent to 10 users

    ok tags: sent to 10 users

    Failing links: 0 of 4

    """
  expect_report("", input, 0, stdout)
}

test "5.05 is 5.5, and a lone carriage return doesn't end a comment" with scenarios {
  input = """
    link old /old
      opens Old
      send to ios < 5.1
    # from another file\rlink lost /lost
    app ios
      version 5.0 has 10 users
      version 5.05 has 200 users
      pattern /old opens Old
    """
  stdout = """
    ok old: sent to 10 users
      line 1: /old should open Old
      ios 5.0 (10 users)
        right screen: /old opens Old
          captured by line 8: /old
      not sent to ios 5.05 (200 users)

    Failing links: 0 of 1

    """
  expect_report("--all", input, 0, stdout)
}

# Links Old Apps Can't Open

People keep old versions of an app for years, while its server sends everyone new links. `linkcheck` is a command that tells a release manager which of those links can open the wrong screen, or none, on a version that's still in use. For each such link, it prints an example and the number of users exposed. It covers every way to fill in a link's blanks, and not just a few.

## A first check

You describe your links and apps in a release file. This one is examples/reply.links. It has one link *template*, in which `{id:int}` is a *blank* for any digits, and three app versions. Each of those has the address *patterns* that it tries, in order.

    link new-reply https://chirp.example/post/{id:int}
      opens Post

    app ios
      version 4.2 has 1,200 users
      pattern https://chirp.example/{user}/* opens Album
      pattern https://chirp.example/post/{id:int} opens Post

    app ios
      version 6.0 has 90,000 users
      pattern https://chirp.example/post/{id:int} opens Post

    app android
      version 3.9 has 25,000 users
      pattern https://chirp.example/{user} opens Profile

From the top of this project, build the program and give it the file. The build also runs the proofs and tests, so the first one takes a few minutes.

    stet release -o out/linkcheck
    out/linkcheck examples/reply.links

It prints this report:

    FAIL new-reply: 26,200 of 116,200 users exposed
      line 1: https://chirp.example/post/{id:int} should open Post
      ios 4.2 (1,200 users)
        wrong screen: https://chirp.example/post/1 opens Album
          captured by line 6: https://chirp.example/{user}/*
          stolen from line 7: https://chirp.example/post/{id:int}
      android 3.9 (25,000 users)
        no screen: https://chirp.example/post/1 matches no pattern

    Failing links: 1 of 1

On iOS 4.2, a broad pattern takes `post` for a user's name, and so *steals* the link from the pattern below it. Android 3.9 has no pattern for the link at all. iOS 6.0 opens every such link, so it isn't listed. There's a longer release in examples/chirp.links.

With `--all`, the report also lists the patterns that capture a link and open the right screen, and who isn't sent it. With `--plan`, it says which address each version should get. You can't use both at once. Give `-` as the file to read standard input.

The exit code is 0 if no link fails, 1 if one does, 2 if the input can't be used, and 3 if the report couldn't be written. A closed pipe, as with `| head`, ends the program with 141. Before you rely on a 0, read [How a file can pass when it shouldn't](#how-a-file-can-pass-when-it-shouldnt).

## The release file

This file has every kind of line.

    type handle [a-z0-9_] 3..15 except settings search
    type tab one of posts likes
    sample handle maria_k             # for example links to show

    link shared-profile https://chirp.example/{user:handle}?tab={tab:tab}
      opens Profile or Person         # either screen is right
      send to ios >= 5.0 and < 7      # one `send` line has to hold
      send to android
      fallback https://chirp.example/u/{id:int}      # only for --plan, best first
      fallback https://chirp.example/ opens Home

    app ios                           # versions that have the same patterns
      version 5.0 has 12,000 users
      version 5.1 has 300 users
      pattern https://chirp.example/settings  opens Settings
      pattern https://chirp.example/{user}    opens Profile

    app android
      version 3.9 has 25,000 users
      pattern https://chirp.example/*?tab=posts  opens Person

Indentation is optional, and a word that starts with `#` begins a comment. The versions in an `app` block share all of its patterns, so a `version` line that comes after one of them is refused. Repeat `app ios` for each different list of patterns.

A platform's name may hold only ASCII letters, digits, `-`, `_` and `.`. Any other is refused, and the message spells out what may be invisible, as in `ios<U+00A0>` for a pasted no-break space.

**Sending.** A link with no `send` line goes to every version. A link with any goes only to the platforms that they name. Bounds use `<`, `<=`, `=`, `!=`, `>=` and `>`. Versions compare as numbers, so 4.10 is after 4.9, and 5 is 5.0. A `send` line is refused if no version number at all could meet its bounds, as with `>= 7 and < 5`. The versions in the file play no part, so `>= 70` is accepted.

A version is *in use* if it has any users. With `--all`, each link's part of the report ends with a line for each `app` block that has versions in use that aren't sent the link.

      not sent to ios 6.1, 6.2 (700 users)
      not sent to iso 5 (1 user)

**Fallbacks.** A link may end with `fallback` lines. Each is a template with its own blanks, and should open the link's screens unless it has an `opens` of its own, on the same line. An `opens` or `send` line after a fallback is refused, since it looks like the fallback's. A mistaken fallback is always refused, but only `--plan` searches them.

**Blanks.** Each blank in a template has a type, and is never empty. You can declare your own types above the lines that use them.

| Type | Holds |
|-|-|
| `int` | digits, any number of them |
| `slug` | lower-case letters, digits and `-` |
| `uuid` | 8-4-4-4-12 hex digits, in either case |
| `text` | letters, digits, `-._~` and escapes such as `%20` |
| `type NAME one of WORD...` | one of those words |
| `type NAME [CHARS] LENGTH except WORD...` | those characters, but not those words. LENGTH is like `8`, `3..15` or `3..`. It and `except` are optional, and `except` has to leave some value |

Separate a type's words with spaces alone. A word that ends in a comma is refused, and so is `except` after `one of`.

**Samples.** `sample TYPE VALUE` gives a type a value for example links to show in its blanks, so `/aaa/post/1` becomes `/maria_k/post/48213`. The type has to be built in or declared above, has to hold the value, and can have only one sample. The line ends the block above it, and applies to the whole file. Samples change nothing in a report but its example links.

An example always does what the report says of it, so a blank leaves out its sample where that would change the pattern that wins, or the one that it's stolen from. On an app that only rejects ids of ten digits, you get `/maria_k/post/1111111111`. If either of two samples can be shown, but not both, the first is. The other blanks are filled to make the link as short as it can be.

**Patterns.** The first pattern that matches wins. It has to match all of a link before the `?` or `#`, exactly as it's spelled.

| In a pattern | Matches |
|-|-|
| `{name:type}` | a value of that type |
| `{name}` | one or more characters, within a path segment or a query value |
| `*` | the same, or nothing |
| `**` | any part of the path, slashes included |
| `?a=1&b={b}` | a link that has those parameters, in any order. Other parameters and the fragment are ignored |

A pattern that's copied from a router has to be rewritten in these terms. A template, fallback or pattern is refused if it has a `/` directly followed by `:`, `[`, `(` or `.*` before any `?` or `#`, as `/p/:id`, `/p/[id]`, `/p/(.*)` and `/p/.*` do. Those characters are valid elsewhere.

## How a file can pass when it shouldn't

The program checks what your file says, and can't tell whether your server and apps really behave that way. A file can be accepted and hide a failure in each of these ways.

**A version isn't checked.** `--all` lists the versions in use that aren't sent a link, so it shows the first four.
- A misspelled `app iso` is a platform of its own, so `send to ios` skips it.
- `<= 6` leaves out 6.1, which is after 6.
- Version 5.05 is 5.5, so `< 5.1` leaves it out.
- A link that no version in use is sent, as with `>= 70` for `>= 7.0`, is reported as `unsent`, and doesn't fail the release.
- A version that isn't in the file, or has 0 users, is never checked. A plan may still give it an address that it can't open.

**A line isn't read.**
- A lone carriage return doesn't end a comment, so in a file with mixed line ends, a comment can swallow the next line.

**A blank holds less than you meant,** so some of your links are never tried.
- There are no ranges of numbers. `[1-12]` is a set of characters, which has just 1 and 2, and `one of 1..12` is one word.
- In a `one of` list, single quotes and `;` are part of the word, and so is a comma inside it, as in `posts,likes`. `or` is an ordinary word.
- In such a list, `#sports` begins a comment, so it and the words after it are lost.
- `text` has no bare `+`, `@` or `'`, so it doesn't cover a value such as `red+panda`.

**A pattern matches less than it does in your app,** so it isn't seen to steal a link.
- Any router syntax that isn't refused is read as literal text, so `/p/$id` and `/p/post-:id` match only themselves.
- A pattern that begins with `/` never matches a link that begins with `https://`.
- `/a/**/b` doesn't match `/a/b`, and `/help/**` doesn't match `/help`.
- `?edit=*` doesn't match a bare `?edit`.
- Case, escapes and a final `/` all matter, even the case of a host.

**Your app or server goes by something that the file can't say.**
- The right screen goes by its name, and not by the values that the app reads from the link. So `/{user:int}/{post:int}` passes on `/{post}/{user}`, which would show the wrong post.
- If a link repeats a query parameter, any one of its values can satisfy a pattern, though your app may read just one.
- Every version is taken to follow the one set of matching rules above, and sending depends only on a platform and a version.

## Planning

A link's *addresses* are its own template and then its fallbacks. With `--plan`, each version in use that's sent a link gets the first address that works there, which means that every link of it opens one of its screens. The plan replaces the details under each `FAIL`. It isn't carried out yet, so the headlines, the last line and the exit code don't change.

This is examples/story.links:

    link story https://c.example/story/{id:int}
      opens Story
      fallback https://c.example/s/{id:int}
      fallback https://c.example/ opens Home or Feed

    app ios
      version 3.0 has 40 users

    app ios
      version 4.2 has 500 users
      pattern https://c.example/s/{id:int} opens Story
      pattern https://c.example/ opens Home

    app ios
      version 5.0 has 9,000 users
      pattern https://c.example/story/{id:int} opens Story
      pattern https://c.example/s/{id:int} opens Story

`out/linkcheck examples/story.links --plan` prints:

    FAIL story: 540 of 9,540 users exposed
      line 1: https://c.example/story/{id:int} (9,000 users)
        send to ios >= 5.0
      line 3: https://c.example/s/{id:int} (500 users)
        send to ios >= 4.2 and < 5.0
      line 4: https://c.example/ (0 users)
        don't send
      nothing works on ios 3.0 (40 users)
        no screen: https://c.example/story/1 matches no pattern
        no screen: https://c.example/s/1 matches no pattern
        no screen: https://c.example/ matches no pattern

    Failing links: 1 of 1

To carry it out, make a link of each address that has `send` lines. Leave out those marked `don't send`, since a link with no `send` line goes to everyone.

The planned lines narrow your own, and a link with none counts as having a bare one for each platform. The versions in use that meet a line are sorted by number, and each run of them that gets the same address gives that address a line. It runs from `>=` its first version to `<` the first of the next run, and the lowest and highest runs keep your bounds at their open ends. A line that no version in use meets stays whole under the link's own template, since it may be for a coming version.

**A version that's unlisted or has 0 users is never checked, and goes with its neighbors.** It gets what the nearest version in use below it on the same `send` line gets, or the lowest if none is below. So above, 4.5 gets the first fallback and 4.1 gets nothing, whatever they can open. If it meets two of your lines, it can get an address from each.

## What is proved and what is only tested

A proof covers every possible file, and a test covers only those that it tries. The proofs start once the file's words have been read, and stop before the results are put into words. They hold whenever the check finishes.

An *outcome* is what happens to a link on an app: which pattern wins, if any, and which is the first that matches and opens a right screen, if any.

**Proved**

Examples and failures:
- Every example is a link that its template can produce, and it has the outcome that's given for it. It counts as a failure just when it doesn't open a right screen.
- No failure is missed. On each version that's in use and is sent the link, every outcome that can happen has exactly one example.
- An example is a shortest link that has its outcome and the samples that it shows.
- A blank leaves out its sample only if no link with that outcome could show it along with the example's other samples.

Versions and counts:
- A version that your `send` lines exclude is never blamed.
- For each link, each version in use is classed as sent it or as not sent it, never both. One with 0 users is neither.
- The users who are sent a link are those of every version that isn't excluded. The users exposed are those of them whose version can fail to open it. Each version counts once.
- A link counts as failing just when someone is exposed.

Plans:
- Each version in use that's sent the link gets the first address that works there and no other, or none if nothing works. So no version in use gets an address that can fail there.
- No version that your own `send` lines exclude, listed or not, gets an address.
- Each planned line is one that some version number could meet.
- An address's users are those of the versions that get it, counted once each.
- Each failure under `nothing works` really happens to a link of its address.

Your file, and the exit code:
- An accepted file has a link and an app, each link has a screen, each app has a version, and each declared type holds some value. No platform has the same version number twice.
- A `send` line's bounds pass their check just when some version number could meet them, and a sample's value passes just when its type holds it.
- A refused file exits with 2, and gets no report. Any other file is checked, and exits with 1 if a link fails and 0 if none does, unless the report can't be written.

**Checked on every call**

The program panics if either of these is false:
- A template that's sent to someone can produce at least one link, so it can't pass for want of links.
- A sample only goes in a blank that holds the same values as the sample's type.

**Only tested**
- Your file is read as this page says. That covers what templates, patterns, types, versions and counts mean, which block a line belongs to and in what order, and which sample goes with a blank.
- A valid file is accepted, and a mistake is refused with its line number.
- If either of two samples can be shown, but not both, the first is.
- The report says what was found, in its `FAIL`, `ok` and `unsent` headlines and its "captured by", "stolen from" and "not sent to" lines.
- A plan's `send` lines are printed correctly and in order, and `nothing works` lists every failure, in order. Without `--plan`, fallbacks don't change the report.
- Lost output exits with 3, and a bad command line or an unreadable file exits with 2.
- The check finishes without a panic, and the usual cases below stay quick.

## Speed

Most releases are quick. 200 templates against 400 different lists of 200 patterns take under half a second and 30 MB, even if each has a blank with 500 `except` or `one of` words. If some pattern may match only part of a template's links, 500 words add up to 10 ms to that template, and a little more for each different pattern that may match it and has the words too. A hundred patterns like `/*sale*` that compete for one blank take under a second, and so does a usual invite link such as `/{group:slug}-{code:code}?from={u:int}`.

A fallback costs about as much as a link, but only with `--plan`, and only if each address before it fails on some app that's sent the link. Samples add little to a usual report, but can make `--all`, a link with many blanks, or one of the slow cases below, take several times as long. A `slug` sample of 20,000 characters can take hundreds of megabytes.

Two things can be slow for each list of patterns, and nothing is printed until the check ends:
- **Blanks with a longest length that can hold the separator between them,** as in `{a:name}-{b:name}`. Two of `1..255` take a second and 500 MB, and two of `1..1000` take gigabytes. One such blank after a `slug` is costly only against patterns that count it differently, such as `/{code:code}` above `/{group:slug}-{code:code}`. That takes half a second and 160 MB for `20..64`, and 8 seconds and 1.4 GB for `32..128`.
- **Many `one of` query parameters whose values have patterns of their own.** Six with six values each take a second and 350 MB, whichever screens the patterns open, and seven take 5 seconds and 1.5 GB. Eight can take hours, and so can six in a link that also has a title and a long id. Those use up to 3 GB.

## For programmers

`stet prove` checks the claims, and `stet test --scripts` runs all the tests. NOTES.md has the rules that must always hold. To read the claims, start with src/shapes.stet and src/rules.stet, which define their terms.

A file goes through these modules in src/:
1. release_file.stet reads it into a `Release`. Each address becomes a *shape*, which is a row of literal text, choices of words and runs of characters.
2. compile.stet turns shapes into automata, called *matchers*. Each is proved to accept just the links that its shape describes.
3. finder.stet finds a template's outcomes on each app, mostly by searching its matcher together with that of the patterns. The top of that file says which search is tried when, and why.
4. check.stet counts the users, plan.stet chooses their addresses, and sampling.stet puts samples into the examples.
5. report.stet puts the results into words.

Most of what's only tested is compared with a slow, obvious model. src/address.tests does that for short patterns of every kind, and src/report.tests for every line of generated reports. test/plans.py does it for plans, and also makes each printed plan into a release, which has to pass. src/speed.tests, test/filters.py and test/invites.py hold hard releases to a time limit, and test/words.py compares releases that have hundreds of words with the same ones without.

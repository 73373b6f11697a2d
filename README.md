# Links Old Apps Can't Open

`linkcheck` tests a release's notification and sharing links against every app version still in use. For each link that can open the wrong screen or none, it prints an example and the number of users exposed. It covers every way to fill a template's blanks, and not just a few.

    stet release -o out/linkcheck
    out/linkcheck examples/chirp.links

The report begins:

    FAIL new-reply: 34,200 of 124,200 users exposed
      line 6: https://chirp.example/post/{id:int}?from=push should open Post
      ios 4.2, 4.3 (9,200 users)
        wrong screen: https://chirp.example/post/1?from=push opens Album
          captured by line 21: https://chirp.example/{user}/*
          stolen from line 22: https://chirp.example/post/{id:int}
      android 3.9 (25,000 users)
        no screen: https://chirp.example/post/1111111111?from=push matches no pattern

`--all` also lists the patterns that capture a link and open the right screen, and who isn't sent it. `--plan` says which address each version should get, and can't be used with `--all`. Give `-` as the file to read standard input. The exit code is 0 if no link fails, 1 if one does, 2 if the input can't be used, and 3 if the report couldn't be written. A closed pipe, as with `| head`, ends it with 141.

## The release file

    type handle [a-z0-9_] 3..15 except settings search
    type tab one of posts likes
    sample handle maria_k             # for example links to show

    link shared-profile https://chirp.example/{user:handle}?tab={tab:tab}
      opens Profile or Person         # either screen is right
      send to ios >= 5.0 and < 7      # one `send` line has to hold
      send to android
      fallback https://chirp.example/u/{id:int}      # only for --plan, best first
      fallback https://chirp.example/ opens Home

    app ios                           # versions that have the same patterns
      version 5.0 has 12,000 users
      version 5.1 has 300 users
      pattern https://chirp.example/settings  opens Settings
      pattern https://chirp.example/{user}    opens Profile

    app android
      version 3.9 has 25,000 users
      pattern https://chirp.example/*?tab=posts  opens Person

Indentation is optional, and a word that starts with `#` begins a comment. Repeat `app ios` for each different list of patterns.

**Sending.** A link with no `send` line goes to every version. A link with any goes only to the platforms that they name. Bounds use `<`, `<=`, `=`, `!=`, `>=` and `>`. Versions compare as numbers, so 4.10 is after 4.9, and 5 is 5.0. A `send` line is refused if no version number at all could meet its bounds, as with `>= 7 and < 5`. The versions in the file play no part, so `>= 70` is accepted.

**Who is left out.** A version that isn't sent a link isn't checked, and two slips can leave one out in a valid file. A misspelled `app iso` is a platform of its own, so `send to ios` skips it. And `<= 6` leaves out 6.1, which is after 6. `--all` shows both: each link's part of the report ends with a line for each `app` block that has versions in use that aren't sent the link.

      not sent to ios 6.1, 6.2 (700 users)
      not sent to iso 5 (1 user)

**Fallbacks.** A link may end with `fallback` lines. Each is a template with its own blanks, and should open the link's screens unless it has an `opens` of its own, on the same line. An `opens` or `send` line after a fallback is refused, since it looks like the fallback's. A mistaken fallback is always refused, but only `--plan` searches them.

**Blanks.** Each blank in a template has a type, and is never empty. Declare your own types above the lines that use them.

| Type | Holds |
|-|-|
| `int` | digits, any number of them |
| `slug` | lower-case letters, digits and `-` |
| `uuid` | 8-4-4-4-12 hex digits, in either case |
| `text` | letters, digits, `-._~` and escapes such as `%20`. So it has no bare `+`, `@` or `'` |
| `type NAME one of WORD...` | one of those words |
| `type NAME [CHARS] LENGTH except WORD...` | those characters, but not those words. LENGTH is like `8`, `3..15` or `3..`. It and `except` are optional, and `except` has to leave some value |

Separate a type's words with spaces alone. A word that ends in a comma is refused, and so is `except` after `one of`. A comma inside a word, as in `posts,likes`, is part of it, and `or` is an ordinary word.

**Samples.** `sample TYPE VALUE` gives a type a value for example links to show in its blanks, so `/aaa/post/1` becomes `/maria_k/post/48213`. The type has to be built in or declared above, has to hold the value, and can have only one sample. The line ends the block above it, and applies to the whole file. Samples change nothing in a report but its example links.

An example always does what the report says of it, so a blank leaves out its sample where that would change the pattern that wins, or the one that it's stolen from. On an app that only rejects ids of ten digits, you get `/maria_k/post/1111111111`. If either of two samples can be shown, but not both, the first is. The other blanks are filled to make the link as short as it can be.

**Patterns.** The first pattern that matches wins. It has to match all of a link before the `?` or `#`, exactly as it's spelled: case, escapes and a final `/` all matter.

| In a pattern | Matches |
|-|-|
| `{name:type}` | a value of that type |
| `{name}` | one or more characters, within a path segment or a query value |
| `*` | the same, or nothing |
| `**` | any part of the path, slashes included. `/help/**` doesn't match `/help` |
| `?a=1&b={b}` | a link that has those parameters, in any order. Other parameters and the fragment are ignored |

## Planning

A link's *addresses* are its own template and then its fallbacks. With `--plan`, each version in use that's sent a link gets the first address that works there, which means that every link of it opens one of its screens. The plan replaces the details under each `FAIL`. It isn't carried out yet, so the headlines, the last line and the exit code don't change.

    FAIL story: 540 of 9,540 users exposed
      line 1: https://c.example/story/{id:int} (9,000 users)
        send to ios >= 5.0
      line 3: https://c.example/s/{id:int} (500 users)
        send to ios >= 4.2 and < 5.0
      line 4: https://c.example/ (0 users)
        don't send
      nothing works on ios 3.0 (40 users)
        no screen: https://c.example/story/1 matches no pattern
        no screen: https://c.example/s/1 matches no pattern
        no screen: https://c.example/ matches no pattern

To carry it out, make a link of each address that has `send` lines. Leave out those marked `don't send`, since a link with no `send` line goes to everyone.

The planned lines narrow your own, and a link with none counts as having a bare one for each platform. The versions in use that meet a line are sorted by number, and each run of them that gets the same address gives that address a line. It runs from `>=` its first version to `<` the first of the next run, and the lowest and highest runs keep your bounds at their open ends. A line that no version in use meets stays whole under the link's own template, since it may be for a coming version.

**A version that's unlisted or has 0 users is never checked, and goes with its neighbors.** It gets what the nearest version in use below it on the same `send` line gets, or the lowest if none is below. So above, 4.5 gets the first fallback and 4.1 gets nothing, whatever they can open. If it meets two of your lines, it can get an address from each.

## How sure it is

The checker reads each address as a *shape*: a row of literal text, choices of words and runs of characters. It turns a template's shape, and an app's patterns' shapes, into automata, and searches the two together. If that search grows large, it takes turns with a search for each pairing of patterns, which has the same results, until either finishes. `fits` in src/shapes.stet says which links a shape describes, and src/rules.stet has the other terms that the claims use.

**Proved,** for any shapes, whenever the check finishes:
- An automaton accepts just the links that its shape describes. That includes `except` words, skipping ahead through a blank's lengths, and patterns that share a prefix.
- Every example is a link of its template. The pattern that it blames is the first to match it, or none matches, and it's called a failure just when it doesn't open a right screen. The pattern that it's stolen from is the first that matches it and opens a right screen, and one is found whenever there is one.
- No failure is missed. On a version that's in use and is sent the link, each pairing of a winning pattern (or none) and a first right pattern (or none) that can happen has exactly one example. Unless it shows a sample, no link with that pairing is shorter.
- With samples, each example is still a link of its template, with the same pairing. A blank leaves out its sample only if no link with that pairing has it along with the samples that are shown, and no shorter link with that pairing shows those. With no samples, the examples are left as they were found. That the first of two clashing samples is the one shown is only tested.
- A version that the sending conditions exclude is never blamed. For each link, each version in use is put either with those that are sent it or with those that aren't, never both, and one with 0 users is put with neither.
- Each condition in an accepted release is one that some version number could meet, and the check on a `send` line's bounds rejects them just when none could. That the file is then refused, on that line, is only tested.
- The number who are sent a link is the sum, once each, of the users of the versions that aren't excluded, so it's 0 only if no version in use is sent it. The number exposed is the same sum over those that can fail to open it. A link is counted as failing just when that's above zero.
- In a plan, each version in use that's sent the link meets the lines of the first address that works there and of no other, or meets none if no address works. So no version in use is given an address that can fail there. No version that your own lines exclude, listed or not, meets a planned line, and some version number could meet each one.
- An address's users are the sum, once each, of those of the versions that get it. Each failure kept for `nothing works` really happens to a link of the address that it's kept for. That they're all there, in order, is only tested.
- A release that's accepted doesn't list one platform's version number twice. It has a link and an app, each link has a screen, and each app has a version. A type is only declared if it holds some value, and the check on a sample's value passes just when its type holds it.
- A refused file exits with 2, and no report is made. Any other file is checked, and the exit code is 1 if a link is counted as failing and 0 if none is, unless the report can't be written.

**Checked on every call:** a template that's sent to someone has at least one link, so it can't pass for want of links. The program would panic if one had none. It would also panic if a sample were put in a blank with a different shape from the one that it was checked against.

**Only tested:** the proofs start once the file's words have been read, and stop before the verdicts are put into words.
- Reading the file: that an address or a type gets the shape that this page describes, that lines go to the right block in the right order, that versions and counts are read as written, that a valid file is accepted, and that other mistakes, such as a comma after a listed word or a second sample, are refused, each with its line number. Short patterns of every kind are compared with a model that takes links apart as an app would, and each set of characters is tried on all of ASCII.
- Printing the report, which includes the choice of `FAIL`, `ok` or `unsent`, and the "captured by", "stolen from" and "not sent to" lines. Generated releases are compared, from the file to every line of the report, with and without `--all` and samples, with a model that tries every link.
- Printing a plan, and the order and spelling of its `send` lines. Generated releases are compared with a model, line by line, with and without a sample, and each printed plan is made into a release, which has to pass. They also have to get the same report without their fallbacks, when there's no `--plan`.
- That 3 means lost output, that a bad command line or an unreadable file exits with 2, and that the search finishes and doesn't panic. Generated releases with long ids and many competing patterns have to finish within a fixed amount of work, and those with many `one of` query parameters within a fixed time.

**Speed.** 200 templates against 400 different lists of 200 patterns take about 15 seconds and 300 MB. A hundred patterns like `/*sale*` that compete for one blank take a second. `--plan` also searches a fallback, on each list of patterns where the addresses before it fail. Examples that show samples take further, narrower searches. Those add little to a usual report, but can double the time of `--all`, and make a link with many blanks, or one of the slow ones below, take several times as long. Two things can still be slow, for each list of patterns:
- Blanks with a longest length that can hold the separator between them, as in `{a:name}-{b:name}`. Two of `1..255` take 2 seconds and 600 MB, and two of `1..1000` take gigabytes. A `slug`, or a length like `1..`, costs nothing extra.
- Many `one of` query parameters whose values have patterns of their own, since each combination of values is tried. Six with six values each take a second and 350 MB, whichever screens the patterns open, and seven take 5 seconds and 1.5 GB. Eight can take hours, and so can six in a link that also has a title and a long id. Those use up to 3 GB.

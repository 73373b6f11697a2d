# Links Old Apps Can't Open

`linkcheck` tests a release's notification and sharing links against every app version still in use. For each link that can open the wrong screen or none, it prints an example and the number of users exposed. It covers every way to fill a template's blanks, and not just a few.

    stet release -o out/linkcheck
    out/linkcheck examples/chirp.links

The report begins:

    FAIL new-reply: 34,200 of 124,200 users exposed
      line 6: https://chirp.example/post/{id:int}?from=push should open Post
      ios 4.2, 4.3 (9,200 users)
        wrong screen: https://chirp.example/post/1?from=push opens Album
          captured by line 21: https://chirp.example/{user}/*
          stolen from line 22: https://chirp.example/post/{id:int}
      android 3.9 (25,000 users)
        no screen: https://chirp.example/post/1111111111?from=push matches no pattern

`--all` also lists the patterns that capture a link and open the right screen, and who isn't sent it. `--plan` says which address each version should get, and can't be used with `--all`. Give `-` as the file to read standard input. The exit code is 0 if no link fails, 1 if one does, 2 if the input can't be used, and 3 if the report couldn't be written. A closed pipe, as with `| head`, ends it with 141.

## The release file

    type handle [a-z0-9_] 3..15 except settings search
    type tab one of posts likes
    sample handle maria_k             # for example links to show

    link shared-profile https://chirp.example/{user:handle}?tab={tab:tab}
      opens Profile or Person         # either screen is right
      send to ios >= 5.0 and < 7      # one `send` line has to hold
      send to android
      fallback https://chirp.example/u/{id:int}      # only for --plan, best first
      fallback https://chirp.example/ opens Home

    app ios                           # versions that have the same patterns
      version 5.0 has 12,000 users
      version 5.1 has 300 users
      pattern https://chirp.example/settings  opens Settings
      pattern https://chirp.example/{user}    opens Profile

    app android
      version 3.9 has 25,000 users
      pattern https://chirp.example/*?tab=posts  opens Person

Indentation is optional, and a word that starts with `#` begins a comment. The versions in an `app` block share all of its patterns, so a `version` line that comes after one of them is refused. Repeat `app ios` for each different list of patterns.

A platform's name may hold only ASCII letters, digits, `-`, `_` and `.`. Any other is refused, and the message spells out what may be invisible, as in `ios<U+00A0>` for a pasted no-break space.

**Sending.** A link with no `send` line goes to every version. A link with any goes only to the platforms that they name. Bounds use `<`, `<=`, `=`, `!=`, `>=` and `>`. Versions compare as numbers, so 4.10 is after 4.9, and 5 is 5.0. A `send` line is refused if no version number at all could meet its bounds, as with `>= 7 and < 5`. The versions in the file play no part, so `>= 70` is accepted.

**Who is left out.** A version that isn't sent a link isn't checked, and two slips can leave one out in a valid file. A misspelled `app iso` is a platform of its own, so `send to ios` skips it. And `<= 6` leaves out 6.1, which is after 6. `--all` shows both: each link's part of the report ends with a line for each `app` block that has versions in use that aren't sent the link.

      not sent to ios 6.1, 6.2 (700 users)
      not sent to iso 5 (1 user)

**Fallbacks.** A link may end with `fallback` lines. Each is a template with its own blanks, and should open the link's screens unless it has an `opens` of its own, on the same line. An `opens` or `send` line after a fallback is refused, since it looks like the fallback's. A mistaken fallback is always refused, but only `--plan` searches them.

**Blanks.** Each blank in a template has a type, and is never empty. Declare your own types above the lines that use them.

| Type | Holds |
|-|-|
| `int` | digits, any number of them |
| `slug` | lower-case letters, digits and `-` |
| `uuid` | 8-4-4-4-12 hex digits, in either case |
| `text` | letters, digits, `-._~` and escapes such as `%20`. So it has no bare `+`, `@` or `'` |
| `type NAME one of WORD...` | one of those words |
| `type NAME [CHARS] LENGTH except WORD...` | those characters, but not those words. LENGTH is like `8`, `3..15` or `3..`. It and `except` are optional, and `except` has to leave some value |

Separate a type's words with spaces alone. A word that ends in a comma is refused, and so is `except` after `one of`. A comma inside a word, as in `posts,likes`, is part of it, and `or` is an ordinary word.

**Samples.** `sample TYPE VALUE` gives a type a value for example links to show in its blanks, so `/aaa/post/1` becomes `/maria_k/post/48213`. The type has to be built in or declared above, has to hold the value, and can have only one sample. The line ends the block above it, and applies to the whole file. Samples change nothing in a report but its example links.

An example always does what the report says of it, so a blank leaves out its sample where that would change the pattern that wins, or the one that it's stolen from. On an app that only rejects ids of ten digits, you get `/maria_k/post/1111111111`. If either of two samples can be shown, but not both, the first is. The other blanks are filled to make the link as short as it can be.

**Patterns.** The first pattern that matches wins. It has to match all of a link before the `?` or `#`, exactly as it's spelled: case, escapes and a final `/` all matter.

| In a pattern | Matches |
|-|-|
| `{name:type}` | a value of that type |
| `{name}` | one or more characters, within a path segment or a query value |
| `*` | the same, or nothing |
| `**` | any part of the path, slashes included. `/help/**` doesn't match `/help` |
| `?a=1&b={b}` | a link that has those parameters, in any order. Other parameters and the fragment are ignored |

A pattern that's copied from a router has to be rewritten in these terms. A template, fallback or pattern is refused if it has a `/` directly followed by `:`, `[`, `(` or `.*` before any `?` or `#`, as `/p/:id`, `/p/[id]`, `/p/(.*)` and `/p/.*` do. Those characters are valid elsewhere. **Any other router syntax is read as literal text,** so `/p/$id` and `/p/post-:id` match only themselves, and are never seen to steal a link.

## Planning

A link's *addresses* are its own template and then its fallbacks. With `--plan`, each version in use that's sent a link gets the first address that works there, which means that every link of it opens one of its screens. The plan replaces the details under each `FAIL`. It isn't carried out yet, so the headlines, the last line and the exit code don't change.

    FAIL story: 540 of 9,540 users exposed
      line 1: https://c.example/story/{id:int} (9,000 users)
        send to ios >= 5.0
      line 3: https://c.example/s/{id:int} (500 users)
        send to ios >= 4.2 and < 5.0
      line 4: https://c.example/ (0 users)
        don't send
      nothing works on ios 3.0 (40 users)
        no screen: https://c.example/story/1 matches no pattern
        no screen: https://c.example/s/1 matches no pattern
        no screen: https://c.example/ matches no pattern

To carry it out, make a link of each address that has `send` lines. Leave out those marked `don't send`, since a link with no `send` line goes to everyone.

The planned lines narrow your own, and a link with none counts as having a bare one for each platform. The versions in use that meet a line are sorted by number, and each run of them that gets the same address gives that address a line. It runs from `>=` its first version to `<` the first of the next run, and the lowest and highest runs keep your bounds at their open ends. A line that no version in use meets stays whole under the link's own template, since it may be for a coming version.

**A version that's unlisted or has 0 users is never checked, and goes with its neighbors.** It gets what the nearest version in use below it on the same `send` line gets, or the lowest if none is below. So above, 4.5 gets the first fallback and 4.1 gets nothing, whatever they can open. If it meets two of your lines, it can get an address from each.

## How sure it is

The proofs start once the file's words have been read, and stop before the results are put into words. They hold whenever the check finishes. They're about the types and patterns in your file, so they can't tell whether your server and apps really follow those.

An *outcome* is what happens to a link on an app: which pattern wins, if any, and which is the first that matches and opens a right screen, if any.

**Proved**

Examples and failures:
- Every example is a link that its template can produce, and it has the outcome that's given for it. It counts as a failure just when it doesn't open a right screen.
- No failure is missed. On each version that's in use and is sent the link, every outcome that can happen has exactly one example.
- An example is a shortest link that has its outcome and the samples that it shows.
- A blank leaves out its sample only if no link with that outcome could show it along with the example's other samples. With no samples, the examples are unchanged.

Versions and counts:
- A version that your `send` lines exclude is never blamed.
- For each link, each version in use is classed as sent it or as not sent it, never both. One with 0 users is neither.
- The users who are sent a link are those of every version that isn't excluded. The users exposed are those of them whose version can fail to open it. Each version counts once.
- A link counts as failing just when someone is exposed.

Plans:
- Each version in use that's sent the link gets the first address that works there and no other, or none if nothing works. So no version in use gets an address that can fail there.
- No version that your own `send` lines exclude, listed or not, gets an address.
- Each planned line is one that some version number could meet.
- An address's users are those of the versions that get it, counted once each.
- Each failure under `nothing works` really happens to a link of its address.

Your file, and the exit code:
- An accepted file has a link and an app, each link has a screen, each app has a version, and each declared type holds some value. No platform has the same version number twice.
- A `send` line's bounds pass their check just when some version number could meet them, and a sample's value passes just when its type holds it.
- A refused file exits with 2, and gets no report. Any other file is checked, and exits with 1 if a link fails and 0 if none does, unless the report can't be written.

To read the claims, start with src/shapes.stet and src/rules.stet, which define their terms. The checker reads each address as a *shape*: a row of literal text, choices of words and runs of characters. It turns shapes into automata, each proved to accept just the links that its shape describes, and searches a template's together with those of the patterns that may match it, once for all apps. There's no search if each of those patterns plainly matches every link. If the search grows large, each app gets its own, which takes turns with a separate search for each outcome, until either finishes.

**Checked on every call:** a template that's sent to someone can produce at least one link, so it can't pass for want of links. And a sample only goes in a blank that holds the same values as the sample's type. The program would panic if either were false.

**Only tested**
- Reading the file: that templates, patterns and types mean what this page says, that each blank is tied to its type's sample, that lines go to the right block in the right order, and that versions and counts are read as written. Also that a valid file is accepted, and that a mistake, such as impossible bounds, a second sample, a `version` line after a pattern, a router's syntax or a bad platform name, is refused with its line number. Short patterns of every kind are compared with a model that takes links apart as an app would, and each set of characters is tried on all of ASCII.
- That if either of two samples can be shown, but not both, the first is.
- Printing the report, which includes the choice of `FAIL`, `ok` or `unsent`, and the "captured by", "stolen from" and "not sent to" lines. Generated releases are compared, from the file to every line of the report, with and without `--all` and samples, with a model that tries every link.
- Printing a plan: the order and spelling of its `send` lines, and that `nothing works` lists every failure, in order. Generated releases are compared with a model, line by line, with and without a sample, and each printed plan is made into a release, which has to pass. They also have to get the same report without their fallbacks, when there's no `--plan`.
- That 3 means lost output, that a bad command line or an unreadable file exits with 2, and that the search finishes and doesn't panic. Generated releases with long ids and many competing patterns have to finish within a fixed amount of work, and those with invite codes or many `one of` query parameters within a fixed time. Releases with hundreds of words are compared, in time and memory, with the same ones without.

**Speed.** 200 templates against 400 different lists of 200 patterns take under half a second and 30 MB, even if each has a blank with 500 `except` or `one of` words. If some pattern may match only part of a template's links, 500 words add up to 10 ms to that template, however many lists there are, and a little more for each different pattern that may match it and has the words too. A hundred patterns like `/*sale*` that compete for one blank take under a second, and so does a usual invite link such as `/{group:slug}-{code:code}?from={u:int}`. `--plan` also searches a fallback, if the addresses before it fail somewhere. Examples that show samples take further, narrower searches. Those add little to a usual report, but can make `--all`, a link with many blanks, or one of the slow ones below, take several times as long. Two things can still be slow, for each list of patterns:
- Blanks with a longest length that can hold the separator between them, as in `{a:name}-{b:name}`. Two of `1..255` take a second and 500 MB, and two of `1..1000` take gigabytes. One such blank after a `slug` is costly only against patterns that count it differently, such as `/{code:code}` above `/{group:slug}-{code:code}`. That takes half a second and 160 MB for `20..64`, and 8 seconds and 1.4 GB for `32..128`.
- Many `one of` query parameters whose values have patterns of their own, since each combination of values is tried. Six with six values each take a second and 350 MB, whichever screens the patterns open, and seven take 5 seconds and 1.5 GB. Eight can take hours, and so can six in a link that also has a title and a long id. Those use up to 3 GB.

# Notes

## Open questions about the spec
None.

## Rules that must always hold
1. Every example is a link that the template can produce, and it really fails as reported when the first matching pattern wins.
2. No failure is missed: if any link of a template opens the wrong screen or none, on a version that gets it, I'm told.
3. A version that a sending condition excludes is never blamed.
4. A version's users count once per template, however many ways its link can fail.
5. A mistake in my file is refused with its line number, and that file never gets a report.
6. With `--all`, each version in use appears exactly once under each link, either as sent it or as not sent it.
7. A `send` line that no version could ever meet is refused, and one that some version could meet is never refused for its bounds.
8. A plan is safe. If each address that has `send` lines becomes a link with those lines and its screens, that release passes, unless that leaves it with no link at all.
9. In a plan, each version in use that was sent the link meets the lines of exactly one address, the first that works there, or else meets none and is listed under `nothing works`.
10. No version number that my own lines exclude, listed or not, meets a planned line.
11. Without `--plan`, valid fallbacks aren't searched, and change no verdict or count. With it, the headlines, the last line and the exit code are the same as without.
12. Valid samples change no verdict, count, planned `send` line or exit code. A file with no `sample` line has a shortest link for every example.

## Other rules that a user would notice
- All of a version's users count as exposed as soon as one link of the template fails there, however rare that link is.
- The right screen goes by its name, and not by the values that the app reads from the link.
- A sending condition asks only for a platform and versions, and every version follows the one set of matching rules in README.md.
- `text` holds every escape, even one like `%aa` that isn't UTF-8, and it holds `.` and `..`. Narrowing it could miss a failure.
- With `--all`, a link's part of the report ends with a `not sent to` line for each `app` block that has versions in use that aren't sent it. Blocks and versions are in the file's order. These lines change no count and no exit code.
- A version with 0 users isn't in use, so it's neither checked nor listed.
- A link that no version in use is sent is reported as `unsent`, and doesn't fail the release.
- An app gets one example for each pairing of the pattern that wins and the first pattern that would have been right. Samples change only the example's link, and not which examples there are or their order.
- A sample that would make an example untrue is left out, and the report doesn't mark that blank.
- From left to right, a blank shows its type's sample if some link with the example's pairing has that sample and those already shown. So if either of two samples can be shown, but not both, the first is.
- The other blanks are filled to make the shortest link with that pairing and those samples. So one can get a different value than it would with no samples, if the pairing then needs that or allows a shorter one.
- A sample goes by its type's name, so another type with the same definition doesn't get it.
- If a link repeats a query parameter, any one of its values can satisfy a pattern.
- A plan has a line for each run of each of my `send` lines, even if two come out the same. An address's users still count once.
- A version that isn't in use may get an address from each of two overlapping `send` lines. A version in use never gets two.
- A fallback is only searched if every address before it fails on some `app` block that's sent the link.
- A fallback may repeat an earlier address, with the same screens or others.
- A platform's name is read in lower case, and a plan prints it that way. Names of links, screens and types keep their case.
- These are refused, since each could hide a failure or count users twice: a file with no link or no app (the only mistakes with no line number), a type whose `except` leaves it no value (even if nothing uses it), a link with no `opens`, an app with no version, a `send to` a platform that has no app, a version that's listed twice, and two links with one name. An app with no patterns is allowed, and opens nothing.
- Reading stops at the first mistake, and no report is printed.
- Blanks are filled independently, so a template can't use one name twice. Nor can a pattern's path, or one of its query values.
- Addresses are ASCII, with anything else percent-encoded. A template can't have `*`, and a pattern can't have `#`. A host such as `https://[::1]` is refused as router syntax.
- A declared type holds only letters, digits and `-._~!$'()+,;:@`. A length that it gives is from 1 to 1,000, and `3..` has no upper limit.
- A version is numbers and dots, with no suffix such as `-beta`. Each of its numbers, and the total of all users, has to be below 2^63.

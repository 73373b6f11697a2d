# Notes

## Open questions about the spec
- **Who is "exposed"?** The spec gives no traffic figures, so all of a version's users count as soon as one link of the template fails there, however rare that link is.
- **What is the right screen?** Each template names the screens that it may open. Only the screen's name is compared, and not the values that the app reads from the link.
- **What can a sending condition ask?** Only for a platform and a range of versions, since those are all that the file knows about a user.
- **How do apps match?** The spec only says that the first matching pattern wins. Every version is taken to follow the one set of matching rules in README.md.
- **Is a condition that no version could meet a mistake?** `send to ios >= 7 and < 5` is accepted and sends the link to nobody, as `send to ios >= 70` does, since it may be what the server really has. The link is `unsent` unless another `send` line holds. If one does, the link can be `ok`, with no word of the versions that were left out.
- **Should these slips be refused, or warned of?** Each is a valid file, and can pass a release that ought to fail. `app iso` is a platform of its own, so a link with `send to ios` is never checked on it. `one of settings, search` has the word `settings,` with its comma, and an `or` or an `except` there is a word too. `send to ios <= 6` leaves out 6.1.
- **Should `text` be narrower?** It holds any escape, so an example may have `%aa`, which isn't UTF-8. It also holds `.` and `..`, which a browser would take out of a path.

## Rules that must always hold
1. Every example is a link that the template can produce, and it really fails as reported when the first matching pattern wins.
2. No failure is missed: if any link of a template opens the wrong screen or none, on a version that gets it, I'm told.
3. A version that a sending condition excludes is never blamed.
4. A version's users count once per template, however many ways its link can fail.
5. A mistake in my file is refused with its line number, and never passes as a clean release.

## Other rules that a user would notice
- A version with 0 users isn't in use, so it's neither checked nor listed.
- A link that no version in use is sent is reported as `unsent`, and doesn't fail the release.
- An app gets one example for each pairing of the pattern that wins and the first pattern that would have been right. It's a shortest such link.
- If a link repeats a query parameter, any one of its values can satisfy a pattern.
- A platform's name is read in lower case. Names of links, screens and types keep their case.
- These are refused, since each could hide a failure or count users twice: a file with no link or no app (the only mistakes with no line number), a type whose `except` leaves it no value (even if nothing uses it), a link with no `opens`, an app with no version, a `send to` a platform that has no app, a version that's listed twice, and two links with one name. An app with no patterns is allowed, and opens nothing.
- Reading stops at the first mistake, and no report is printed.
- Blanks are filled independently, so a template can't use one name twice. Nor can a pattern's path, or one of its query values.
- Addresses are ASCII, with anything else percent-encoded. A template can't have `*`, and a pattern can't have `#`.
- A declared type holds only letters, digits and `-._~!$'()+,;:@`. A length that it gives is from 1 to 1,000, and `3..` has no upper limit.
- A version is numbers and dots, with no suffix such as `-beta`. Each of its numbers, and the total of all users, has to be below 2^63.

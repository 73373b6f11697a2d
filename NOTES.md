# Notes

## Open questions about the spec
None.

## Rules that must always hold
1. Every example is a link that the template can produce, and it really fails as reported when the first matching pattern wins. In a file with no `sample` line, it's a shortest such link.
2. No failure is missed: if any link of a template opens the wrong screen or none, on a version that gets it, I'm told.
3. A version that my `send` lines exclude is never blamed. Whether it's listed or not, it never meets a planned line either.
4. A version's users count once per template, however many ways its link can fail. They all count as exposed as soon as one link fails there, however rare that link is.
5. A mistake in my file is refused with its line number, and that file never gets a report. A `send` line's bounds are a mistake just when no version could ever meet them.
6. With `--all`, each version in use appears exactly once under each link, either as sent it or as not sent it.
7. A plan is safe. If each address that has `send` lines becomes a link with those lines and its screens, that release passes, unless that leaves it with no link at all.
8. In a plan, each version in use that was sent the link meets the lines of exactly one address, the first that works there, or else meets none and is listed under `nothing works`.
9. The headlines, the last line and the exit code don't depend on `--all`, `--plan`, valid fallbacks or valid samples. Nor do a plan's `send` lines and counts depend on samples.

## Other rules that a user would notice
- `text` holds every escape, even one like `%aa` that isn't UTF-8, and it holds `.` and `..`. Narrowing it could miss a failure.
- A report lists `app` blocks and their versions in the file's order.
- Blanks take their samples from left to right, and the report doesn't mark one that leaves its sample out. A blank with no sample can get a different value when others show theirs.
- A sample goes by its type's name, so another type with the same definition doesn't get it.
- A plan has a line for each run of each of my `send` lines, even if two come out the same.
- A fallback may repeat an earlier address, with the same screens or others.
- A platform's name is read in lower case, and a plan prints it that way. Names of links, screens and types keep their case.
- Reading stops at the first mistake. A file with no link or no app is the only one that's refused with no line number.
- A `send to` a platform that has no app is refused, and so are two links with one name, and a type that has no value even if nothing uses it. An app with no patterns is allowed, and opens nothing.
- Blanks are filled independently, so a template can't use one name twice. Nor can a pattern's path, or one of its query values.
- Addresses are ASCII, with anything else percent-encoded. A template can't have `*`, and a pattern can't have `#`. A host such as `https://[::1]` is refused as router syntax.
- A declared type holds only letters, digits and `-._~!$'()+,;:@`. A length that it gives is from 1 to 1,000, and `3..` has no upper limit.
- A version is numbers and dots, with no suffix such as `-beta`. Each of its numbers, and the total of all users, has to be below 2^63.

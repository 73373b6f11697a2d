# Notes

## Open questions about the spec
- **Who is "exposed"?** The spec gives no traffic figures, so all of a version's users count as soon as one link of the template fails there, however rare that link is.
- **What is the right screen?** Each template names the screens that it may open. Only the screen's name is compared, and not the values that the app reads from the link.
- **What can a sending condition ask?** Only for a platform and a range of versions, since those are all that the file knows about a user.
- **How do apps match?** The spec only says that the first matching pattern wins. Every version is taken to follow the one set of matching rules in README.md.

## Rules that must always hold
1. Every example is a link that the template can produce, and it really fails as reported when the first matching pattern wins.
2. No failure is missed: if any link of a template opens the wrong screen or none, on a version that gets it, I'm told.
3. A version that a sending condition excludes is never blamed.
4. A version's users count once per template, however many ways its link can fail.
5. A mistake in my file is refused with its line number, and never passes as a clean release.

# Reviews

## 2027-01-08, at fc99c73

I found one bug, which is about time and memory, and no wrong answer.

### What I tried
- 6,000 drawn releases, with `--all` and `--plan`, with and without samples, against a matcher of my own. Every example was true, no drawn link had an outcome that the report lacked, and the counts and planned lines agreed. Samples changed nothing but example links.
- About 75 odd files: line ends, encodings, control characters, half-finished lines, the largest counts, other routers' syntax, a link inside a query value, and the same file twice.
- A full disk, closed streams, a folder, a symbolic link, a pipe, and the report piped back in.
- For speed, 1,500 drawn links with long ids and up to 8 query parameters, 10,000 `one of` words, 2,000 `except` words, and lengths up to 1,000.

### Bug 1. One invite link and one pattern use over 14 GB and get no report

    type code [A-Za-z0-9_-] 20..64
    link invite /invite/{group:slug}-{code:code}?from={u:int}&c={c:slug}&via={v:slug}
    opens Invite
    app ios
    version 1 has 10 users
    pattern /invite/{group:slug}-{code:code}?from={u:int}&c={c:slug}&via={v:slug} opens Invite

**The right answer** is `ok invite: sent to 10 users` and exit code 0, within seconds, since the only pattern is the template itself. README.md does warn of blanks that can hold their separator. But it says that two of `1..255` take 2 seconds and 600 MB, and that a `slug` costs nothing extra. This has a `slug` and one blank of at most 64, and no `one of`.

**What it did:** with no options, it printed nothing, and passed 5 GB after 13 seconds and 14 GB after 53, when I stopped it. Files that differ a little:

| Change | Result |
|-|-|
| `32..128`, and no `&via=…` in either line | `ok` after 70 to 85 s, with 1.5 GB |
| no `&via=…` in either line | `ok` after 4 s |
| `16..32` | `ok` after 5 s, with 570 MB |
| no query in the pattern, or `/` for the `-` in both lines | `ok` within 0.1 s |

### For the owner to decide
I saw each of these. They follow the written rules, or are gaps that README.md or NOTES.md names, but each could hurt.

**A release can pass when it shouldn't.**
1. Another router's syntax is read as literal text. With `pattern /p/:id opens Wrong` above `pattern /p/* opens Post`, the link `/p/{id:int}` is `ok`, though the real app would open Wrong. So it is with `/p/[id]` and `/p/(.*)`. A template `/p/:id` is checked as that one link. Should these be refused?
2. `one of 'posts' 'likes'` and `one of posts; likes` keep their punctuation, so a pattern that steals `/p/posts` is missed. A comma in that place is refused.
3. A pasted no-break space after `app ios` makes a platform of its own, as `app iso` does. `send to ios` skips its users and the exit code is 0. `--all` prints `not sent to ios  4`, which looks like the real platform.
4. A comment runs on past a lone carriage return, so a link that follows it in a file with mixed line ends isn't checked.
5. Only the screen's name is checked. `/{user:int}/{post:int}` is `ok` against `/{post}/{user}`, which would show the wrong post.
6. Case always matters, even in a host or an escape. A pattern for `https://c.example/p` isn't seen to steal `https://C.example/p`.
7. `text` has no `+`, so `/s?q={q:text}` is `ok` against the same pattern, even if the server sends `q=red+panda`. That value is also refused as a sample.

**A plan or an example can mislead.**

8. A plan gives an address to a version with 0 users even where the file shows that it can't open it, as when its app has no patterns. (You've already accepted that it can get two.)
9. An example that leaves out a sample isn't marked, so a tester still meets a made-up id in `/maria_k/post/1111111111`. This is the open question in NOTES.md.

**Some runs are slow, with no sign of progress.**

10. Of the cases that README.md names, eight `one of` filters had no report after 150 s (2.6 GB), and nor had two blanks of `1..1000` (5.7 GB).
11. Samples can cost much more than README.md's "several times". A link with ten `slug` parameters, against four patterns for each such as `/s?p1=push`, went from 0.07 s to 4.3 s with one sample. That's for one list of patterns.

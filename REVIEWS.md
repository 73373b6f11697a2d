# Reviews

## 2027-01-08, at fc99c73

I found one bug, which is about time and memory, and no wrong answer.

### What I tried
- 6,000 drawn releases, with `--all` and `--plan`, with and without samples, against a matcher of my own. Every example was true, no drawn link had an outcome that the report lacked, and the counts and planned lines agreed. Samples changed nothing but example links.
- About 75 odd files: line ends, encodings, control characters, half-finished lines, the largest counts, other routers' syntax, a link inside a query value, and the same file twice.
- A full disk, closed streams, a folder, a symbolic link, a pipe, and the report piped back in.
- For speed, 1,500 drawn links with long ids and up to 8 query parameters, 10,000 `one of` words, 2,000 `except` words, and lengths up to 1,000.

### Bug 1. One invite link and one pattern use over 14 GB and get no report

    type code [A-Za-z0-9_-] 20..64
    link invite /invite/{group:slug}-{code:code}?from={u:int}&c={c:slug}&via={v:slug}
    opens Invite
    app ios
    version 1 has 10 users
    pattern /invite/{group:slug}-{code:code}?from={u:int}&c={c:slug}&via={v:slug} opens Invite

**The right answer** is `ok invite: sent to 10 users` and exit code 0, within seconds, since the only pattern is the template itself. README.md does warn of blanks that can hold their separator. But it says that two of `1..255` take 2 seconds and 600 MB, and that a `slug` costs nothing extra. This has a `slug` and one blank of at most 64, and no `one of`.

**What it did:** with no options, it printed nothing, and passed 5 GB after 13 seconds and 14 GB after 53, when I stopped it. Files that differ a little:

| Change | Result |
|-|-|
| `32..128`, and no `&via=…` in either line | `ok` after 70 to 85 s, with 1.5 GB |
| no `&via=…` in either line | `ok` after 4 s |
| `16..32` | `ok` after 5 s, with 570 MB |
| no query in the pattern, or `/` for the `-` in both lines | `ok` within 0.1 s |

### For the owner to decide
I saw each of these. They follow the written rules, or are gaps that README.md or NOTES.md names, but each could hurt.

**A release can pass when it shouldn't.**
1. Another router's syntax is read as literal text. With `pattern /p/:id opens Wrong` above `pattern /p/* opens Post`, the link `/p/{id:int}` is `ok`, though the real app would open Wrong. So it is with `/p/[id]` and `/p/(.*)`. A template `/p/:id` is checked as that one link. Should these be refused?
2. `one of 'posts' 'likes'` and `one of posts; likes` keep their punctuation, so a pattern that steals `/p/posts` is missed. A comma in that place is refused.
3. A pasted no-break space after `app ios` makes a platform of its own, as `app iso` does. `send to ios` skips its users and the exit code is 0. `--all` prints `not sent to ios  4`, which looks like the real platform.
4. A comment runs on past a lone carriage return, so a link that follows it in a file with mixed line ends isn't checked.
5. Only the screen's name is checked. `/{user:int}/{post:int}` is `ok` against `/{post}/{user}`, which would show the wrong post.
6. Case always matters, even in a host or an escape. A pattern for `https://c.example/p` isn't seen to steal `https://C.example/p`.
7. `text` has no `+`, so `/s?q={q:text}` is `ok` against the same pattern, even if the server sends `q=red+panda`. That value is also refused as a sample.

**A plan or an example can mislead.**

8. A plan gives an address to a version with 0 users even where the file shows that it can't open it, as when its app has no patterns. (You've already accepted that it can get two.)
9. An example that leaves out a sample isn't marked, so a tester still meets a made-up id in `/maria_k/post/1111111111`. This is the open question in NOTES.md.

**Some runs are slow, with no sign of progress.**

10. Of the cases that README.md names, eight `one of` filters had no report after 150 s (2.6 GB), and nor had two blanks of `1..1000` (5.7 GB).
11. Samples can cost much more than README.md's "several times". A link with ten `slug` parameters, against four patterns for each such as `/s?p1=push`, went from 0.07 s to 4.3 s with one sample. That's for one list of patterns.

## 2027-01-08, second review, at 94701f2

I found one more bug, also about time and memory, and no wrong answer. Bug 1 is still there: it passed 4.8 GB in 11 s, when I stopped it.

### What I tried
- Releases of README.md's size with other ways to begin a pattern: a handle with reserved words, or a `one of`. At a smaller size, also a locale, a `*` in the host, and `**`.
- 6,354 drawn links of up to 6 segments and 7 parameters, each against 4 to 25 patterns that nearly match it, with and without samples. A matcher of my own agreed with all 14,815 examples, and samples changed nothing but their links. The slowest took 19 s.
- 100,000 versions, 10,000 platforms, 20,000 links, 2,000 fallbacks, 1,000 `send` lines on 10,000 apps, an address and a sample of 8 KB, and 24 required parameters. Each took under a second.
- Valid files that don't mean what they seem to, odd command lines, and examples/chirp.links cut short at every byte. Nothing panicked.

### Bug 2. A handle's reserved words turn 15 seconds into 14 minutes and 5.8 GB
This writes a release of 200 templates and 400 lists of 200 patterns. Its arguments are how many words the type has, how many of the addresses begin with a blank of that type, and the start of its definition.

    import random, sys
    words, under, kind = int(sys.argv[1]), int(sys.argv[2]), sys.argv[3]
    r = random.Random(1)
    word = lambda: "".join(r.choices("abcdefghilmnoprstu", k=r.randint(4, 9)))
    print("type t", kind, *(word() for _ in range(words)))
    paths = [f"/{'{u:t}' if i < under else 'x'}/s{i}/{{id:int}}" for i in range(200)]
    for i, p in enumerate(paths): print(f"link l{i} {p}\nopens S{i}")
    for v in range(400):
        print(f"app ios\nversion {v} has 5 users")
        for i in r.sample(range(200), 200): print(f"pattern {paths[i]} opens S{i}")

**The right answer** is `Failing links: 0 of 200`, in about the 15 seconds and 300 MB that README.md gives for this size. Neither of its two slow cases applies, since no blank holds its separator and there's no query. Any site with addresses like `/maria_k/post/1` has a list of reserved names, and README.md's own `handle` type has a short one.

**What it did:** it gave that answer, but took this long, with no options and nothing printed until the end. These are of a release build, with up to four runs at once on four cores.

| Arguments | Time | Memory |
|-|-|-|
| `0 200 '[a-z0-9_] 3..15'` | 15 s | 250 MB |
| `100 200 '[a-z0-9_] 3..15 except'` | 837 s | 5.8 GB |
| `0 40 '[a-z0-9_] 3..15'` | 2 s | 120 MB |
| `100 40 '[a-z0-9_] 3..15 except'` | 44 s | 1.3 GB |
| `500 40 '[a-z0-9_] 3..15 except'` | 249 s | 5.2 GB |
| `40 200 'one of'`, as when every address begins with a region | 188 s | 2.2 GB |

### For the owner to decide
I saw each of these, and they're numbered on from the first review's. They follow the written rules, but each lets a release pass with exit code 0 when it shouldn't.

12. **Versions that each have patterns under them share all of those patterns.** This is `ok post: sent to 9,500 users`, though as its author sees it, 4.2 can't open the link. SPEC.md speaks of "each version's" patterns, so it's a likely way to write the file, and one forgotten `app ios` line gives it too. An `opens` after a fallback is refused for misleading in the same way. Should a `version` line between two `pattern` lines be?

        link post /post/{id:int}
        opens Post
        app ios
        version 5.0 has 9,000 users
          pattern /post/{id:int} opens Post
        version 4.2 has 500 users
          pattern /p/{id:int} opens Post

13. A range of numbers is read as something else. `type month [1-12]` holds only the characters 1 and 2, so patterns that steal `/m/7` and `/m/10` are missed. `one of 1..12` is that one word.
14. A pattern with no host never matches a template that has one. So `/{user}/*`, above `https://c.example/post/*`, isn't seen to steal `https://c.example/post/{id:int}`, and nothing says that it matches no link at all.
15. In `one of news #sports likes`, the comment takes `likes` too, so a pattern that steals it is missed.
16. `/a/**/b` doesn't match `/a/b`, as it does in many routers, so that theft is missed. README.md gives only the case of `/help/**`.
17. `?edit=*` doesn't match a link's bare `?edit`, and the pattern `?edit` is refused. So there's no way to say that an app looks for such a flag.
18. Version 5.05 is read as 5.5, so `send to ios < 5.1` leaves it unchecked. That matters only if your versions are decimals.

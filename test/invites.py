#!/usr/bin/env python3
"""Draws links with a long code that can hold the dash before it, and several query parameters. The
right pattern is spelled in other ways, and earlier ones steal some of the links. The built program
has to report within seconds. Regular expressions check its examples, and that no drawn link has an
outcome that it missed."""
import random
import re

import harness

CPU_SECONDS = 10  # Nearly all take under a second. The rest is for a slow machine.
LONG_CPU_SECONDS = 60  # for a code of up to 128, if a pattern counts it from a fixed place
LENGTHS = [(20, 64), (20, 64), (16, 32), (32, 128), (22, 24), (21, 21), (43, 43), (20, None)]
CODES = ["{g:slug}-{k:code}"] * 3 + ["{g:text}_{k:code}", "{g:slug}{k:code}", "{k:code}-{g:slug}"]
PARAMETERS = ["from={u:int}", "c={c:slug}", "via={v:slug}", "t={t:text}", "n={n:int}"]
BUILT_IN = {"int": "[0-9]+", "slug": "[a-z0-9-]+", "text": r"(?:[\w.~-]|%[0-9a-fA-F]{2})+"}


def draw_release(rng):
    """Returns the lengths of each type, a template, and patterns with their screens."""
    low, high = rng.choice(LENGTHS)
    lengths = {"code": (low, high), "wide": (low - 4, high and high + 8), "old": (low, low + 2)}
    code = rng.choice(CODES)
    path, query = f"/invite/{code}", PARAMETERS[: rng.randint(2, 5)]
    if rng.random() < 0.2:
        path, query = "/invite/join", [f"code={code}"] + query
    template = f"{path}?{'&'.join(query)}"

    right = f"{path}?{'&'.join(rng.sample(query, len(query)))}"
    for old, new in [(":code", ":wide"), (":code", ":old"), ("g:slug", "g"), ("{c:slug}", "*")]:
        if rng.random() < 0.3:
            right = right.replace(old, new)
    thieves = [
        "/invite/*?via=admin",
        "/invite/staff-*",
        "/invite/*-test*?c=promo",
        "/invite/{k:code}",
        "/invite/team-{k:code}?from=1",
        f"{path}?via=admin&c=*",
        template.replace(":code", ":old"),
    ]
    patterns = [(thief, "Other") for thief in rng.sample(thieves, rng.randint(0, 2))]
    return lengths, template, patterns + [(right, "Invite")]


def file_text(lengths, template, patterns):
    """The patterns start on line 6."""
    lines = [f"type {name} [A-Za-z0-9_-] {a}..{b or ''}" for name, (a, b) in lengths.items()]
    lines += ["app ios", "version 1 has 10 users"]
    lines += [f"pattern {pattern} opens {screen}" for pattern, screen in patterns]
    return "\n".join(lines + [f"link invite {template}", "opens Invite"])


def fits(lengths, address, text):
    types = BUILT_IN | {name: rf"[\w-]{{{a},{b or ''}}}" for name, (a, b) in lengths.items()}
    address = address.replace("?", r"\?").replace("*", "[^/]*")
    return re.fullmatch(re.sub(r"{\w+:?(\w*)}", lambda m: types.get(m[1], "[^/]+"), address), text)


def matches(lengths, pattern, link):
    path, _, query = pattern.partition("?")
    link_path, link_query = link.split("?")
    return fits(lengths, path, link_path) and all(
        any(fits(lengths, needed, given) for given in link_query.split("&"))
        for needed in query.split("&")
        if needed
    )


def pairing(lengths, patterns, link):
    """Returns the lines of the winner and of its victim, as a report gives them."""
    matching = [(str(6 + i), s) for i, (p, s) in enumerate(patterns) if matches(lengths, p, link)]
    winner = matching[0][0] if matching else ""
    right = next((line for line, screen in matching if screen == "Invite"), "")
    return winner, "" if right == winner else right


def draw_link(rng, lengths, template):
    low, high = lengths["code"]
    size = rng.choice([low, high or 99, rng.randint(low, high or 99)])
    words = ["a", "admin", "promo", "staff", "team", "a-test", "-" * 30]
    values = {"int": ["1", "72"], "slug": words, "text": words + ["%20"]}
    values["code"] = ["".join(rng.choices("aaaZ_-", k=size))]
    return re.sub(r"{\w+:(\w+)}", lambda m: rng.choice(values[m[1]]), template)


def check(rng, lengths, template, patterns):
    text = file_text(lengths, template, patterns)
    if rng.random() < 0.3:
        text += f"\nsample slug books\nsample code Xk3-{'Q' * (lengths['code'][0] - 4)}"
    has_fixed_start = any(re.match(r"/invite/(team-)?{k", pattern) for pattern, _ in patterns)
    seconds = LONG_CPU_SECONDS if has_fixed_start and lengths["code"][1] == 128 else CPU_SECONDS
    reported = set()
    for link, winner, victim in harness.outcomes(text, seconds):
        assert fits(lengths, template, link), f"{text}\n{link} isn't one of its links"
        assert pairing(lengths, patterns, link) == (winner, victim), f"{text}\n{link} is untrue"
        reported.add((winner, victim))
    for _ in range(200):
        link = draw_link(rng, lengths, template)
        assert pairing(lengths, patterns, link) in reported, f"{text}\n{link} was missed"


rng = random.Random(1)
for _ in range(50):
    check(rng, *draw_release(rng))

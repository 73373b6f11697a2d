#!/usr/bin/env python3
"""Draws releases of 200 templates whose blank has hundreds of `except` or `one of` words, wherever
in the address it is. Each has to get the same verdicts as with no words, in at most three times the
time and memory. Where thieves split a template's links, the words may also cost a few seconds in
all, however many lists there are."""
import random
import re

import harness

NOISE_SECONDS = 0.3
SPLIT_SECONDS = 10  # It takes under 2. The rest is for a slow machine.
FORMS = [
    "/{u:t}/sN/{id:int}",
    "https://c.example/@{u:t}/sN/{id:uuid}",
    "/sN/{id:int}/{u:t}",
    "/{u:t}/sN/{other:t}?from={f:slug}",
]


def draw_words(rng, count):
    letters = "abcdefghilmnoprstu"
    return " ".join("".join(rng.choices(letters, k=rng.randint(4, 9))) for _ in range(count))


def write_release(definition, form, lists, has_thieves):
    rng = random.Random(2)
    addresses = [form.replace("N", str(n)) for n in range(200)]
    with open("words.links", "w") as file:
        print("type t", definition, "\nsample int 48213", file=file)
        for n, address in enumerate(addresses):
            print(f"link l{n} {address}\nopens S{n}", file=file)
        for version in range(lists):
            patterns = [f"pattern {address} opens S{n}" for n, address in enumerate(addresses)]
            if version % 7 == 0:
                del patterns[rng.randrange(200)]
            if has_thieves:
                thieves = ["/help/s1*/**", "/{u:t}/s2*/0", f"/*/*{version}/{version}"]
                patterns += [f"pattern {thief} opens Other" for thief in rng.sample(thieves, 2)]
            rng.shuffle(patterns)
            lines = ["app ios", f"version {version} has 5 users", *patterns]
            print(*lines, "pattern /** opens Home", sep="\n", file=file)


def measure(*release):
    """Returns the headlines, the seconds and the kilobytes."""
    write_release(*release)
    run = harness.run("words.links", cpu_seconds=30, keeps=re.compile("ok |FAIL ").match)
    headlines = run.report.splitlines()
    assert len(headlines) == 200, f"no report for {release[0][:30]} with {release[1:]}"
    return headlines, run.seconds, run.kilobytes


def check(rng, count, form, lists, has_thieves):
    release = form, lists, has_thieves
    expected, plain_seconds, plain_memory = measure("[a-z0-9_] 3..15", *release)
    allowed = 3 * plain_seconds + (SPLIT_SECONDS if has_thieves else NOISE_SECONDS)
    for start in ["[a-z0-9_] 3..15 except aaa", "one of help"]:
        headlines, seconds, memory = measure(f"{start} {draw_words(rng, count - 1)}", *release)
        costs = f"{seconds:.2f} s and {memory} KB, against {plain_seconds:.2f} and {plain_memory}"
        print(f"{start} with {count} words, {release}: {costs}")
        assert headlines == expected
        assert seconds <= allowed and memory <= 3 * plain_memory, costs


rng = random.Random(1)
check(rng, 100, FORMS[0], 20, has_thieves=False)
for form in FORMS:
    check(rng, 500, form, 20, has_thieves=False)
for has_thieves in [False, True]:
    check(rng, 500, FORMS[0], 400, has_thieves)

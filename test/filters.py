#!/usr/bin/env python3
"""Draws links with many `one of` query parameters, and apps whose patterns ask for their values.
Such a link has few enough forms to try them all, so however the patterns are ordered or combined,
and whichever screens they open, the built program has to report the same within a few seconds."""
import itertools
import random

import harness

CPU_SECONDS = 15  # Each takes a second or two. The rest is for a slow machine.
SIZES = [[6] * 6, [6] * 6, [4] * 8, [14] * 4, [2, 20, 3, 12, 5, 6]]


def draw_release(rng, sizes, has_pairs):
    """Returns each filter's values, and for each pattern, the values it needs and its screen."""
    filters = [
        [f"f{n}={chr(ord('a') + i)}{'x' * rng.randrange(5)}" for i in range(size)]
        for n, size in enumerate(sizes)
    ]
    needs = [[value] for values in filters for value in values]
    if has_pairs:
        for need in rng.sample(needs, len(needs) // 2):
            need.append(rng.choice(rng.choice([f for f in filters if need[0] not in f])))
    if rng.random() < 0.5:
        rng.shuffle(needs)
    right_share = rng.choice([0, 0.2, 0.5, 1])
    return filters, [(need, "Feed" if rng.random() < right_share else "Other") for need in needs]


def file_text(filters, patterns):
    """The patterns start on line 3."""
    lines = ["app ios", "version 1 has 1 user"]
    lines += [f"pattern /feed?{'&'.join(need)} opens {screen}" for need, screen in patterns]
    for n, values in enumerate(filters):
        lines.append(f"type f{n} one of {' '.join(value.split('=')[1] for value in values)}")
    query = "&".join(f"f{n}={{f{n}:f{n}}}" for n in range(len(filters)))
    return "\n".join(lines + [f"link feed /feed?{query}", "opens Feed"])


def expected_outcomes(filters, patterns, samples):
    """Tries every link, shortest first. For each winner and victim, it keeps the first of those
    that have the leftmost samples."""
    numbered = [(str(3 + i), set(need), screen) for i, (need, screen) in enumerate(patterns)]
    outcomes = {}
    for values in sorted(itertools.product(*filters), key=lambda v: (len("".join(v)), rank(v))):
        given = set(values)
        matching = [(line, screen) for line, need, screen in numbered if need <= given]
        winner = matching[0][0] if matching else ""
        right = next((line for line, screen in matching if screen == "Feed"), "")
        outcomes.setdefault((winner, "" if right == winner else right), []).append(values)
    return [
        ("/feed?" + "&".join(max(links, key=lambda link: [v in samples for v in link])), *pairing)
        for pairing, links in outcomes.items()
    ]


def rank(values):
    """Letters come before &, as they do before |."""
    return "|".join(values)


def check(filters, patterns, samples=()):
    text = file_text(filters, patterns)
    text += "".join(f"\nsample {sample.replace('=', ' ')}" for sample in samples)
    expected = expected_outcomes(filters, patterns, samples)
    assert harness.outcomes(text, CPU_SECONDS) == expected, text


rng = random.Random(1)
for sizes, has_pairs in itertools.product(SIZES, [False, True]):
    check(*draw_release(rng, sizes, has_pairs))

# Most examples need a filter or two to differ from its sample.
for sizes, sampled in [([6] * 6, 6), ([6] * 6, 3)] + [([4] * 5, count) for count in range(1, 6)]:
    filters, patterns = draw_release(rng, sizes, has_pairs=True)
    check(filters, patterns, [rng.choice(values) for values in rng.sample(filters, sampled)])

#!/usr/bin/env python3
"""Runs a large release through the built program: 200 templates, and 400 versions that each have
their own list of about 200 patterns. The counts that it has to print follow from how it's made.
Each link has a fallback, which only `--plan` searches."""
import random
import re

import harness

rng = random.Random(1)
HOST = "https://chirp.example"
sections = sorted({"".join(rng.choices("abcdefghijklmnop", k=8)) for _ in range(195)})
ENDINGS = ["{id:int}", "{id:uuid}", "{name:handle}/posts/{id:int}", "{q:text}?tab={tab:slug}"]
addresses = {name: f"{HOST}/{name}/{rng.choice(ENDINGS)}" for name in sections}
lines = ["type handle [a-zA-Z0-9_] 1..30"]
exposed = {}

for name, address in addresses.items():
    lines += [f"link {name} {address}", f"opens {name}", f"fallback {HOST}/{{id:int}} opens Profile"]
    exposed[name] = 0

# These are the costly ones, since a handle can begin like any section's name.
profiles = [f"profile{n}" for n in range(5)]
for name in profiles:
    lines += [f"link {name} {HOST}/{{user:handle}}?from={name}", "opens Profile"]
    lines.append(f"fallback {HOST}/{{id:int}}")
    exposed[name] = 0

for number in range(400):
    users = rng.randrange(1, 1_000_000)
    known = [name for name in sections if rng.random() < 0.99]
    rng.shuffle(known)
    patterns = [f"pattern {addresses[name]} opens {name}" for name in known]
    patterns.append(f"pattern {HOST}/{{user}} opens Profile")
    if number % 10 == 0:
        patterns.insert(0, f"pattern {HOST}/settings opens Settings")
        for name in profiles:
            exposed[name] += users
    for name in set(sections) - set(known):
        exposed[name] += users
    lines += ["app ios", f"version 1.{number} has {users} users"] + patterns

with open("large.links", "w") as file:
    file.write("\n".join(lines))

failing = [(name, f"{count:,}") for name, count in exposed.items() if count > 0]
for options in [[], ["--plan"]]:
    run = harness.run("large.links", *options)
    print(f"checked with {options} in {run.seconds:.1f} s")
    assert run.code == 1
    assert re.findall(r"^FAIL (\S+): ([\d,]+) of", run.report, re.MULTILINE) == failing

# The fallback works everywhere, so the plan gives it to just those who are exposed.
planned = re.findall(r"example/{id:int} \(([\d,]+) users\)", run.report)
assert planned == [count for _, count in failing] and "nothing works" not in run.report

# Every example shows the samples, except where it takes `settings` to fail.
with open("large.links", "a") as file:
    file.write("\nsample int 48213\nsample handle maria_k")
run = harness.run("large.links")
assert run.code == 1
assert re.findall(r"^FAIL (\S+): ([\d,]+) of", run.report, re.MULTILINE) == failing
examples = re.findall(r"screen: \S+example/\w+(\S+)", run.report)
assert set(examples) == {f"?from={name}" for name in profiles} | {
    "/48213",
    "/aaaaaaaa-aaaa-aaaa-aaaa-aaaaaaaaaaaa",
    "/maria_k/posts/48213",
    "/a?tab=a",
}
assert "example/maria_k?" not in run.report

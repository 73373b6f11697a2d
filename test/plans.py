#!/usr/bin/env python3
"""Draws releases with fallbacks, and compares each plan with a model that tries every link on every
version. Then it carries out the printed plan, to see that it does no harm."""
import collections
import itertools
import operator
import random
import re

import harness

RELATIONS = {"<": operator.lt, "<=": operator.le, "=": operator.eq}
RELATIONS |= {"!=": operator.ne, ">=": operator.ge, ">": operator.gt}
SPELLINGS = [["0", "0.0"], ["1"], ["4.9"], ["4.10", "4.10.0"], ["5", "5.00"], ["5.0.1"], ["10"]]
PROBES = [names[0] + suffix for names in SPELLINGS for suffix in ["", ".0.0.1"]]  # on and between
TEMPLATES = {"/a": ["/a"], "/b": ["/b"], "/c": ["/c"], "/{x:pick}": ["/b", "/c"]}

Address = collections.namedtuple("Address", "line text screens")
Pattern = collections.namedtuple("Pattern", "line text screen")
Version = collections.namedtuple("Version", "platform name users")
App = collections.namedtuple("App", "versions patterns")
Send = collections.namedtuple("Send", "platform bounds")


def number(name):
    return ([int(part) for part in name.split(".")] + [0] * 6)[:6]


def meets(platform, name, sends):
    return any(
        send.platform == platform
        and all(RELATIONS[symbol](number(name), number(limit)) for symbol, limit in send.bounds)
        for send in sends
    )


def send_text(send):
    return f"send to {send.platform} {' and '.join(map(' '.join, send.bounds))}".strip()


def users_text(versions):
    count = sum(version.users for version in versions)
    return f"{count:,} user{'' if count == 1 else 's'}"


def draw_apps(rng, lines):
    unlisted = {platform: rng.sample(SPELLINGS, len(SPELLINGS)) for platform in ["ios", "web"]}
    apps = []
    for platform in rng.choices(["ios", "ios", "web"], k=rng.randint(1, 6)):
        app = App([], [])
        for _ in range(min(rng.randint(1, 2), len(unlisted[platform]))):
            name = rng.choice(unlisted[platform].pop())
            app.versions.append(Version(platform, name, rng.choice([0, 1, 20, 300, 4000])))
        if not app.versions:
            continue
        lines.append(f"app {platform}")
        lines += [f"version {version.name} has {version.users} users" for version in app.versions]
        for text in rng.choices(["/a", "/b", "/c", "/*"], k=rng.randrange(5)):
            app.patterns.append(Pattern(len(lines) + 1, text, rng.choice("AAB")))
            lines.append(f"pattern {text} opens {app.patterns[-1].screen}")
        apps.append(app)
    return apps


def draw_link(rng, platforms, lines):
    addresses = [Address(len(lines) + 1, rng.choice(list(TEMPLATES)), ("A",))]
    lines += [f"link l {addresses[0].text}", "opens A"]
    sends = []
    for platform in rng.choices(platforms, k=rng.randrange(4)):
        names = [rng.choice(names) for names in rng.choices(SPELLINGS, k=rng.randrange(4))]
        send = Send(platform, [(rng.choice(list(RELATIONS)), name) for name in names])
        if any(meets(platform, probe, [send]) for probe in PROBES):  # or else it's refused
            sends.append(send)
            lines.append(send_text(send))
    for text in rng.choices(list(TEMPLATES), k=rng.randrange(4)):
        screens = rng.choice([(), (), ("B",), ("B", "A")])
        lines.append(f"fallback {text}" + (f" opens {' or '.join(screens)}" if screens else ""))
        addresses.append(Address(len(lines), text, screens or ("A",)))
    return addresses, sends or [Send(platform, []) for platform in platforms]


def failures(address, app, sample=None):
    """Returns the report's lines for the first link that fails in each way, or else for the one
    with the sample, if that fails in the same way."""
    found = {}
    for link in TEMPLATES[address.text]:
        keep = found.__setitem__ if link == f"/{sample}" else found.setdefault
        matching = [pattern for pattern in app.patterns if pattern.text in (link, "/*")]
        right = [pattern for pattern in matching if pattern.screen in address.screens][:1]
        if not matching:
            keep(None, [f"    no screen: {link} matches no pattern"])
        elif matching[:1] != right:
            lines = [f"    wrong screen: {link} opens {matching[0].screen}"]
            lines += [f"      captured by line {matching[0].line}: {matching[0].text}"]
            lines += [f"      stolen from line {victim.line}: {victim.text}" for victim in right]
            keep((matching[0], *right), lines)
    return sum(found.values(), [])


def first_that_works(addresses, sends, apps):
    """Maps each version in use that's sent the link to an address, or to None."""
    return {
        version: next((address for address in addresses if not failures(address, app)), None)
        for app in apps
        for version in app.versions
        if version.users > 0 and meets(version.platform, version.name, sends)
    }


def expected_plan(addresses, sends, apps, gets, sample=None):
    planned = collections.defaultdict(list)
    for send in sends:
        met = [version for version in gets if meets(version.platform, version.name, [send])]
        met.sort(key=lambda version: number(version.name))
        runs = [list(run) for _, run in itertools.groupby(met, gets.get)]
        if not runs:
            planned[addresses[0]].append(send_text(send))
        for i, run in enumerate(runs):
            front = [(">=", run[0].name)] if i > 0 else []
            back = [("<", runs[i + 1][0].name)] if i + 1 < len(runs) else []
            dropped = [">", ">="] * len(front) + ["<", "<="] * len(back)
            kept = [bound for bound in send.bounds if bound[0] not in dropped]
            planned[gets[run[0]]].append(send_text(Send(send.platform, front + kept + back)))
    lines = []
    for address in addresses:
        users = users_text(version for version in gets if gets[version] == address)
        lines.append(f"  line {address.line}: {address.text} ({users})")
        lines += [f"    {text}" for text in planned[address] or ["don't send"]]
    for app in apps:
        stuck = [version for version in app.versions if version in gets and not gets[version]]
        if stuck:
            names = ", ".join(version.name for version in stuck)
            lines.append(f"  nothing works on {stuck[0].platform} {names} ({users_text(stuck)})")
            lines += [line for address in addresses for line in failures(address, app, sample)]
    return lines


def run(lines, *options):
    done = harness.run("-", *options, text="\n".join(lines))
    return done.code, done.report.splitlines()


def check_harm(report, app_lines, addresses, sends, gets):
    """Goes by the printed `send` lines, and not by the rule that made them."""
    planned, carried_out = collections.defaultdict(list), []
    for line in report:
        if heading := re.match(r"  line (\d+):", line):
            [address] = [address for address in addresses if address.line == int(heading[1])]
        elif words := re.match(r"    send to (\S+)(.*)", line):
            if address not in planned:
                carried_out.append(f"link l{address.line} {address.text}")
                carried_out.append(f"opens {' or '.join(address.screens)}")
            planned[address].append(Send(words[1], re.findall(r"([<>=!]+) (\S+)", words[2])))
            carried_out.append(line)
    assert not carried_out or run(app_lines + carried_out)[0] == 0
    for version, address in gets.items():
        met = [a for a in planned if meets(version.platform, version.name, planned[a])]
        assert met == ([address] if address else [])
    for platform, probe in itertools.product(["ios", "web"], PROBES):
        assert meets(platform, probe, sends) or not meets(platform, probe, sum(planned.values(), []))


def check_release(rng):
    """Returns whether the link fails, and so has a plan."""
    app_lines = ["type pick one of b c"]
    apps = draw_apps(rng, app_lines)
    lines = list(app_lines)
    platforms = list(dict.fromkeys(app.versions[0].platform for app in apps))
    addresses, sends = draw_link(rng, platforms, lines)
    gets = first_that_works(addresses, sends, apps)
    fails = any(address != addresses[0] for address in gets.values())
    try:
        without_fallbacks = [line for line in lines if not line.startswith("fallback")]
        assert run(lines, "--all") == run(without_fallbacks, "--all")
        code, report = run(without_fallbacks)
        assert code == int(fails) and run(lines) == (code, report)
        plan = expected_plan(addresses, sends, apps, gets) if fails else []
        printed = run(lines, "--plan")
        assert printed == (code, report[:1] + plan + report[-2:]), (printed, plan)
        if fails:
            check_harm(printed[1], app_lines, addresses, sends, gets)
        plan = expected_plan(addresses, sends, apps, gets, "c") if fails else []
        assert run(lines + ["sample pick c"], "--plan") == (code, report[:1] + plan + report[-2:])
    except AssertionError:
        print("\n".join(lines))
        raise
    return fails


rng = random.Random(1)
assert sum(check_release(rng) for _ in range(1000)) > 500

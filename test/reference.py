#!/usr/bin/env python3
"""Compares both reports of the built program, $PROGRAM, with model.py's answers on random games."""
import json
import random
import sys
from fractions import Fraction
from itertools import zip_longest

sys.dont_write_bytecode = True  # The imports would leave a cache in test/.
import games
import model
import program
import text_report

VERDICTS = {"guaranteed", "broken", "exact", "rounded", "overstated", "understated", "exit 0", "exit 1"}
CLIMB_VERDICTS = {"peak", "never drawn", "no gain", "ceiling", "random_range"}
RETIRED_VERDICTS = {"retired", "still awarded"}


def random_retired(rng, tables, figures):
    """Some games retire just what nobody can get, since a random choice nearly always is a problem."""
    names = set(tables)
    for table in tables.values():
        names.update(line.prize for line in table.entries + table.guarantees)
    if rng.random() < 0.3:
        return [name for name in sorted(names) if figures[name]["ever"] == "0"]
    return [name for name in sorted(names) if rng.random() < 0.5]


def with_retired(rng, text, retired):
    lines = text.split("\n")
    for name in retired:
        lines.insert(rng.randint(0, len(lines)), f"retired {name}")
    return "\n".join(lines)


def random_promise(rng, figures):
    """Returns (name, within). Most are at the worst wait or just beside it, if there is one."""
    limited = [name for name in figures if figures[name].get("worst_attempts", 1) > 1]
    name = rng.choice(limited * 3 + list(figures))
    worst = figures[name].get("worst_attempts", rng.randint(1, 30))
    return name, max(1, worst + rng.choice([-3, -1, -1, 0, 0, 1]))


def random_listing(rng, figures):
    """Returns (name, chance as it's written, basis), at the real chance or one step from it."""
    name, basis = rng.choice(list(figures)), rng.choice(["first_attempt", "long_run"])
    real = Fraction(figures[name][basis])
    places = rng.choice([None, 0, 1, 3])
    bottom = real.denominator * 2 if places is None else 100 * 10**places
    top = min(max(round(real * bottom) + rng.choice([-1, 0, 0, 1]), 0), bottom)
    return name, f"{top}/{bottom}" if places is None else f"{top / 10**places:.{places}f}%", basis


def run(text, *options):
    done = program.run(text, "--horizon", str(model.HORIZON), *options)
    return done.returncode, done.stdout


def compare(rng, verdicts, has_climbs, has_retired):
    """Returns False if the game that it drew is too large. Adds the verdicts that came up to the set."""
    tables, dice = games.random_game(rng, has_climbs)
    (states, players), (unbiased, _) = model.explore(tables, dice), model.explore(tables, None)
    if not unbiased:
        return False
    figures = {name: model.expected_figures(states, name) for name in [*tables, *games.REWARDS]}
    promises = [random_promise(rng, figures) for _ in range(rng.randint(0, 3))]
    listings = [random_listing(rng, figures) for _ in range(rng.randint(0, 3))]
    told = [f"promise {name} within {within}" for name, within in promises]
    told += [f"shown {name} {written}{' at first' * (basis == 'first_attempt')}" for name, written, basis in listings]
    above = rng.randint(0, len(told))
    unlabeled = "\n".join([*told[:above], games.write(tables, dice), *told[above:]])
    retired = random_retired(rng, tables, figures) if has_retired else []
    text = with_retired(rng, unlabeled, retired)

    def check(got, expected):
        program.check(text, got, expected)

    code, output = run(text, "--json")
    report = json.loads(output)
    check(report["states"], len(states))

    named = [word for word in dict.fromkeys(unlabeled.split()) if word in figures]
    check([prize["name"] for prize in report["prizes"]], named)
    for name, prize in zip(named, report["prizes"]):
        bias = {"long_run_without_bias": str(model.long_run(unbiased, name))} if dice else {}
        check(prize, {"name": name, "is_table": name in tables, **figures[name], **bias})

    unreachable = [name for name in named if figures[name]["ever"] == "0"]
    check([lost["name"] for lost in report["unreachable"]], unreachable)
    rolls = model.open_rolls(tables, states, players)
    obstacles = [model.expected_obstacle(tables, rolls, unbiased, retired, name) for name in unreachable]
    reasons = [lost["obstacle"] for lost in report["unreachable"]]
    check([reason if reason in ("retired", "random_range", "ceiling") else None for reason in reasons], obstacles)
    still_awarded = [name for name in named if name in retired and name not in unreachable]
    check(report.get("still_awarded"), still_awarded or None)

    climbs = list(model.expected_climbs(tables, dice, rolls))
    check(report.get("climbs"), [climb for _, climb in climbs] or None)
    uses = [use for use, _ in climbs]

    kept = [figures[name].get("worst_attempts", within + 1) <= within for name, within in promises]
    check([(promise["name"], promise["within"]) for promise in report["promises"]], promises)
    check([promise["is_guaranteed"] for promise in report["promises"]], kept)
    check(["counterexample" not in promise for promise in report["promises"]], kept)
    for (name, within), promise in zip(promises, report["promises"]):
        if "counterexample" in promise:
            assert model.breaks_promise(states, name, within, promise["counterexample"]), f"\n{text}\n{promise}"

    check(report["shown"], [model.expected_listing(figures, *listing) for listing in listings])
    agreements = [listing["agreement"] for listing in report["shown"]]
    problems = kept.count(False) + agreements.count("overstated") + agreements.count("understated")
    problems += len(uses) - uses.count("peak") + len(set(unreachable) - set(retired)) + len(still_awarded)
    check((report["problems"], code), (problems, 1 if problems else 0))

    text_code, output = run(text)
    check(text_code, code)
    rows = text_report.expected_rows(report, "top", uses, [written for _, written, _ in listings])
    for got, expected in zip_longest(text_report.rows(output), rows):
        check(got, expected)

    if len(unbiased) > 1:
        check(run(text, "--max-states", str(len(unbiased) - 1)), (3, ""))
    verdicts.update(agreements, ["guaranteed" if is_kept else "broken" for is_kept in kept], [f"exit {code}"])
    if has_climbs:
        verdicts.update(uses, filter(None, obstacles))
    if still_awarded:
        verdicts.add("still awarded")
    return True


rng = random.Random(1)
for has_climbs, has_retired, wanted in [
    (False, False, VERDICTS),
    (True, False, VERDICTS | CLIMB_VERDICTS),
    (True, True, VERDICTS | CLIMB_VERDICTS | RETIRED_VERDICTS),
]:
    games_left = int(sys.argv[1]) if len(sys.argv) > 1 else 100
    verdicts = set()
    while games_left:
        games_left -= compare(rng, verdicts, has_climbs, has_retired)
    assert verdicts == wanted, f"no game had {wanted - verdicts}"

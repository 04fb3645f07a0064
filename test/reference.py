#!/usr/bin/env python3
"""Compares both reports of the built program, $PROGRAM, with model.py's answers on random games."""
import json
import random
import sys
from dataclasses import dataclass
from fractions import Fraction
from itertools import zip_longest

sys.dont_write_bytecode = True  # The imports would leave a cache in test/.
import games
import model
import program
import text_report

VERDICTS = {"guaranteed", "broken", "exact", "rounded", "overstated", "understated", "exit 0", "exit 1"}
CLIMB_VERDICTS = {"peak", "never drawn", "no gain", "ceiling", "random_range"}
RETIRED_VERDICTS = {"retired", "still awarded"}
HARMLESS_VERDICTS = {"guaranteed", "exact", "rounded", "peak", "retired"}  # Each of the others is a problem.


@dataclass
class Game:
    """A game that was drawn, and what the model makes of it."""
    text: str
    names: list  # of its prizes, in the order that the report has them
    tables: dict
    dice: games.Dice  # or None
    promises: list
    listings: list
    retired: list
    states: list
    unbiased: list  # the states with perfect random numbers
    open_rolls: set
    figures: dict

    def check(self, got, expected):
        program.check(self.text, got, expected)

    def run(self, *options):
        return program.run(self.text, "--horizon", str(model.HORIZON), *options)


def draw(rng, has_climbs, has_retired):
    """Draws again until the game is small enough for the model."""
    unbiased = None
    while not unbiased:
        tables, dice = games.random_game(rng, has_climbs)
        unbiased, _ = model.explore(tables, None)
    states, players = model.explore(tables, dice)
    figures = {name: model.expected_figures(states, name) for name in [*tables, *games.REWARDS]}
    promises = [random_promise(rng, figures) for _ in range(rng.randint(0, 3))]
    listings = [random_listing(rng, figures) for _ in range(rng.randint(0, 3))]
    unlabeled = with_told(rng, games.write(tables, dice), promises, listings)
    retired = random_retired(rng, tables, figures) if has_retired else []
    text = with_retired(rng, unlabeled, retired)
    names = [word for word in dict.fromkeys(unlabeled.split()) if word in figures]
    open_rolls = model.open_rolls(tables, states, players)
    return Game(text, names, tables, dice, promises, listings, retired, states, unbiased, open_rolls, figures)


def random_promise(rng, figures):
    """Returns (name, within). Most are at the worst wait or just beside it, if there is one."""
    limited = [name for name in figures if figures[name].get("worst_attempts", 1) > 1]
    name = rng.choice(limited * 3 + list(figures))
    worst = figures[name].get("worst_attempts", rng.randint(1, 30))
    return name, max(1, worst + rng.choice([-3, -1, -1, 0, 0, 1]))


def random_listing(rng, figures):
    """Returns (name, chance as it's written, basis), at the real chance or one step from it."""
    name, basis = rng.choice(list(figures)), rng.choice(["first_attempt", "long_run"])
    real = Fraction(figures[name][basis])
    places = rng.choice([None, 0, 1, 3])
    bottom = real.denominator * 2 if places is None else 100 * 10**places
    top = min(max(round(real * bottom) + rng.choice([-1, 0, 0, 1]), 0), bottom)
    return name, f"{top}/{bottom}" if places is None else f"{top / 10**places:.{places}f}%", basis


def with_told(rng, text, promises, listings):
    told = [f"promise {name} within {within}" for name, within in promises]
    told += [f"shown {name} {written}{' at first' * (basis == 'first_attempt')}" for name, written, basis in listings]
    above = rng.randint(0, len(told))
    return "\n".join([*told[:above], text, *told[above:]])


def random_retired(rng, tables, figures):
    """Some games retire just what nobody can get, since a random choice nearly always is a problem."""
    names = set(tables)
    for table in tables.values():
        names.update(line.prize for line in table.entries + table.guarantees)
    if rng.random() < 0.3:
        return [name for name in sorted(names) if figures[name]["ever"] == "0"]
    return [name for name in sorted(names) if rng.random() < 0.5]


def with_retired(rng, text, retired):
    lines = text.split("\n")
    for name in retired:
        lines.insert(rng.randint(0, len(lines)), f"retired {name}")
    return "\n".join(lines)


def compare(game):
    """Checks both reports, and returns the verdicts that came up. So does each check that has any."""
    done = game.run("--json")
    report = json.loads(done.stdout)
    check_figures(game, report)
    climb_verdicts = check_climbs(game, report)
    verdicts = climb_verdicts + check_reach(game, report) + check_promises(game, report) + check_shown(game, report)
    problems = sum(verdict not in HARMLESS_VERDICTS for verdict in verdicts)
    exit_code = 1 if problems else 0
    game.check((report["problems"], done.returncode), (problems, exit_code))
    check_text_report(game, report, climb_verdicts, exit_code)
    check_allowance(game)
    return {*verdicts, f"exit {exit_code}"}


def check_figures(game, report):
    game.check(report["states"], len(game.states))
    game.check([prize["name"] for prize in report["prizes"]], game.names)
    for name, prize in zip(game.names, report["prizes"]):
        bias = {"long_run_without_bias": str(model.long_run(game.unbiased, name))} if game.dice else {}
        game.check(prize, {"name": name, "is_table": name in game.tables, **game.figures[name], **bias})


def check_climbs(game, report):
    climbs = list(model.expected_climbs(game.tables, game.dice, game.open_rolls))
    game.check(report.get("climbs"), [climb for _, climb in climbs] or None)
    return [verdict for verdict, _ in climbs]


def check_reach(game, report):
    unreachable = [name for name in game.names if game.figures[name]["ever"] == "0"]
    game.check([lost["name"] for lost in report["unreachable"]], unreachable)
    obstacles = [
        model.expected_obstacle(game.tables, game.open_rolls, game.unbiased, game.retired, name) for name in unreachable]
    reasons = [lost["obstacle"] for lost in report["unreachable"]]
    game.check([reason if reason in ("retired", "random_range", "ceiling") else "other" for reason in reasons], obstacles)
    still_awarded = [name for name in game.names if name in game.retired and name not in unreachable]
    game.check(report.get("still_awarded"), still_awarded or None)
    return obstacles + ["still awarded"] * len(still_awarded)


def check_promises(game, report):
    kept = [game.figures[name].get("worst_attempts", within + 1) <= within for name, within in game.promises]
    game.check([(promise["name"], promise["within"]) for promise in report["promises"]], game.promises)
    game.check([promise["is_guaranteed"] for promise in report["promises"]], kept)
    game.check(["counterexample" not in promise for promise in report["promises"]], kept)
    false_examples = [
        promise for promise in report["promises"] if "counterexample" in promise
        and not model.breaks_promise(game.states, promise["name"], promise["within"], promise["counterexample"])]
    game.check(false_examples, [])
    return ["guaranteed" if is_kept else "broken" for is_kept in kept]


def check_shown(game, report):
    expected = [model.expected_listing(game.figures, *listing) for listing in game.listings]
    game.check(report["shown"], expected)
    return [listing["agreement"] for listing in expected]


def check_text_report(game, report, climb_verdicts, exit_code):
    done = game.run()
    game.check(done.returncode, exit_code)
    rows = text_report.expected_rows(report, "top", climb_verdicts, [written for _, written, _ in game.listings])
    for got, expected in zip_longest(text_report.rows(done.stdout), rows):
        game.check(got, expected)


def check_allowance(game):
    if len(game.unbiased) > 1:
        done = game.run("--max-states", str(len(game.unbiased) - 1))
        game.check((done.returncode, done.stdout), (3, ""))


def check_long_figures(weight):
    """The drawn games only have short figures. This one has a mean of about 40 digits, and a tiny chance."""
    text = f"table top\n{weight} give a\n{'1234567890' * 4} give b"
    options = ["--horizon", str(model.HORIZON)]
    report = json.loads(program.report(text, "--json", *options))
    program.check(text, text_report.rows(program.report(text, *options)), text_report.expected_rows(report, "top", [], []))


check_long_figures(weight=1)  # The mean is exact.
check_long_figures(weight=7)  # It's rounded.
rng = random.Random(1)
for has_climbs, has_retired, wanted in [
    (False, False, VERDICTS),
    (True, False, VERDICTS | CLIMB_VERDICTS),
    (True, True, VERDICTS | CLIMB_VERDICTS | RETIRED_VERDICTS),
]:
    verdicts = set()
    for _ in range(int(sys.argv[1]) if len(sys.argv) > 1 else 100):
        verdicts |= compare(draw(rng, has_climbs, has_retired))
    assert verdicts >= wanted, f"no game had {wanted - verdicts}"

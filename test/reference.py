#!/usr/bin/env python3
"""Compares the built program, $PROGRAM, with a slow reference on random games.

The reference is written from README.md. It tries every random number, merges no states, and finds
the odds by other equations than the program's, with Python's fractions.
"""
import json
import random
import sys
from collections import Counter
from fractions import Fraction
from itertools import zip_longest

sys.dont_write_bytecode = True  # The import would leave a cache in test/.
import program
import text_report

TABLES = ["top", "mid", "low"]
REWARDS = ["a", "b", "c", "d"]
MAX_STATES = 24  # The reference is too slow for more. test/largest.sh has the large games.
HORIZON = 40
VERDICTS = {"guaranteed", "broken", "exact", "rounded", "overstated", "understated", "exit 0", "exit 1"}
CLIMB_VERDICTS = {"peak", "never drawn", "no gain", "ceiling", "random_range"}
RETIRED_VERDICTS = {"retired", "still awarded"}


def random_table(rng, below):
    names = below + REWARDS
    entries = [(rng.choice([0, 1, 1, 2, 3, 7]), rng.choice(names)) for _ in range(rng.randint(1, 3))]
    entries += [(rng.randint(1, 5), name) for name in below[:1] + [rng.choice(REWARDS)]]
    rng.shuffle(entries)
    choices = {name for weight, name in entries if weight}
    guarantees = []
    for _ in range(rng.choice([0, 0, 1, 1, 2])):
        prize = rng.choice(names)
        hits = rng.choice([[prize], [prize], rng.sample(sorted(choices), min(2, len(choices)))[:rng.randint(1, 2)]])
        guarantees.append((rng.randint(1, 4), hits, prize))
    avoid = rng.choice([0, 0, "all", rng.randrange(len(choices))])
    return {"entries": entries, "guarantees": guarantees, "avoid": avoid, "choices": choices, "climbs": [], "ceiling": None}


def add_climbs(rng, table):
    """A climb is (misses, hits, prize, step, maximum or None)."""
    names = [name for _, name in table["entries"]]
    ceiling = table["ceiling"] = rng.choice([None, rng.randint(1, sum(weight for weight, _ in table["entries"]) + 2)])
    able = [(w, name) for w, name in table["entries"] if names.count(name) == 1 and (not ceiling or w < ceiling)]
    for weight, prize in rng.sample(able, min(len(able), rng.choice([0, 1, 1, 2]))):
        hits = rng.choice([[prize], rng.sample(names, rng.randint(1, 2))])
        maximum = rng.choice([None, weight + rng.randint(1, 8)])
        table["climbs"].append((rng.randint(1, 3), hits, prize, rng.randint(1, 5), maximum))
    table["climbs_first"] = rng.random() < 0.5


def write(tables, dice):
    def pick(name):
        return f"{'roll' if name in tables else 'give'} {name}"

    lines = [f"random 0..{dice[0] - 1} {dice[1]}"] if dice else []
    for name, table in tables.items():
        lines.append(f"table {name}")
        entries = [f"{weight} {pick(prize)}" for weight, prize in table["entries"]]
        climbs = [
            f"after {n} misses {'of ' + ' or '.join(hits) if hits != [prize] else ''} raise {prize} by {step}"
            + (f" up to {maximum}" if maximum else "") for n, hits, prize, step, maximum in table["climbs"]]
        climbs += [f"ceiling {table['ceiling']}"] if table["ceiling"] else []
        lines += climbs + entries if table.get("climbs_first") else entries + climbs
        lines += [f"after {n} misses of {' or '.join(hits)} {pick(prize)}" for n, hits, prize in table["guarantees"]]
        if table["avoid"]:
            lines.append("avoid all" if table["avoid"] == "all" else f"avoid last {table['avoid']}")
    return "\n".join(lines)


def random_retired(rng, tables, figures):
    """Some games retire just what nobody can get, since a random choice nearly always is a problem."""
    names = set(tables)
    for table in tables.values():
        names.update(line[-1] for line in table["entries"] + table["guarantees"])
    if rng.random() < 0.3:
        return [name for name in sorted(names) if figures[name]["ever"] == "0"]
    return [name for name in sorted(names) if rng.random() < 0.5]


def with_retired(rng, text, retired):
    lines = text.split("\n")
    for name in retired:
        lines.insert(rng.randint(0, len(lines)), f"retired {name}")
    return "\n".join(lines)


def climbed(table, climb, count):
    """Returns the entry's weight at this count, and whether that's its limit."""
    n, _, prize, step, maximum = climb
    [weight] = [weight for weight, name in table["entries"] if name == prize]
    limits = [limit for limit in (maximum, table["ceiling"]) if limit]
    if count >= n:
        weight = min([weight + step * (count - n + 1), *limits])
    return weight, weight in limits


def due(table, memory):
    return [prize for (n, _, prize), count in zip(table["guarantees"], memory[0]) if count >= n][:1]


def all_slots(table, memory):
    """The name in each slot, before the ceiling."""
    _, avoided, counts = memory
    raised = {climb[2]: climbed(table, climb, count)[0] for climb, count in zip(table["climbs"], counts)}
    return [prize for weight, prize in table["entries"] if prize not in avoided for _ in range(raised.get(prize, weight))]


def draws(table, dice, memory):
    """The name that each equally likely number picks, if no guarantee is due."""
    slots = all_slots(table, memory)[:table["ceiling"]]
    if not dice:
        return slots
    size, method = dice
    return [slots[n % len(slots) if method == "modulo" else n * len(slots) // size] for n in range(size)]


def roll(tables, dice, name, memory):
    """Yields each (chance, names that came up, memory afterward)."""
    if name not in tables:
        yield Fraction(1), [name], memory
        return
    table = tables[name]
    misses, avoided, counts = memory[name]
    picks = due(table, memory[name]) or draws(table, dice, memory[name])
    for pick, count in Counter(picks).items():
        if table["avoid"] == "all":
            now_avoided = () if table["choices"] <= {*avoided, pick} else tuple(sorted({*avoided, pick}))
        else:
            now_avoided = (pick, *avoided)[:table["avoid"]]
        for chance, names, after in roll(tables, dice, pick, memory):
            now_misses = tuple(
                0 if set(hits) & set(names) else min(had + 1, n)
                for (n, hits, _), had in zip(table["guarantees"], misses))
            now_counts = tuple(
                0 if set(climb[1]) & set(names) else had if climbed(table, climb, had)[1] else had + 1
                for climb, had in zip(table["climbs"], counts))
            now = (now_misses, now_avoided, now_counts)
            yield chance * Fraction(count, len(picks)), [name] + names, {**after, name: now}


def explore(tables, dice):
    """Returns the states and their memories, or two Nones if there are too many."""
    memories = [{name: ((0,) * len(t["guarantees"]), (), (0,) * len(t["climbs"])) for name, t in tables.items()}]
    states = []
    for memory in memories:
        states.append([])
        for chance, names, after in roll(tables, dice, "top", memory):
            if after not in memories:
                memories.append(after)
            states[-1].append((chance, names, memories.index(after)))
        if len(memories) > MAX_STATES:
            return None, None
    return states, memories


def open_rolls(tables, states, memories):
    """Each (table's name, its memory) that a player can roll with no guarantee due."""
    return {
        (name, memory[name]) for state, memory in zip(states, memories) for _, names, _ in state
        for name in names[:-1] if not due(tables[name], memory[name])}


def pick_chance(table, dice, memory, prize):
    picks = draws(table, dice, memory)
    return Fraction(picks.count(prize), len(picks))


def expected_climbs(tables, dice, rolls):
    """Yields each (verdict, what the JSON says)."""
    for name, table in tables.items():
        for at, (n, _, prize, _, _) in enumerate(table["climbs"]):
            chances, is_improved = [], False
            for rolled, (misses, avoided, counts) in rolls:
                if rolled == name and counts[at] >= n:
                    chance = pick_chance(table, dice, (misses, avoided, counts), prize)
                    written = pick_chance(table, dice, (misses, avoided, (*counts[:at], 0, *counts[at + 1:])), prize)
                    chances.append((chance, counts[at]))
                    is_improved |= chance > written
            peak = max((chance for chance, _ in chances), default=0)
            climb = {"name": prize, "table": name}
            if is_improved:
                yield "peak", {**climb, "peak": str(peak), "misses": min(count for chance, count in chances if chance == peak)}
            else:
                yield "no gain" if peak else "never drawn", climb


def expected_obstacle(tables, rolls, fair, retired, prize):
    """Returns None for any reason but these three."""
    if prize in retired:
        return "retired"
    if any(prize in names for state in fair for _, names, _ in state):
        return "random_range"
    for name, memory in rolls:
        slots = all_slots(tables[name], memory)
        if prize in slots and prize not in slots[:tables[name]["ceiling"]]:
            return "ceiling"


def solve(rows):
    """Each row maps unknowns to factors, and None to what they add up to. A free unknown is 0."""
    pivots = {}
    for row in rows:
        for unknown, pivot in pivots.items():
            row = subtract(row, row.get(unknown, 0), pivot)
        unknown = next((key for key in row if key is not None and row[key]), None)
        if unknown is not None:
            row = {key: Fraction(value) / row[unknown] for key, value in row.items()}
            pivots = {key: subtract(pivot, pivot.get(unknown, 0), row) for key, pivot in pivots.items()}
            pivots[unknown] = row
    return Counter({unknown: row.get(None, 0) for unknown, row in pivots.items()})


def subtract(row, times, other):
    return {key: row.get(key, 0) - times * other.get(key, 0) for key in {**row, **other}} if times else row


def equation(letter, at, outcomes, constant):
    """letter[at] is constant plus the mean of letter[next] over these outcomes."""
    row = Counter({(letter, at): 1, None: constant})
    for chance, _, after in outcomes:
        row[letter, after] -= chance
    return row


def hit_chance(state, prize):
    return sum((chance for chance, names, _ in state if prize in names), Fraction(0))


def long_run(states, prize):
    """The gain g, where g = Pg and g + h = r + Ph."""
    rows = [equation("g", at, state, 0) for at, state in enumerate(states)]
    rows += [{**equation("h", at, state, hit_chance(state, prize)), ("g", at): 1} for at, state in enumerate(states)]
    return solve(rows)["g", 0]


def expected_figures(states, prize):
    misses = [[outcome for outcome in state if prize not in outcome[1]] for state in states]
    hopeful = set()
    for _ in states:
        hopeful = {at for at, state in enumerate(states) if any(prize in n or to in hopeful for _, n, to in state)}
    ever = solve([equation("x", at, misses[at], hit_chance(states[at], prize)) for at in hopeful])["x", 0]
    figures = {"first_attempt": hit_chance(states[0], prize), "long_run": long_run(states, prize), "ever": ever}
    if ever == 1:
        figures["mean_attempts"] = solve([equation("x", at, misses[at], 1) for at in hopeful])["x", 0]
    figures = {key: str(value) for key, value in figures.items()}

    waiting = [[1] * len(states)]
    for _ in range(HORIZON):
        waiting.append([sum(chance * waiting[-1][to] for chance, _, to in state) for state in misses])
    figures["percentiles"] = []
    for percent in (50, 90, 99):
        share = Fraction(percent, 100)
        count = next((n for n, chances in enumerate(waiting) if 1 - chances[0] >= share), None)
        found = {"attempts": count} if count else {"more_than": HORIZON} if ever > share else {}
        figures["percentiles"].append({"percent": percent, **found})
    if not any(waiting[-1]):
        figures["worst_attempts"] = next(n for n, chances in enumerate(waiting) if not any(chances))
    return figures


def random_promise(rng, figures):
    """Returns (name, within). Most are at the worst wait or just beside it, if there is one."""
    limited = [name for name in figures if figures[name].get("worst_attempts", 1) > 1]
    name = rng.choice(limited * 3 + list(figures))
    worst = figures[name].get("worst_attempts", rng.randint(1, 30))
    return name, max(1, worst + rng.choice([-3, -1, -1, 0, 0, 1]))


def random_listing(rng, figures):
    """Returns (name, chance as it's written, basis), at the real chance or one step from it."""
    name, basis = rng.choice(list(figures)), rng.choice(["first_attempt", "long_run"])
    real = Fraction(figures[name][basis])
    places = rng.choice([None, 0, 1, 3])
    bottom = real.denominator * 2 if places is None else 100 * 10**places
    top = min(max(round(real * bottom) + rng.choice([-1, 0, 0, 1]), 0), bottom)
    return name, f"{top}/{bottom}" if places is None else f"{top / 10**places:.{places}f}%", basis


def expected_listing(figures, name, written, basis):
    real = Fraction(figures[name][basis])
    if written.endswith("%"):
        shown = Fraction(written[:-1]) / 100
        half_digit = Fraction(1, 200 * 10 ** len(written[:-1].partition(".")[2]))
    else:
        shown, half_digit = Fraction(written), 0
    if shown == real:
        agreement = "exact"
    elif 0 < shown < 1 and abs(shown - real) <= half_digit:
        agreement = "rounded"
    else:
        agreement = "overstated" if shown > real else "understated"
    return {"name": name, "basis": basis, "shown": str(shown), "real": str(real), "agreement": agreement}


def breaks_promise(states, name, within, example):
    """Whether a new player can get the example's rewards, and miss the prize in its last `within`."""
    misses = (example["misses"] + example["repeating"] * within)[:within]
    players = {0}
    for reward in example["before"]:
        players = {to for at in players for _, names, to in states[at] if names[-1] == reward}
    for reward in misses:
        players = {to for at in players for _, names, to in states[at] if names[-1] == reward and name not in names}
    return len(misses) == within and bool(players)


def run(text, *options):
    done = program.run(text, "--horizon", str(HORIZON), *options)
    return done.returncode, done.stdout


def compare(rng, verdicts, has_climbs, has_retired):
    """Returns False if the game that it drew is too large. Adds the verdicts that came up to the set."""
    names = TABLES[:rng.randint(1, 3)]
    tables = {name: random_table(rng, names[at + 1:]) for at, name in enumerate(names)}
    dice = rng.choice([None, (rng.choice([2, 5, 16, 100]), rng.choice(["modulo", "scaled"]))])
    if has_climbs:
        for table in tables.values():
            add_climbs(rng, table)
    (states, memories), (fair, _) = explore(tables, dice), explore(tables, None)
    if not fair:
        return False
    figures = {name: expected_figures(states, name) for name in names + REWARDS}
    promises = [random_promise(rng, figures) for _ in range(rng.randint(0, 3))]
    listings = [random_listing(rng, figures) for _ in range(rng.randint(0, 3))]
    told = [f"promise {name} within {within}" for name, within in promises]
    told += [f"shown {name} {written}{' at first' * (basis == 'first_attempt')}" for name, written, basis in listings]
    above = rng.randint(0, len(told))
    unlabeled = "\n".join([*told[:above], write(tables, dice), *told[above:]])
    retired = random_retired(rng, tables, figures) if has_retired else []
    text = with_retired(rng, unlabeled, retired)

    def check(got, expected):
        program.check(text, got, expected)

    code, output = run(text, "--json")
    report = json.loads(output)
    check(report["states"], len(states))

    named = [word for word in dict.fromkeys(unlabeled.split()) if word in figures]
    check([prize["name"] for prize in report["prizes"]], named)
    for name, prize in zip(named, report["prizes"]):
        bias = {"long_run_without_bias": str(long_run(fair, name))} if dice else {}
        check(prize, {"name": name, "is_table": name in tables, **figures[name], **bias})

    unreachable = [name for name in named if figures[name]["ever"] == "0"]
    check([lost["name"] for lost in report["unreachable"]], unreachable)
    rolls = open_rolls(tables, states, memories)
    obstacles = [expected_obstacle(tables, rolls, fair, retired, name) for name in unreachable]
    reasons = [lost["obstacle"] for lost in report["unreachable"]]
    check([reason if reason in ("retired", "random_range", "ceiling") else None for reason in reasons], obstacles)
    still_awarded = [name for name in named if name in retired and name not in unreachable]
    check(report.get("still_awarded"), still_awarded or None)

    climbs = list(expected_climbs(tables, dice, rolls))
    check(report.get("climbs"), [climb for _, climb in climbs] or None)
    uses = [use for use, _ in climbs]

    kept = [figures[name].get("worst_attempts", within + 1) <= within for name, within in promises]
    check([(promise["name"], promise["within"]) for promise in report["promises"]], promises)
    check([promise["is_guaranteed"] for promise in report["promises"]], kept)
    check(["counterexample" not in promise for promise in report["promises"]], kept)
    for (name, within), promise in zip(promises, report["promises"]):
        if "counterexample" in promise:
            assert breaks_promise(states, name, within, promise["counterexample"]), f"\n{text}\n{promise}"

    check(report["shown"], [expected_listing(figures, *listing) for listing in listings])
    agreements = [listing["agreement"] for listing in report["shown"]]
    problems = kept.count(False) + agreements.count("overstated") + agreements.count("understated")
    problems += len(uses) - uses.count("peak") + len(set(unreachable) - set(retired)) + len(still_awarded)
    check((report["problems"], code), (problems, 1 if problems else 0))

    text_code, output = run(text)
    check(text_code, code)
    rows = text_report.expected_rows(report, "top", uses, [written for _, written, _ in listings])
    for got, expected in zip_longest(text_report.rows(output), rows):
        check(got, expected)

    if len(fair) > 1:
        check(run(text, "--max-states", str(len(fair) - 1)), (3, ""))
    verdicts.update(agreements, ["guaranteed" if is_kept else "broken" for is_kept in kept], [f"exit {code}"])
    if has_climbs:
        verdicts.update(uses, filter(None, obstacles))
    if still_awarded:
        verdicts.add("still awarded")
    return True


rng = random.Random(1)
for has_climbs, has_retired, wanted in [
    (False, False, VERDICTS),
    (True, False, VERDICTS | CLIMB_VERDICTS),
    (True, True, VERDICTS | CLIMB_VERDICTS | RETIRED_VERDICTS),
]:
    games_left = int(sys.argv[1]) if len(sys.argv) > 1 else 100
    verdicts = set()
    while games_left:
        games_left -= compare(rng, verdicts, has_climbs, has_retired)
    assert verdicts == wanted, f"no game had {wanted - verdicts}"

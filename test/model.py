"""A slow and plain model of the games that games.py draws.

It's written from README.md. It tries every random number, merges no states, and finds the odds by
other equations than the program's, with Python's fractions.
"""
from collections import Counter
from fractions import Fraction
from typing import NamedTuple

MAX_STATES = 24  # The model is too slow for more. test/largest.sh has the large games.
HORIZON = 40


class Memory(NamedTuple):
    """What one table remembers. A player has one for each table, by its name."""
    guarantee_counts: tuple
    climb_counts: tuple
    avoided: tuple


class Outcome(NamedTuple):
    """One way that an attempt can go. A state is a list of these."""
    chance: Fraction
    names: list
    next_state: int


def limits(table, climb):
    return [limit for limit in (climb.maximum, table.ceiling) if limit]


def climbed(table, climb, count):
    """The entry's weight at this count."""
    [weight] = [entry.weight for entry in table.entries if entry.prize == climb.prize]
    if count < climb.threshold:
        return weight
    return min([weight + climb.step * (count - climb.threshold + 1), *limits(table, climb)])


def due(table, memory):
    return [rule.prize for rule, count in zip(table.guarantees, memory.guarantee_counts) if count >= rule.threshold][:1]


def all_slots(table, memory):
    """The name in each slot, before the ceiling."""
    raised = {climb.prize: climbed(table, climb, count) for climb, count in zip(table.climbs, memory.climb_counts)}
    offered = [entry for entry in table.entries if entry.prize not in memory.avoided]
    return [prize for weight, prize in offered for _ in range(raised.get(prize, weight))]


def draws(table, dice, memory):
    """The name that each equally likely number picks, if no guarantee is due."""
    slots = all_slots(table, memory)[:table.ceiling]
    if not dice:
        return slots
    if dice.reduction == "modulo":
        return [slots[n % len(slots)] for n in range(dice.size)]
    return [slots[n * len(slots) // dice.size] for n in range(dice.size)]


def remember(table, memory, pick, led_to):
    """The table's memory after a roll."""
    if table.avoid == "all":
        picked = {*memory.avoided, pick}
        avoided = () if table.choices <= picked else tuple(sorted(picked))
    else:
        avoided = (pick, *memory.avoided)[:table.avoid]
    guarantee_counts = tuple(
        0 if set(rule.hits) & set(led_to) else min(had + 1, rule.threshold)
        for rule, had in zip(table.guarantees, memory.guarantee_counts))
    climb_counts = tuple(
        0 if set(climb.hits) & set(led_to) else had if climbed(table, climb, had) in limits(table, climb) else had + 1
        for climb, had in zip(table.climbs, memory.climb_counts))
    return Memory(guarantee_counts, climb_counts, avoided)


def roll(tables, dice, name, player):
    """Yields each (chance, names that came up, player afterward)."""
    if name not in tables:
        yield Fraction(1), [name], player
        return
    table, memory = tables[name], player[name]
    picks = due(table, memory) or draws(table, dice, memory)
    for pick, count in Counter(picks).items():
        for chance, led_to, after in roll(tables, dice, pick, player):
            now = remember(table, memory, pick, led_to)
            yield chance * Fraction(count, len(picks)), [name] + led_to, {**after, name: now}


def explore(tables, dice):
    """Returns the states and a player who's in each, or two Nones if there are too many."""
    players = [{
        name: Memory((0,) * len(table.guarantees), (0,) * len(table.climbs), avoided=())
        for name, table in tables.items()}]
    states = []
    for player in players:
        states.append([])
        for chance, names, after in roll(tables, dice, "top", player):
            if after not in players:
                players.append(after)
            states[-1].append(Outcome(chance, names, players.index(after)))
        if len(players) > MAX_STATES:
            return None, None
    return states, players


def open_rolls(tables, states, players):
    """Each (table's name, its memory) that a player can roll with no guarantee due."""
    return {
        (name, player[name]) for state, player in zip(states, players) for outcome in state
        for name in outcome.names[:-1] if not due(tables[name], player[name])}


def pick_chance(table, dice, memory, prize):
    picks = draws(table, dice, memory)
    return Fraction(picks.count(prize), len(picks))


def expected_climbs(tables, dice, rolls):
    """Yields each (verdict, what the JSON says)."""
    for name, table in tables.items():
        memories = [memory for rolled, memory in rolls if rolled == name]
        for at, climb in enumerate(table.climbs):
            verdict, peak = expected_peak(table, dice, memories, at)
            yield verdict, {"name": climb.prize, "table": name, **peak}


def expected_peak(table, dice, memories, at):
    """Returns the verdict on one of the table's climbs, and the JSON's fields for its peak."""
    climb = table.climbs[at]
    chances, has_gain = [], False
    for memory in memories:
        counts = memory.climb_counts
        if counts[at] >= climb.threshold:
            chance = pick_chance(table, dice, memory, climb.prize)
            unraised = memory._replace(climb_counts=(*counts[:at], 0, *counts[at + 1:]))
            chances.append((chance, counts[at]))
            has_gain |= chance > pick_chance(table, dice, unraised, climb.prize)
    peak = max((chance for chance, _ in chances), default=0)
    if not has_gain:
        return "no gain" if peak else "never drawn", {}
    return "peak", {"peak": str(peak), "misses": min(count for chance, count in chances if chance == peak)}


def expected_obstacle(tables, rolls, unbiased, retired, prize):
    """The model only tells these three reasons from the others."""
    if prize in retired:
        return "retired"
    if any(prize in names for state in unbiased for _, names, _ in state):
        return "random_range"
    for name, memory in rolls:
        slots = all_slots(tables[name], memory)
        if prize in slots and prize not in slots[:tables[name].ceiling]:
            return "ceiling"
    return "other"


def solve(rows):
    """Each row maps unknowns to factors, and None to what they add up to. A free unknown is 0."""
    pivots = {}
    for row in rows:
        for unknown, pivot in pivots.items():
            row = subtract(row, row.get(unknown, 0), pivot)
        unknown = next((key for key in row if key is not None and row[key]), None)
        if unknown is not None:
            row = {key: Fraction(value) / row[unknown] for key, value in row.items()}
            pivots = {key: subtract(pivot, pivot.get(unknown, 0), row) for key, pivot in pivots.items()}
            pivots[unknown] = row
    return Counter({unknown: row.get(None, 0) for unknown, row in pivots.items()})


def subtract(row, times, other):
    return {key: row.get(key, 0) - times * other.get(key, 0) for key in {**row, **other}} if times else row


def equation(letter, at, outcomes, constant):
    """letter[at] is constant plus the mean of letter[next] over these outcomes."""
    row = Counter({(letter, at): 1, None: constant})
    for chance, _, after in outcomes:
        row[letter, after] -= chance
    return row


def hit_chance(state, prize):
    return sum((chance for chance, names, _ in state if prize in names), Fraction(0))


def long_run(states, prize):
    """The gain g, where g = Pg and g + h = r + Ph."""
    rows = [equation("g", at, state, 0) for at, state in enumerate(states)]
    rows += [{**equation("h", at, state, hit_chance(state, prize)), ("g", at): 1} for at, state in enumerate(states)]
    return solve(rows)["g", 0]


def expected_figures(states, prize):
    misses = [[outcome for outcome in state if prize not in outcome.names] for state in states]
    can_hit = set()
    for _ in states:
        can_hit = {at for at, state in enumerate(states) if any(prize in n or to in can_hit for _, n, to in state)}
    ever = solve([equation("x", at, misses[at], hit_chance(states[at], prize)) for at in can_hit])["x", 0]
    figures = {"first_attempt": hit_chance(states[0], prize), "long_run": long_run(states, prize), "ever": ever}
    if ever == 1:
        figures["mean_attempts"] = solve([equation("x", at, misses[at], 1) for at in can_hit])["x", 0]
    figures = {key: str(value) for key, value in figures.items()}

    waiting = [[1] * len(states)]
    for _ in range(HORIZON):
        waiting.append([sum(chance * waiting[-1][to] for chance, _, to in state) for state in misses])
    figures["percentiles"] = []
    for percent in (50, 90, 99):
        share = Fraction(percent, 100)
        count = next((n for n, chances in enumerate(waiting) if 1 - chances[0] >= share), None)
        found = {"attempts": count} if count else {"more_than": HORIZON} if ever > share else {}
        figures["percentiles"].append({"percent": percent, **found})
    if not any(waiting[-1]):
        figures["worst_attempts"] = next(n for n, chances in enumerate(waiting) if not any(chances))
    return figures


def expected_listing(figures, name, written, basis):
    real = Fraction(figures[name][basis])
    if written.endswith("%"):
        shown = Fraction(written[:-1]) / 100
        half_digit = Fraction(1, 200 * 10 ** len(written[:-1].partition(".")[2]))
    else:
        shown, half_digit = Fraction(written), 0
    if shown == real:
        agreement = "exact"
    elif 0 < shown < 1 and abs(shown - real) <= half_digit:
        agreement = "rounded"
    else:
        agreement = "overstated" if shown > real else "understated"
    return {"name": name, "basis": basis, "shown": str(shown), "real": str(real), "agreement": agreement}


def breaks_promise(states, name, within, example):
    """Whether a new player can get the example's rewards, and miss the prize in its last `within`."""
    misses = (example["misses"] + example["repeating"] * within)[:within]
    players = {0}
    for reward in example["before"]:
        players = {to for at in players for _, names, to in states[at] if names[-1] == reward}
    for reward in misses:
        players = {to for at in players for _, names, to in states[at] if names[-1] == reward and name not in names}
    return len(misses) == within and bool(players)

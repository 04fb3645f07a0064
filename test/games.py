"""Draws small random games, and writes them as the program reads them."""
from dataclasses import dataclass, field
from typing import NamedTuple, Optional, Union

TABLES = ["top", "mid", "low"]
REWARDS = ["a", "b", "c", "d"]


class Entry(NamedTuple):
    weight: int
    prize: str


class Guarantee(NamedTuple):
    threshold: int
    hits: list
    prize: str


class Climb(NamedTuple):
    threshold: int
    hits: list
    prize: str
    step: int
    maximum: Optional[int]


class Dice(NamedTuple):
    size: int
    reduction: str


@dataclass
class Table:
    entries: list
    guarantees: list = field(default_factory=list)
    avoid: Union[int, str] = 0  # a number of picks, or "all"
    climbs: list = field(default_factory=list)
    ceiling: Optional[int] = None
    climbs_first: bool = False  # whether the climbs and the ceiling are written above the entries

    @property
    def choices(self):
        return {entry.prize for entry in self.entries if entry.weight}


def random_game(rng, has_climbs):
    """Returns the tables by name, and the dice, which are None if the numbers are perfect."""
    names = TABLES[:rng.randint(1, 3)]
    tables = {name: random_table(rng, names[at + 1:]) for at, name in enumerate(names)}
    dice = rng.choice([None, Dice(rng.choice([2, 5, 16, 100]), rng.choice(["modulo", "scaled"]))])
    if has_climbs:
        for table in tables.values():
            add_climbs(rng, table)
    return tables, dice


def random_table(rng, below):
    names = below + REWARDS
    entries = [Entry(rng.choice([0, 1, 1, 2, 3, 7]), rng.choice(names)) for _ in range(rng.randint(1, 3))]
    entries += [Entry(rng.randint(1, 5), name) for name in below[:1] + [rng.choice(REWARDS)]]
    rng.shuffle(entries)
    table = Table(entries)
    choices = sorted(table.choices)
    for _ in range(rng.choice([0, 0, 1, 1, 2])):
        prize = rng.choice(names)
        hits = rng.choice([[prize], [prize], rng.sample(choices, min(2, len(choices)))[:rng.randint(1, 2)]])
        table.guarantees.append(Guarantee(rng.randint(1, 4), hits, prize))
    table.avoid = rng.choice([0, 0, "all", rng.randrange(len(choices))])
    return table


def add_climbs(rng, table):
    names = [entry.prize for entry in table.entries]
    table.ceiling = rng.choice([None, rng.randint(1, sum(entry.weight for entry in table.entries) + 2)])
    able = [
        entry for entry in table.entries
        if names.count(entry.prize) == 1 and (not table.ceiling or entry.weight < table.ceiling)]
    for weight, prize in rng.sample(able, min(len(able), rng.choice([0, 1, 1, 2]))):
        hits = rng.choice([[prize], rng.sample(names, rng.randint(1, 2))])
        maximum = rng.choice([None, weight + rng.randint(1, 8)])
        table.climbs.append(Climb(rng.randint(1, 3), hits, prize, rng.randint(1, 5), maximum))
    table.climbs_first = rng.random() < 0.5


def write(tables, dice):
    def pick(name):
        return f"{'roll' if name in tables else 'give'} {name}"

    lines = [f"random 0..{dice.size - 1} {dice.reduction}"] if dice else []
    for name, table in tables.items():
        lines.append(f"table {name}")
        entries = [f"{entry.weight} {pick(entry.prize)}" for entry in table.entries]
        climbs = [write_climb(climb) for climb in table.climbs]
        climbs += [f"ceiling {table.ceiling}"] if table.ceiling else []
        lines += climbs + entries if table.climbs_first else entries + climbs
        for rule in table.guarantees:
            lines.append(f"after {rule.threshold} misses of {' or '.join(rule.hits)} {pick(rule.prize)}")
        if table.avoid:
            lines.append("avoid all" if table.avoid == "all" else f"avoid last {table.avoid}")
    return "\n".join(lines)


def write_climb(climb):
    hits = "" if climb.hits == [climb.prize] else "of " + " or ".join(climb.hits)
    limit = f" up to {climb.maximum}" if climb.maximum else ""
    return f"after {climb.threshold} misses {hits} raise {climb.prize} by {climb.step}{limit}"

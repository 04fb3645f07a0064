#!/usr/bin/env python3
"""Gives the built program, $PROGRAM, games in which a percentile is a hair from a whole attempt.

Some players are shut out by their first attempt, and the rest have a fixed chance each time. So the
right counts follow from logarithms, and no wait should take more than a moment to work out.
"""
import random
import sys
from decimal import Decimal, getcontext
from math import ceil

sys.dont_write_bytecode = True  # The import would leave a cache in test/.
import program

getcontext().prec = 500
HORIZON = 1_000_000
GAME = """table first
  {shut_out} give coins
  {let_in} roll chest
  after 1 miss of chest give coins
  after 1 miss of coins roll chest
table chest
  {misses} give rags
  {hits} give sword
"""


def waiting_share(percent):
    return Decimal(100 - percent) / 100


def expected_wait(percent, locked_out, miss):
    """After n attempts, the share that's still waiting is locked_out + (1 - locked_out) * miss^n."""
    if locked_out >= waiting_share(percent):
        return {"percent": percent}
    count = ceil(((waiting_share(percent) - locked_out) / (1 - locked_out)).ln() / miss.ln())
    return {"percent": percent, **({"attempts": count} if count <= HORIZON else {"more_than": HORIZON})}


def compare(rng):
    share = waiting_share(rng.choice([50, 90, 99]))
    count = rng.choice([rng.randint(100, 1000), rng.randint(1000, HORIZON), HORIZON])
    total = 10 ** rng.randint(40, 120)  # The longer the weights, the nearer the tie.
    locked_out = rng.choice([0, share / 2, share - Decimal(10) ** -rng.randint(10, 30)])
    miss = ((share - locked_out) / (1 - locked_out)) ** (Decimal(1) / count)
    shut_out, misses = int(locked_out * total), int(miss * total) + rng.choice([0, 1])
    text = GAME.format(shut_out=shut_out, let_in=total - shut_out, misses=misses, hits=total - misses)

    prizes = program.prizes(text, exit_code=0 if shut_out else 1)  # Only those who are shut out get coins.
    expected = [expected_wait(percent, locked_out, Decimal(misses) / total) for percent in (50, 90, 99)]
    program.check(text, prizes["sword"]["percentiles"], expected)


rng = random.Random(1)
for _ in range(15):
    compare(rng)

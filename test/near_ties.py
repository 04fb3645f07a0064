#!/usr/bin/env python3
"""Gives the built program, $PROGRAM, games in which a percentile is a hair from a whole attempt.

Some players are shut out by their first attempt, and the rest have a fixed chance each time. So the
right counts follow from logarithms, and no wait should take more than a moment to work out.
"""
import json
import os
import random
import subprocess
from decimal import Decimal, getcontext
from math import ceil

getcontext().prec = 500
HORIZON = 1_000_000
GAME = """table first
  {shut_out} give coins
  {let_in} roll chest
  after 1 miss of chest give coins
  after 1 miss of coins roll chest
table chest
  {misses} give rags
  {hits} give sword
"""


def waiting_share(percent):
    return Decimal(100 - percent) / 100


def expected_wait(percent, hopeless, miss):
    """After n attempts, the share that's still waiting is hopeless + (1 - hopeless) * miss^n."""
    if hopeless >= waiting_share(percent):
        return {"percent": percent}
    count = ceil(((waiting_share(percent) - hopeless) / (1 - hopeless)).ln() / miss.ln())
    return {"percent": percent, **({"attempts": count} if count <= HORIZON else {"more_than": HORIZON})}


def compare(rng):
    share = waiting_share(rng.choice([50, 90, 99]))
    count = rng.choice([rng.randint(100, 1000), rng.randint(1000, HORIZON), HORIZON])
    total = 10 ** rng.randint(40, 120)  # The longer the weights, the nearer the tie.
    hopeless = rng.choice([0, share / 2, share - Decimal(10) ** -rng.randint(10, 30)])
    miss = ((share - hopeless) / (1 - hopeless)) ** (Decimal(1) / count)
    shut_out, misses = int(hopeless * total), int(miss * total) + rng.choice([0, 1])
    text = GAME.format(shut_out=shut_out, let_in=total - shut_out, misses=misses, hits=total - misses)

    command = [os.environ["PROGRAM"], "-", "--json"]
    report = json.loads(subprocess.run(command, input=text, capture_output=True, text=True, timeout=60).stdout)
    got = next(prize["percentiles"] for prize in report["prizes"] if prize["name"] == "sword")
    expected = [expected_wait(percent, hopeless, Decimal(misses) / total) for percent in (50, 90, 99)]
    assert got == expected, f"\n{text}\n     got {got}\nexpected {expected}"


rng = random.Random(1)
for _ in range(15):
    compare(rng)

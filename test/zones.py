#!/usr/bin/env python3
"""Zones that have their own guarantees should take seconds, even if they share a reward."""
import random
import sys
from collections import Counter
from fractions import Fraction

sys.dont_write_bytecode = True  # The import would leave a cache in test/.
import program

FOUR_ZONES = """\
table drop
  40 roll forest
  30 roll cave
  20 roll swamp
  10 roll tower
table forest
  after 9 misses give bow
  1 give bow
  49 give coins
table cave
  after 9 misses give axe
  1 give axe
  29 give coins
table swamp
  after 9 misses give ring
  1 give ring
  19 give coins
table tower
  after 9 misses give staff
  1 give staff
  9 give coins
"""
REPORT = """\
Solved 10,000 states. A figure with ~ is rounded, and the rest are exact.

ODDS            first attempt   long run
forest (table)            40%        40%
cave (table)              30%        30%
swamp (table)             20%        20%
tower (table)             10%        10%
bow                      0.8%  ~4.37332%
coins                   96.2%  ~88.1213%
axe                        1%  ~3.47791%
ring                       1%  ~2.49213%
staff                      1%  ~1.53534%

ATTEMPTS NEEDED      mean  50% by  90% by  99% by     worst
forest (table)        2.5       2       5      10  no limit
cave (table)     ~3.33333       2       7      13  no limit
swamp (table)           5       4      11      21  no limit
tower (table)          10       7      22      44  no limit
bow              ~22.8659      23      32      41  no limit
coins            ~1.03950       1       1       2  no limit
axe              ~28.7529      29      43      56  no limit
ring             ~40.1263      41      65      86  no limit
staff            ~65.1322      64     121     168  no limit

0 problems found.
"""


def compare(rng, zones, misses):
    """A zone's rare drop comes once in each streak, whose mean length is a geometric series."""
    weights = rng.sample(range(1, 50), zones)
    common = rng.choice(["give coins", "roll purse"])
    lines = ["table drop", *(f"{weight} roll zone{at}" for at, weight in enumerate(weights))]
    odds = Counter()
    for at, weight in enumerate(weights):
        rare, one_in = rng.choice([f"rare{at}", "gem"]), rng.randint(5, 50)
        lines += [f"table zone{at}", f"after {misses} misses give {rare}", f"1 give {rare}", f"{one_in - 1} {common}"]
        share = Fraction(weight, sum(weights))
        streak = one_in * (1 - Fraction(one_in - 1, one_in) ** (misses + 1))
        odds[rare] += share / streak
        odds["coins"] += share - share / streak
    text = "\n".join(lines + ["table purse", "1 give coins"] * (common == "roll purse"))
    prizes = program.prizes(text)
    program.check(text, {name: Fraction(prizes[name]["long_run"]) for name in odds}, dict(odds))


rng = random.Random(1)
for zones, misses in [(6, 4), (9, 2), (5, 6), (4, 9), (3, 19), (2, 59)]:
    compare(rng, zones, misses)
program.check(FOUR_ZONES, program.report(FOUR_ZONES), REPORT)

#!/usr/bin/env python3
"""A game should take seconds, even if exactly 50%, 10% or 1% of its players never get a prize."""
import random
import sys

sys.dont_write_bytecode = True  # The import would leave a cache in test/.
import program

HALVES = """\
table start
  after 1 miss of horde roll alliance
  after 1 miss of alliance roll horde
  1 roll horde
  1 roll alliance
table alliance
  1 give coins
table horde
  1 give mount
  9999 give coins
  after 1 miss raise mount by 1 up to 1000
"""
REPORT = """\
Solved 1,002 states. A figure with ~ is rounded, and the rest are exact.

ODDS              first attempt    long run
horde (table)               50%         50%
alliance (table)            50%         50%
coins                   99.995%   ~99.6021%
mount                    0.005%  ~0.397901%

ATTEMPTS NEEDED               mean  50% by  90% by  99% by     worst
horde (table)     50% never get it       1   never   never  no limit
alliance (table)  50% never get it       1   never   never  no limit
coins                     ~1.00005       1       1       1  no limit
mount             50% never get it   never   never   never  no limit

CLIMBS
mount in horde: peaks at ~9.09174% after 999 misses

0 problems found.
"""
SIDES = """\
table start
  after 1 miss of horde give coins
  after 1 miss of coins roll horde
  {percent} roll horde
  {shut_out} give coins
table horde
  1 give mount
  {misses} give rags
  after 1 miss raise mount by 1 up to {steps}
"""


def compare(rng, percent, has_guarantee):
    """The whole horde has its mounts when their guarantee is due, and with none, it never has."""
    steps = rng.randint(800, 1500)
    text = SIDES.format(percent=percent, shut_out=100 - percent, misses=rng.randint(1000, 50_000), steps=steps)
    text += f"  after {steps} misses give mount\n" * has_guarantee

    def wait(*options):
        return next(wait for wait in program.prizes(text, *options)["mount"]["percentiles"] if wait.pop("percent") == percent)

    program.check(text, wait(), {"attempts": steps + 1} if has_guarantee else {})
    program.check(text, wait("--horizon", str(steps)), {"more_than": steps})


rng = random.Random(1)
for percent in (50, 90, 99):
    for has_guarantee in (True, False):
        compare(rng, percent, has_guarantee)
program.check(HALVES, program.report(HALVES), REPORT)

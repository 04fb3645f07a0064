#!/usr/bin/env python3
"""A card pack should take seconds, however many cards each rarity has."""
import random
import sys
from collections import Counter
from fractions import Fraction

sys.dont_write_bytecode = True  # The import would leave a cache in test/.
import program

RARITIES = ["leg", "epic", "rare", "common"]
PACK = """\
table pack
  after 39 misses roll leg
  after 9 misses roll epic
  after 4 misses of rare or epic or leg roll rare
  12 roll leg
  44 roll epic
  228 roll rare
  716 roll common
"""
# A row such as leg1's stands for all the cards of its rarity.
REPORT = """\
Solved 1,530 states. A figure with ~ is rounded, and the rest are exact.

ODDS            first attempt    long run
leg (table)              1.2%   ~3.03948%
epic (table)             4.4%   ~11.9763%
rare (table)            22.8%   ~24.7306%
common (table)          71.6%   ~60.2536%
leg1                    0.04%  ~0.101316%
epic1              ~0.146667%  ~0.399210%
rare1                   0.76%  ~0.824355%
common1             ~2.38667%   ~2.00845%

ATTEMPTS NEEDED      mean  50% by  90% by  99% by     worst
leg (table)      ~32.7619      40      40      40        40
epic (table)     ~8.31368      10      10      10        11
rare (table)     ~3.34515       3       5       9  no limit
common (table)   ~1.39665       1       2       4  no limit
leg1             ~986.898     688    2254    4493  no limit
epic1            ~250.500     175     572    1140  no limit
rare1            ~119.757      83     276     553  no limit
common1          ~48.7608      33     113     226  no limit

0 problems found.
"""


def cards(rarity, weights):
    return f"table {rarity}\n" + "".join(f"  {weight} give {rarity}{n}\n" for n, weight in enumerate(weights, 1))


def even_pack(count):
    return PACK + "".join(cards(rarity, [1] * count) for rarity in RARITIES)


def for_each_card(row):
    for rarity in RARITIES:
        if row.startswith(f"{rarity}1 "):
            return "".join(row.replace(f"{rarity}1 ", f"{rarity}{n:<2}") for n in range(1, 31))
    return row


def compare(rng, reduction):
    """A card has its own share of its rarity's odds, and cards with equal shares wait as long."""
    weights = {rarity: rng.choices([1, 2, 5], k=rng.randint(100, 200)) for rarity in RARITIES}
    text = PACK.replace("39 misses", f"{rng.randint(20, 30)} misses") + "".join(map(cards, weights, weights.values()))
    text += f"random 0..32767 {reduction}" if reduction else ""
    prizes = program.prizes(text)
    for rarity in RARITIES:
        slots = [f"{rarity}{n}" for n, weight in enumerate(weights[rarity], 1) for _ in range(weight)]
        draws = [slots[r % len(slots) if reduction == "modulo" else r * len(slots) // 32768] for r in range(32768)]
        picks = {"long_run": draws, "long_run_without_bias": slots} if reduction else {"long_run": slots}
        for figure, names in picks.items():
            for card, count in Counter(names).items():
                expected = Fraction(prizes[rarity][figure]) * count / len(names)
                program.check(text, Fraction(prizes[card][figure]), expected)
        counts = Counter(picks["long_run"])
        means = {(count, prizes[card]["mean_attempts"]) for card, count in counts.items()}
        program.check(text, {len(means), len({mean for _, mean in means})}, {len(set(counts.values()))})


rng = random.Random(1)
for reduction in ["modulo", "scaled", None]:
    compare(rng, reduction)
program.check(PACK, program.report(even_pack(30)), "".join(map(for_each_card, REPORT.splitlines(keepends=True))))
program.check(PACK, program.prizes(even_pack(150))["leg150"]["first_attempt"], "1/12500")

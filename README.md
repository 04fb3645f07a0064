# Exact Loot Odds
`loot-odds` works out what a game's reward tables really award. It turns nested tables, guarantees,
climbing odds and repeat avoidance into states, counts the bias of a limited random range, and solves
for the odds with Go's math/big rationals.

    stet build -o tmp/loot-odds        # needs Go 1.23 or later, and a C compiler
    tmp/loot-odds examples/chest.loot

Keep the folder loot-odds.foreign beside the program. That example is this file:

```
# C's rand(), reduced with %.
random 0..32767 modulo

table chest
  after 49 misses roll legendary
  after 9 misses roll rare
  100 roll legendary
  900 roll rare
  49000 give coins
  5 give dragon_egg

table legendary
  avoid last 1
  1 give sword
  1 give staff
  1 give bow

table rare
  1 give gem

promise legendary within 50
promise rare within 10
shown legendary 0.2% at first
shown rare 11%
```

It has three problems that are hard to see by reading it:

```
Solved 1,925 states. A figure with ~ is rounded, and the rest are exact.

ODDS               first attempt    long run  without bias             bias
legendary (table)     ~0.305176%   ~2.13911%     ~2.09002%     up ~2.34883%
rare (table)           ~2.74658%   ~11.2607%     ~10.8101%     up ~4.16791%
coins                  ~96.9482%   ~86.6002%     ~87.0910%  down ~0.563502%
dragon_egg                    0%          0%  ~0.00888684%        down 100%
sword                 ~0.101728%  ~0.713036%    ~0.696673%     up ~2.34883%
staff                 ~0.101728%  ~0.713036%    ~0.696673%     up ~2.34883%
bow                   ~0.101719%  ~0.713036%    ~0.696673%     up ~2.34883%
gem                    ~2.74658%   ~11.2607%     ~10.8101%     up ~4.16791%

ATTEMPTS NEEDED        mean  50% by  90% by  99% by     worst
legendary (table)  ~46.6795      50      50      50        50
rare (table)       ~8.85035      10      10      10        11
coins              ~1.03148       1       1       2  no limit
dragon_egg            never   never   never   never  no limit
sword              ~109.020     100     200     350  no limit
staff              ~109.020     100     200     350  no limit
bow                ~109.022     100     200     350  no limit
gem                ~8.85035      10      10      10        11

UNREACHABLE
dragon_egg: it needs a random number that the range doesn't have

PROMISES
legendary within 50: guaranteed
rare within 10: BROKEN, since it can take 11 attempts
  After gem x40, a player can get coins x9, sword.

SHOWN TO PLAYERS
legendary 0.2% at first: UNDERSTATED, since it's really ~0.305176% (up ~52.5879%)
rare 11%: right when rounded, and it's really ~11.2607% (up ~2.36963%)

3 problems found.
```

- **First attempt** is a new player's chance. **Long run** is the share of attempts that have the
  prize, with guarantees and climbs counted. **Without bias** is that share with perfect random numbers.
- **Mean** and **90% by** are about a new player's wait for a first one, counting the attempt that
  has it. **Worst** is the longest wait that any player can have, starting at any time.
- A rounded figure begins with `~`, and a wait past the horizon with `>`. The rest are exact.

## The tables
A file has one statement on each line. Indentation is ignored, and a name is any one word. A `#`
begins a comment at the start of a line, or straight after a space or a tab. An attempt rolls the
first table, and ends with one reward.

| Line | Meaning |
|-|-|
| `table NAME` | Begins a table, which the next six kinds of line belong to. |
| `WEIGHT give REWARD`, `WEIGHT roll TABLE` | An entry. Its weight is a whole number, and may be 0. |
| `after N misses give REWARD`, or `roll TABLE` | A guarantee. Once N rolls of this table in a row haven't led to that prize, the table picks it. If several are due, the first wins and the others stay due. |
| `after N misses of A or B roll TABLE` | The same, but a miss is a roll that led to none of these names. |
| `after N misses raise NAME by STEP`, which may end with `up to MAX` | A climb, described below. It may have `of A or B` too. |
| `avoid last N`, `avoid all` | The table leaves out its last N picks, or all that it has picked until every entry with a written weight above 0 has come up. A guarantee may repeat a pick, and counts as one. |
| `ceiling TOTAL` | Each roll keeps only its first TOTAL slots, after climbs and `avoid`. A smaller total stays as it is, and a due guarantee still decides the roll. |
| `random 0..MAX modulo`, `random 0..MAX scaled` | Each roll draws one number `r` in that range, and takes slot `r % total` or `r * total / (MAX + 1)`. The entries that aren't left out fill the slots in order, up to any ceiling. Without this line, the numbers are perfect. |
| `promise NAME within N` | Players are told that any N attempts in a row have this reward or table. |
| `shown NAME 1.5%`, `shown NAME 1/200 at first` | The odds that players are shown, for the long run or a first attempt. A percentage may be rounded to its last digit, except 0% and 100%. A fraction has to be exact. |
| `retired NAME` | This reward or table is unreachable on purpose, as described below. |

The random numbers are taken to be independent, and even over their range. Patterns within a
particular generator aren't modeled.

Text that doesn't say what it seems to say is refused as bad input, with its line:
- A line whose first `#` is inside a word or at its end, as in `potion#1` or `coins#note`.
- A character that can't be seen, outside a comment: U+00A0, U+00AD, U+1680, U+180E, U+2000 to
  U+200F, U+202A to U+202F, U+205F to U+206F, U+3000 and U+FEFF. The message gives its code. One
  U+FEFF at the very start of the file is skipped.
- Any line break but LF or CR LF, even in a comment: a carriage return with no LF straight after it,
  U+000B, U+000C, U+0085, U+2028 and U+2029. The message gives its code, and counts lines by LFs.

Names may have accented letters and other scripts, and are compared byte for byte.

## Odds that climb with bad luck
This prize has 0.6% at first, and six points more on each pull from the 74th. The ceiling makes it
squeeze out the dust, so that the 90th is certain:

```
table wish
  ceiling 10000
  60 give phoenix
  9940 give dust
  after 73 misses raise phoenix by 600
```

- Each climb has its own count of misses. It moves as a guarantee's does, on every roll of its table,
  even one that a guarantee decides or that avoids NAME.
- When the count C is N or more, NAME's entry is raised. It weighs its written weight, which may be
  0, plus STEP × (C − N + 1), but never more than MAX or the ceiling.
- The count stops once the entry reaches that limit. With no limit it counts on, and if nothing ends
  the streak, the tables are refused as too large.
- Exactly one entry of the table has to name NAME, and MAX and the ceiling have to be above its
  written weight. STEP and TOTAL are above 0. A table has at most one climb of a name, and one ceiling.

The report has a line for each climb, in the file's order, and the JSON has them in `climbs`:

```
CLIMBS
phoenix in wish: peaks at 100% after 89 misses
```

The peak is the best chance, bias included, that a roll of that table picks the entry, of the rolls
that a player can make while it's raised and no guarantee is due. The count is the least that has
it.

A climb is UNUSED, which is a problem, if no such roll can pick the entry. It's also UNUSED if none of
them gives the entry a better chance than its written weight would, with all else unchanged. That
happens above if the dust's line comes first, since the ceiling then cuts off all that the climb adds.
In the JSON, an unused climb has no peak or count.

## Retired prizes
To keep a prize in the file for next season, set its weight to 0 and write `retired NAME` anywhere.
It's then listed under UNREACHABLE as `NAME: it's retired`, in place of any other reason, and that
isn't counted as a problem. In the JSON, its `obstacle` is `retired`.

If any player can still get it, as when its guarantee is left in, that's a problem, even for the first
table. It's then listed under RETIRED as `NAME: STILL AWARDED`, and in the JSON's `still_awarded`,
which is left out if there are none.

- The line is only a label. It changes no roll, and the prize keeps its rows and its place.
- It covers only its own name. The prizes inside a retired table each need their own line.
- A promise, shown odds or a climb of a retired prize can still be a problem.
- NAME has to be a table, or a reward that an entry or a guarantee gives, and is retired only once.

## Limits
- **A guarantee whose pick is never a hit stays due forever,** and that isn't a problem. It's how to
  write a lasting choice, as `after 1 miss of horde roll alliance` does. So a consolation prize has to
  count as a hit. Without `or shard`, this table would give only shards after nine misses in a row:

  ```
  table chest
    1 give sword
    99 give coins
    after 9 misses of sword or shard give shard
  ```
- **A game is refused even if only its version without bias is too large.** If an endless climb is the
  cause, no allowance is enough. Give the climb an `up to`, or its table a ceiling.
- **Names that only look alike are different prizes,** such as one with a Latin `o` and one with a
  Cyrillic `о`, or an `é` that's one character and one that's two.
- **`shown crown 1%` passes at a real 0.5%,** since it may be off by half of its last digit. Writing
  `1.0%` is stricter.
- **A low `--horizon` can hide a `never`.** If exactly 50%, 90% or 99% of players ever get a prize, and
  the horizon is below the number of states, that percentile may say `>` the horizon where the answer
  is `never`. The bound is still true.

## Options and exit codes
| Option | |
|-|-|
| `--json` | Prints the report as JSON, with each chance and mean as an exact fraction such as `"3/500"`. A figure that doesn't exist, such as the worst wait when there's no limit, is left out. |
| `--max-states N` | The state allowance, 20,000 by default. All the outcomes together may have 100 table rolls for each allowed state. |
| `--horizon N` | How many attempts to follow unlucky players for, 1,000,000 by default. |

The file may be `-`, for standard input. The exit code is 0 if all is well, 1 for a broken promise,
wrong shown odds, an unused climb, an unreachable prize that isn't retired or a retired one that's
still awarded, 2 for bad input, 3 if the tables are refused as too large, and 4 if the report couldn't
be solved or written, as when Go runs out of memory. It's also 2 if the Go half can't start.

## Time and memory
The allowance limits states, and not time or memory. With the default options, these take seconds:

| Game | States | Time |
|-|-:|-:|
| Two equal sides, of which only one can get a prize with a climb of 1,000 steps | 1,002 | 0.1 s |
| One table of 8,000 rewards of one weight | 1 | 0.1 s |
| Four zones with their own guarantees, which all give coins | 10,000 | 0.3 s |
| Six such zones | 15,625 | 1 s |
| A pack with three guarantees, and 30 cards of one weight in each of four rarities | 1,530 | 0.6 s |
| The pack with 150 cards in each | 1,530 | 2 s |
| examples/banner.loot | 11,970 | 2 s |
| `avoid all` with 14 different weights | 16,383 | 4 s |

These stay slow:
- **Many prizes with different odds.** Prizes are only solved together if every state treats them
  alike, so each different weight costs time, and so does each prize that's avoided.
- **A prize that depends on several tables' counters at once.** Shared coins are quick, but not if the
  zones also have other common drops, or if they all roll one table that has its own guarantee.
- **Long exact answers,** as from very long guarantees, or ones that get in each other's way.
- **Very rare prizes, and exact ties.** A tie is an attempt after which exactly 50%, 10% or 1% of
  players are waiting, though some of them will still get the prize. A lower `--horizon` can shorten both.

| Game | States | Time |
|-|-:|-:|
| One table of 8,000 different weights (twice as many take four times as long) | 1 | 8 s |
| The pack with 30 different weights in each rarity | 1,530 | 12 s |
| One climb of 20,000 steps, which takes up to 2 GB | 20,000 | 20 s |
| One guarantee of 20,000, which also takes a few gigabytes | 20,000 | 30 s |
| One of 10,000 with 64-bit random numbers, which takes 6.5 GB | 10,001 | 35 s |
| The banner with a reward of one in seven million | 15,390 | 40 s |
| `avoid last 2` with 30 different weights | 901 | 45 s |
| A reward of one in 100 million, with `--horizon 1000000000` | 1 | 50 s |
| Guarantees of 200 and 100 in one table | 20,000 | 70 s |
| `avoid last 1` with 1,000 rewards | 1,001 | 90 s |
| The pack with 150 different weights in each rarity | 1,530 | 250 s |
| The four zones, if each gives potions as well as coins | 10,000 | over 300 s |
| Four zones that all roll one table with its own guarantee | 12,005 | over 300 s |
| The two sides, if the other side is given the prize after 1,500 misses, which makes a tie | 2,502 | over 300 s |

Tables that fit the allowance can use all of the machine's memory: a guarantee of 20,000 with 32-bit
random numbers needs over 9 GB. Even a refusal takes about a megabyte for each table that avoids
repeats.

## What's proved, checked and tested
The proofs are about the tables as they were read, and the findings that both reports are written
from. Reading each statement and laying out the reports are only tested. So are **the long-run odds,
the bias, the mean, the share who never get a prize, and a percentile of `never`.** The proofs don't
rule out a panic or a very long run. src/play.stet says what they take a player to be able to do.

**Proved:**
- Nothing is dropped from a line but a comment, whose `#` begins the line or follows a space or a tab.
- A file is refused for misleading text exactly when a line has a misplaced first `#`, an invisible
  character outside its comment, or a stray line break. Which characters those are is only tested.
- The outcomes from every state add to exactly one, and each has a chance above 0.
- An entry gets just the random numbers that land on its slots, with both `modulo` and `scaled`.
- Every way that an attempt can go is counted, with the product of its rolls' chances. A prize's
  first-attempt odds are the sum of the ways that have it.
- The first guarantee that's due decides its roll, and avoided picks are left out. An attempt moves
  the counters and histories of just the tables that it rolled.
- A climbing entry has the weight given above. It never falls on a miss, never passes its limit, and
  is its written weight while its count is below N. Stopping the count changes no later weight.
- A roll keeps just the slots below its table's ceiling, so it never has more.
- A climb passes exactly when it improves its entry's chance in some roll that a player can make with
  no guarantee due. It then gets its true peak and count, and otherwise the right reason.
- The states are exactly those that a player can reach, each once.
- Tables with more states than the allowance are refused, and the search stops at the allowance.
  Tables that fit it can still be refused: for too many rolls, for deep nesting, or because they don't
  fit without their bias. Those three refusals are only tested.
- A prize is listed as unreachable exactly when no player can ever get it. It's then called retired
  exactly when the tables retire it. The other reasons are only tested.
- A retired prize is listed as still awarded exactly when some player can get it. No prize is listed
  twice as unreachable or still awarded.
- Retiring a prize changes no attempt's chances and nothing that the game remembers. Nor does it
  change which prizes can be had, a worst wait, or whether a promise is kept.
- Shown odds get the right verdict for the odds that were found for their prize, and 0% and 100% pass
  only if they're equal to those. Without `at first`, those are long-run odds, which are only tested.
- A run that writes its report counts as a success exactly when it found no broken promise, wrong
  shown odds, unused climb, unreachable prize that isn't retired, or retired one still awarded.
- A percentile's count is never past the horizon, and the number after a `>` is the horizon.
- Fractions are worked out, compared and written exactly, and are always in lowest terms.
- A decimal or a percentage with no `~` is exactly the fraction that it stands for. One with a `~`
  isn't: it has at least six significant digits, and is off by at most half of the last.

**Checked on every run,** by checks that are proved to be enough. If one fails, there's no report.
- A promise is called guaranteed exactly when no player, at any time, can miss the prize that many
  times in a row. The worst wait is the least limit for which that holds. A run only counts as a
  success if every promise holds, and players can get just the prizes that aren't retired.
- A percentile's count is the fewest attempts in which at least that share of new players gets the
  prize. After a `>`, that many attempts aren't enough.
- An answer from Go is used only if it satisfies every equation exactly. Nothing is proved of the Go
  code itself.

**Only tested,** besides what's named above:
- That Go is given the right equations. The figures named at the top of this section rest on that.
- All that's part of reading a statement: the limit on digits, how far a shown figure may have been
  rounded, which entry a climb raises, that its limit is the lower of MAX and the ceiling, that no two
  rules share a counter or a history, and the line and wording of each message.
- That putting an invisible character or a line break into a good file either gets it refused or
  changes nothing. Each is tried at every place in a file that has every kind of line.
- That a `retired` line changes nothing else that's read, such as the order of the prizes, and that
  the other figures and the verdicts on shown odds and climbs stay the same.
- That prizes which are solved together have the same long-run odds and mean, and that a shared
  prize's long-run odds are rightly added up from the tables that give it.
- That these are quick: a near tie in a percentile, a prize that exactly 50%, 10% or 1% of players
  never get, zones that share a reward, and a pack of many cards.
- That a crash in Go ends with no report.
- The example of a broken promise, the order of the climbs, the `up` and `down` figures, and the exit
  codes.

The states are compared with a plain model on generated games. test/reference.py is a separate slow
implementation, which draws games with climbs, ceilings, promises, shown odds and retired prizes. It
checks the JSON's figures and verdicts, replays each example, and checks that the text report says
the same, line by line.

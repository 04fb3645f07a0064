# Reviews

## 2027-01-08, of 7bc5a58
No wrong figure, verdict or exit code was found, and no panic. Both bugs are minutes of work where
seconds would do. The times are from a machine with four cores.

### Tried
- About 5,700 random games of up to 400 states, with guarantees, climbs, ceilings, `avoid` and both
  reductions, against a separate model in floating point. The states, long-run odds with and without
  bias, means and percentiles all agreed, and so did the refusals of larger games.
- 12,000 files with words and lines changed, cut, moved or repeated.
- Odd shown figures, the largest counts and options, names that are keywords or in other scripts,
  nesting of 1,000 and 1,001, and retired prizes with promises, shown odds and climbs.
- An empty file, a folder, the same file twice, the report as input, a full disk, closed streams, and
  the program through a link.
- About 40 large games for time: banners, card packs, several climbs or guarantees, and exact ties.

### Bugs
**1. A game that splits its players exactly in half can take over 25 minutes.** Here the first
attempt puts each player on one of two sides for good:

```
table start
  after 1 miss of horde roll alliance
  after 1 miss of alliance roll horde
  1 roll horde
  1 roll alliance
table alliance
  1 give coins
table horde
  1 give mount
  9999 give coins
  after 1 miss raise mount by 1 up to 1000
```

It should be reported within seconds, with `50% never get it` for the mount and `never` for each of
its percentiles. It has only 1,002 states, and with the sides weighted 51 and 49 it takes 0.3 s. The
program had printed nothing when it was stopped after 25 minutes.

| The table `horde` | States | Sides 1 and 1 | Sides 51 and 49 |
|-|-:|-:|-:|
| As above, but `up to 500` | 502 | 93 s | 0.1 s |
| As above | 1,002 | over 1,500 s | 0.3 s |
| examples/banner.loot, with `wish` renamed | 11,972 | 702 s | 3.4 s |

README.md warns of a game of this kind, but as 90 s for 8,003 states. Its remedy, a lower
`--horizon`, costs the answer: at 500 the banner takes 19 s, and says `>500` where it's `never`.

**2. A card pack with 600 cards takes 145 s.** The four tables `leg`, `epic`, `rare` and `common`
each have 150 cards of their own, all of weight 1, below this one:

```
table pack
  after 39 misses roll leg
  after 9 misses roll epic
  after 4 misses of rare or epic or leg roll rare
  12 roll leg
  44 roll epic
  228 roll rare
  716 roll common
```

It should take seconds. It has 1,530 states, the 150 cards of a rarity all get the same figures, and
with one card of each rarity it takes 1.1 s. README.md says that time grows with the number of
prizes, but its example is 8,000 rewards in 7 s. Two more of this kind:
- `avoid last 1` over 1,000 rewards of weight 1 takes 90 s.
- `6 roll five`, `994 roll junk` and `after 89 misses roll five` take 118 s, where `five` has 10
  rewards of weight 1, and `junk` has 200 of them and `10000000 give coins`.

### For the owner to decide
README.md or NOTES.md allows each of these, and each could hurt a user.
1. **Should a retired prize that players still get be flagged?** With `99 give coins`, `0 give crown`,
   `after 9 misses give crown` and `retired crown`, every tenth attempt gives the crown. The report
   never says "retired", finds 0 problems, and exits with 0. A climb that's left in does the same.
   This is the open question in NOTES.md.
2. **Should a game be refused when only its version without bias is too large?** Take README.md's
   `wish`, drop its ceiling, and add `random 0..32767 modulo`. The phoenix is certain by the 128th
   pull, but there's no report. The message says "--max-states allows more", though no allowance is
   enough. Adding `up to 32768` to the climb gets a report of the same game.
3. **Should names that look the same be refused?** `café` with U+00E9 and `café` with U+0301 are two
   prizes. With 25% each, `shown café 25%` is called exact and the run exits with 0, though players
   get a café half of the time. `gem` followed by an unseen U+FE0F, U+3164, U+034F or U+E0020 is a
   second prize too.
4. **Should a guarantee be refused if its own table can never lead to a hit?** Put `after 2 misses of
   coins give gem` in a table of gem and ore, where only another table gives coins. From its third
   roll on, that table gives nothing but gems. The ore's long-run odds show as 0%, with 0 problems.

Two other named gaps did no harm: a guarantee of 20,000 with 32-bit numbers finished in 91 s, with Go
held to 12 GB, and an exact tie in a percentile at attempt 5,000 took 47 s.

## 2027-01-08, a second look, of dd2fe54
One more bug of speed was found, and no wrong figure, verdict or exit code, and no panic. The code is
the same as in the review above, so its bugs are still open. The times are from four cores.

### Tried
- About 14,000 random games of up to five tables and 16 states, with weights of up to 300 bits and
  random ranges of up to 128 bits, against a copy of test/reference.py that counts slots by
  arithmetic. Every exact figure, verdict, example and line of the report agreed, and each reason for
  an unreachable prize was true of its tables.
- About 50 large games for time: several tables with their own guarantees, decks or histories, soft
  pity with a milestone reward, very rare prizes, and the banner with 200 retired prizes.
- Control characters in messages, quotes in JSON names, UTF-16, two games in one file, and a pipe as
  the file.
- 24 runs at once, a run from the PATH with no other environment, and one without the Go half. An
  interrupt or a kill during a solve left no report, and no solver running.

### Bug
**Tables with their own guarantees can take over 30 minutes if they share a reward.** Here are four
zones, each with a rare drop that's certain by its tenth roll, and coins otherwise:

```
table drop
  40 roll forest
  30 roll cave
  20 roll swamp
  10 roll tower
table forest
  after 9 misses give bow
  1 give bow
  49 give coins
table cave
  after 9 misses give axe
  1 give axe
  29 give coins
table swamp
  after 9 misses give ring
  1 give ring
  19 give coins
table tower
  after 9 misses give staff
  1 give staff
  9 give coins
```

It should take seconds, and took 196 s. If each zone's coins get a name of their own, the same 10,000
states take 0.3 s. The answers are short, too: the coins' long-run odds are what the four rare drops
leave, ~88.1213%, a fraction of 47 digits over 47. The program does get that right in the end.

| Zones | States | All give `coins` | Each has its own coins |
|-|-:|-:|-:|
| Three, weighted 50, 30 and 20, with 1 in 50, 30 and 20, after 29, 24 and 19 misses | 15,000 | 50 s | 0.3 s |
| The four above | 10,000 | 196 s | 0.3 s |
| Six, weighted 6 down to 1, each with 1 in 10, after 4 misses | 15,625 | over 1,800 s | 0.8 s |

The last had printed nothing, and held about 3 GB, when it was stopped. README.md says that time grows
with the length of the exact answers and with the number of prizes, and neither is large here.

### For the owner to decide
README.md allows each of these, and each could hurt a user.
1. **Should a guarantee be flagged if its own pick can never be a hit?** Take `1 give sword`, `99 give
   coins` and a consolation prize, `after 9 misses of sword give shard`. Once it's due it stays due,
   so the table gives shards forever, and ~91.3517% never get a sword. The rows show that, but there
   are 0 problems, and the exit code is 0. Unlike in question 4 above, this table does give the sword.
   The designer had to write `of sword or shard`.
2. **Should a climb be UNUSED if the ceiling cuts off all that it adds?** Take README.md's `wish`, and
   put the dust's line above the phoenix's. The phoenix stays at 0.6% forever, with just the figures
   that it has with no climb. The report says `peaks at 0.6% after 73 misses`, and finds 0 problems.
3. **Should a percentage pass when it's twice the real odds?** With `1 give crown` and `199 give
   coins`, `shown crown 1%` is "right when rounded, and it's really 0.5% (down 50%)". That's 0
   problems. NOTES.md lets exactly half of the last digit pass.

Soft pity with a milestone is slow as well: README.md's `wish` with `after 199 misses give token`
takes 55 s, and 113 s with `random 0..32767 modulo`. That isn't counted as a bug, since its exact
answers have over 45,000 digits, and README.md warns of such times.

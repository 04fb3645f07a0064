# Reviews

## 2027-01-08, of 7bc5a58
No wrong figure, verdict or exit code was found, and no panic. Both bugs are minutes of work where
seconds would do. The times are from a machine with four cores.

### Tried
- About 5,700 random games of up to 400 states, with guarantees, climbs, ceilings, `avoid` and both
  reductions, against a separate model in floating point. The states, long-run odds with and without
  bias, means and percentiles all agreed, and so did the refusals of larger games.
- 12,000 files with words and lines changed, cut, moved or repeated.
- Odd shown figures, the largest counts and options, names that are keywords or in other scripts,
  nesting of 1,000 and 1,001, and retired prizes with promises, shown odds and climbs.
- An empty file, a folder, the same file twice, the report as input, a full disk, closed streams, and
  the program through a link.
- About 40 large games for time: banners, card packs, several climbs or guarantees, and exact ties.

### Bugs
**1. A game that splits its players exactly in half can take over 25 minutes.** Here the first
attempt puts each player on one of two sides for good:

```
table start
  after 1 miss of horde roll alliance
  after 1 miss of alliance roll horde
  1 roll horde
  1 roll alliance
table alliance
  1 give coins
table horde
  1 give mount
  9999 give coins
  after 1 miss raise mount by 1 up to 1000
```

It should be reported within seconds, with `50% never get it` for the mount and `never` for each of
its percentiles. It has only 1,002 states, and with the sides weighted 51 and 49 it takes 0.3 s. The
program had printed nothing when it was stopped after 25 minutes.

| The table `horde` | States | Sides 1 and 1 | Sides 51 and 49 |
|-|-:|-:|-:|
| As above, but `up to 500` | 502 | 93 s | 0.1 s |
| As above | 1,002 | over 1,500 s | 0.3 s |
| examples/banner.loot, with `wish` renamed | 11,972 | 702 s | 3.4 s |

README.md warns of a game of this kind, but as 90 s for 8,003 states. Its remedy, a lower
`--horizon`, costs the answer: at 500 the banner takes 19 s, and says `>500` where it's `never`.

**2. A card pack with 600 cards takes 145 s.** The four tables `leg`, `epic`, `rare` and `common`
each have 150 cards of their own, all of weight 1, below this one:

```
table pack
  after 39 misses roll leg
  after 9 misses roll epic
  after 4 misses of rare or epic or leg roll rare
  12 roll leg
  44 roll epic
  228 roll rare
  716 roll common
```

It should take seconds. It has 1,530 states, the 150 cards of a rarity all get the same figures, and
with one card of each rarity it takes 1.1 s. README.md says that time grows with the number of
prizes, but its example is 8,000 rewards in 7 s. Two more of this kind:
- `avoid last 1` over 1,000 rewards of weight 1 takes 90 s.
- `6 roll five`, `994 roll junk` and `after 89 misses roll five` take 118 s, where `five` has 10
  rewards of weight 1, and `junk` has 200 of them and `10000000 give coins`.

### For the owner to decide
README.md or NOTES.md allows each of these, and each could hurt a user.
1. **Should a retired prize that players still get be flagged?** With `99 give coins`, `0 give crown`,
   `after 9 misses give crown` and `retired crown`, every tenth attempt gives the crown. The report
   never says "retired", finds 0 problems, and exits with 0. A climb that's left in does the same.
   This is the open question in NOTES.md.
2. **Should a game be refused when only its version without bias is too large?** Take README.md's
   `wish`, drop its ceiling, and add `random 0..32767 modulo`. The phoenix is certain by the 128th
   pull, but there's no report. The message says "--max-states allows more", though no allowance is
   enough. Adding `up to 32768` to the climb gets a report of the same game.
3. **Should names that look the same be refused?** `café` with U+00E9 and `café` with U+0301 are two
   prizes. With 25% each, `shown café 25%` is called exact and the run exits with 0, though players
   get a café half of the time. `gem` followed by an unseen U+FE0F, U+3164, U+034F or U+E0020 is a
   second prize too.
4. **Should a guarantee be refused if its own table can never lead to a hit?** Put `after 2 misses of
   coins give gem` in a table of gem and ore, where only another table gives coins. From its third
   roll on, that table gives nothing but gems. The ore's long-run odds show as 0%, with 0 problems.

Two other named gaps did no harm: a guarantee of 20,000 with 32-bit numbers finished in 91 s, with Go
held to 12 GB, and an exact tie in a percentile at attempt 5,000 took 47 s.

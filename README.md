# Exact Loot Odds
`loot-odds` tells a game's designers what their reward tables really award. That's hard to see once
tables roll other tables, avoid repeats or guarantee a prize after bad luck, and a limited range of
random numbers can skew it further.

You describe the tables in a short text file, along with what players are told about them. The program
works out each prize's exact odds, and how long unlucky players wait for it. It also points out prizes
that nobody can get, promises that can be broken, and odds that are shown wrongly. A prize is a reward,
or a whole table such as "legendary".

## Checking a game
To build the program, you need Stet, Go 1.23 or later, and a C compiler. Run these in this folder:

    stet build -o tmp/loot-odds
    tmp/loot-odds examples/chest.loot

If you move the program, keep the folder loot-odds.foreign beside it.

The example describes a chest, and each opening of it is one attempt. A line that begins with a number
is an entry, which is picked in proportion to that weight. The `after` lines are guarantees, and the
last four lines are what players are told:

```
# C's rand(), reduced with %.
random 0..32767 modulo

table chest
  after 49 misses roll legendary
  after 9 misses roll rare
  100 roll legendary
  900 roll rare
  49000 give coins
  5 give dragon_egg

table legendary
  avoid last 1
  1 give sword
  1 give staff
  1 give bow

table rare
  1 give gem

promise legendary within 50
promise rare within 10
shown legendary 0.2% at first
shown rare 11%
```

The program prints this report, and exits with 1 because it found problems:

```
Solved 1,925 states. A figure with ~ is rounded, and the rest are exact.

ODDS               first attempt    long run  without bias             bias
legendary (table)     ~0.305176%   ~2.13911%     ~2.09002%     up ~2.34883%
rare (table)           ~2.74658%   ~11.2607%     ~10.8101%     up ~4.16791%
coins                  ~96.9482%   ~86.6002%     ~87.0910%  down ~0.563502%
dragon_egg                    0%          0%  ~0.00888684%        down 100%
sword                 ~0.101728%  ~0.713036%    ~0.696673%     up ~2.34883%
staff                 ~0.101728%  ~0.713036%    ~0.696673%     up ~2.34883%
bow                   ~0.101719%  ~0.713036%    ~0.696673%     up ~2.34883%
gem                    ~2.74658%   ~11.2607%     ~10.8101%     up ~4.16791%

ATTEMPTS NEEDED        mean  50% by  90% by  99% by     worst
legendary (table)  ~46.6795      50      50      50        50
rare (table)       ~8.85035      10      10      10        11
coins              ~1.03148       1       1       2  no limit
dragon_egg            never   never   never   never  no limit
sword              ~109.020     100     200     350  no limit
staff              ~109.020     100     200     350  no limit
bow                ~109.022     100     200     350  no limit
gem                ~8.85035      10      10      10        11

UNREACHABLE
dragon_egg: it needs a random number that the range doesn't have

PROMISES
legendary within 50: guaranteed
rare within 10: BROKEN, since it can take 11 attempts
  After gem x40, a player can get coins x9, sword.

SHOWN TO PLAYERS
legendary 0.2% at first: UNDERSTATED, since it's really ~0.305176% (up ~52.5879%)
rare 11%: right when rounded, and it's really ~11.2607% (up ~2.36963%)

3 problems found.
```

The dragon egg can never drop, because the weights add up to more than the random numbers can reach.
A rare prize can take 11 attempts, because the legendary guarantee can take its turn. And a first
legendary is likelier than players are told. The columns mean this:

- **First attempt** is a new player's chance. **Long run** is the share of attempts that have the
  prize, with guarantees and climbs counted. **Without bias** is that share with perfect random numbers.
- **Mean** and **90% by** are about a new player's wait for a first one, counting the attempt that
  has it. **Worst** is the longest wait that any player can have, starting at any time.
- A rounded figure begins with `~`, and a wait past the horizon of a million attempts with `>`. The
  rest are exact.

## The file format
A file has one statement on each line. Indentation is ignored, and a name is any one word. A `#`
begins a comment at the start of a line, or straight after a space or a tab. An attempt rolls the
first table, and ends with one reward. A table only counts misses and remembers picks when it's rolled.

| Line | Meaning |
|-|-|
| `table NAME` | Begins a table, which the next six kinds of line belong to. |
| `WEIGHT give REWARD`, `WEIGHT roll TABLE` | An entry. Its weight is a whole number, and may be 0. |
| `after N misses give REWARD`, or `roll TABLE` | A guarantee. Once N rolls of this table in a row haven't led to that prize, the table picks it. If several are due, the first wins and the others stay due. |
| `after N misses of A or B roll TABLE` | The same, but a miss is a roll that led to none of these names. |
| `after N misses raise NAME by STEP`, which may end with `up to MAX` | A climb, described below. It may have `of A or B` too. |
| `avoid last N`, `avoid all` | The table leaves out its last N picks, or all that it has picked until every entry with a written weight above 0 has come up. A guarantee may repeat a pick, and counts as one. |
| `ceiling TOTAL` | Each roll keeps only its first TOTAL slots, after climbs and `avoid`. A smaller total stays as it is, and a due guarantee still decides the roll. |
| `random 0..MAX modulo`, `random 0..MAX scaled` | Each roll draws one number `r` in that range, and takes slot `r % total` or `r * total / (MAX + 1)`. The entries that aren't left out fill the slots in order, up to any ceiling. Without this line, the numbers are perfect. |
| `promise NAME within N` | Players are told that any N attempts in a row have this reward or table. |
| `shown NAME 1.5%`, `shown NAME 1/200 at first` | The odds that players are shown, for the long run or a first attempt. A percentage may be rounded to its last digit, except 0% and 100%. A fraction has to be exact. |
| `retired NAME` | This reward or table is unreachable on purpose, as described below. |

The random numbers are taken to be independent, and even over their range. Patterns within a
particular generator aren't modeled.

Text that doesn't say what it seems to say is refused as bad input, with its line:
- A line whose first `#` is inside a word or at its end, as in `potion#1` or `coins#note`.
- A character that can't be seen, outside a comment: U+00A0, U+00AD, U+1680, U+180E, U+2000 to
  U+200F, U+202A to U+202F, U+205F to U+206F, U+3000 and U+FEFF. The message gives its code. One
  U+FEFF at the very start of the file is skipped.
- Any line break but LF or CR LF, even in a comment: a carriage return with no LF straight after it,
  U+000B, U+000C, U+0085, U+2028 and U+2029. The message gives its code, and counts lines by LFs.

Names may have accented letters and other scripts, and are compared byte for byte.

### Odds that climb with bad luck
This prize has 0.6% at first, and six points more on each pull from the 74th. The ceiling makes it
squeeze out the dust, so that the 90th is certain:

```
table wish
  ceiling 10000
  60 give phoenix
  9940 give dust
  after 73 misses raise phoenix by 600
```

- Each climb has its own count of misses. It moves as a guarantee's does, on every roll of its table,
  even one that a guarantee decides or that avoids NAME.
- When the count C is N or more, NAME's entry is raised. It weighs its written weight, which may be
  0, plus STEP × (C − N + 1), but never more than MAX or the ceiling.
- The count stops once the entry reaches that limit. With no limit it counts on, and if nothing ends
  the streak, the tables are refused as too large.
- Exactly one entry of the table has to name NAME, and MAX and the ceiling have to be above its
  written weight. STEP and TOTAL are above 0. A table has at most one climb of a name, and one ceiling.

The report has a line for each climb, in the file's order, and the JSON has them in `climbs`:

```
CLIMBS
phoenix in wish: peaks at 100% after 89 misses
```

The peak is the best chance, bias included, that a roll of that table picks the entry, of the rolls
that a player can make while it's raised and no guarantee is due. The count is the least that has
it.

A climb is UNUSED, which is a problem, if no such roll can pick the entry. It's also UNUSED if none of
them gives the entry a better chance than its written weight would, with all else unchanged. That
happens above if the dust's line comes first, since the ceiling then cuts off all that the climb adds.
In the JSON, an unused climb has no peak or count.

### Retired prizes
To keep a prize in the file for next season, set its weight to 0 and write `retired NAME` anywhere.
It's then listed under UNREACHABLE as `NAME: it's retired`, in place of any other reason, and that
isn't counted as a problem. In the JSON, its `obstacle` is `retired`.

If any player can still get it, as when its guarantee is left in, that's a problem, even for the first
table. It's then listed under RETIRED as `NAME: STILL AWARDED`, and in the JSON's `still_awarded`,
which is left out if there are none.

- The line is only a label. It changes no roll, and the prize keeps its rows and its place.
- It covers only its own name. The prizes inside a retired table each need their own line.
- A promise, shown odds or a climb of a retired prize can still be a problem.
- NAME has to be a table, or a reward that an entry or a guarantee gives, and is retired only once.

## Options and exit codes
The command is `loot-odds [OPTIONS] FILE`, and the file may be `-`, for standard input.

A game's size is measured in states. A state is one combination of the counts of misses and the
avoided picks that a player can have, so a table with one guarantee after 49 misses has 50.

| Option | Meaning |
|-|-|
| `--json` | Prints the report as JSON, with each chance and mean as an exact fraction such as `"3/500"`. A figure that doesn't exist, such as the worst wait when there's no limit, is left out. |
| `--max-states N` | Sets the state allowance, which is 20,000 by default. A game with more states is refused. All the outcomes together may have 100 table rolls for each allowed state. |
| `--horizon N` | Sets how many attempts unlucky players are followed for, which is 1,000,000 by default. |

| Exit code | Meaning |
|-|-|
| 0 | The report has no problems. |
| 1 | The report has a broken promise, wrong shown odds, an unused climb, an unreachable prize that isn't retired, or a retired one that's still awarded. |
| 2 | The input is bad, or the part of the program that's written in Go can't start. |
| 3 | The tables are refused as too large. |
| 4 | The report couldn't be solved or written, as when Go runs out of memory. |

## Limits
- **A guarantee whose pick is never a hit stays due forever,** and that isn't a problem. It's how to
  write a lasting choice, as `after 1 miss of horde roll alliance` does. So a consolation prize has to
  count as a hit. Without `or shard`, this table would give only shards after nine misses in a row:

  ```
  table chest
    1 give sword
    99 give coins
    after 9 misses of sword or shard give shard
  ```
- **A game is refused even if only its version without bias is too large.** If an endless climb is the
  cause, no allowance is enough. Give the climb an `up to`, or its table a ceiling.
- **Names that only look alike are different prizes,** such as one with a Latin `o` and one with a
  Cyrillic `о`, or an `é` that's one character and one that's two.
- **`shown crown 1%` passes at a real 0.5%,** since it may be off by half of its last digit. Writing
  `1.0%` is stricter.
- **A low `--horizon` can hide a `never`.** If exactly 50%, 90% or 99% of players ever get a prize, and
  the horizon is below the number of states, that percentile may say `>` the horizon where the answer
  is `never`. The bound is still true.

## Time and memory
Time and memory have no limit, so that a game which can be solved isn't refused for being slow. With
the default options, these games take seconds:

| Game | States | Time |
|-|-:|-:|
| One table of 8,000 rewards that all weigh the same | 1 | 0.1 s |
| A prize with a climb of 1,000 steps, which the first attempt locks half of the players out of | 1,002 | 0.1 s |
| A table that rolls one of four others, each of which gives coins or its own guaranteed reward | 10,000 | 0.3 s |
| The same with six inner tables | 15,625 | 1 s |
| A card pack with three guarantees and four rarities, each a table of 30 equally likely cards | 1,530 | 0.6 s |
| The same with 150 cards in each rarity | 1,530 | 2 s |
| examples/banner.loot, which has four guarantees and avoids repeats | 11,970 | 2 s |
| One table with `avoid all` and 14 different weights | 16,383 | 4 s |

Four kinds of game stay slow:
- **Many prizes have different odds.** Prizes are only solved together if every state treats them
  alike, so each different weight costs time, and so does each prize that's avoided.
- **A prize depends on several tables' counts of misses at once.** Tables that share their only common
  reward are quick. They're slow if they have other common rewards too, or if they all roll one table
  that has its own guarantee.
- **The exact answers are long,** as with very long guarantees, or ones that get in each other's way.
- **A prize is very rare, or its wait has an exact tie.** A tie is an attempt after which exactly 50%,
  10% or 1% of players are waiting, though some of them will still get the prize. A lower `--horizon`
  can shorten both.

| Game | States | Time |
|-|-:|-:|
| One table of 8,000 different weights (twice as many take four times as long) | 1 | 8 s |
| A card pack with three guarantees and four rarities, each a table of 30 different weights | 1,530 | 12 s |
| The same with 150 different weights in each rarity | 1,530 | 250 s |
| One table with `avoid last 2` and 30 different weights | 901 | 45 s |
| One table with `avoid last 1` and 1,000 rewards | 1,001 | 90 s |
| A table that rolls one of four others, each of which gives coins, potions or its own guaranteed reward | 10,000 | over 300 s |
| Four tables with a guarantee each, which all roll one more table that has its own | 12,005 | over 300 s |
| One climb of 20,000 steps, which takes up to 2 GB | 20,000 | 20 s |
| One prize that's guaranteed within 20,000 attempts, which takes a few gigabytes | 20,000 | 30 s |
| One that's guaranteed within 10,000, with 64-bit random numbers, which takes 6.5 GB | 10,001 | 35 s |
| One table that guarantees a prize within 200 attempts, and another within 100 | 20,000 | 70 s |
| examples/banner.loot with an added reward of one in seven million | 15,390 | 40 s |
| A reward of one in 100 million, with `--horizon 1000000000` | 1 | 50 s |
| A tie, where half of the players are all sure of a prize before the rest get it after 1,500 misses | 2,502 | over 300 s |

Tables that fit the allowance can use all of the machine's memory: a guarantee within 20,000 attempts
with 32-bit random numbers needs over 9 GB. Even a refusal takes about a megabyte for each table that
avoids repeats.

## What's proved, and what's only tested
### What a designer can rely on
These are proved for every game that gets a report, going by its tables as they were read:

- **A promise is called guaranteed exactly when no player can ever break it.** The worst wait is the
  least limit that could be promised.
- **A prize is called unreachable exactly when no player can ever get it,** and is then called retired
  exactly when the file retires it. Any other retired prize is called still awarded, and no prize is
  listed twice.
- **The first-attempt odds are exact,** with the bias of the random range counted.
- **A count under "50% by", "90% by" or "99% by" is the fewest attempts** in which at least that share of
  new players gets the prize. It's never past the horizon. The number after a `>` is the horizon, and
  that many attempts aren't enough.
- **A climb passes exactly when it improves its entry's chance** in some roll that a player can make
  with no guarantee due. It then gets its true peak and count, and otherwise the right reason.
- **Shown odds get the right verdict for the odds that were found,** and 0% and 100% pass only if
  they're equal to those.
- **Rounding is never hidden.** A decimal or a percentage with no `~` is exactly the fraction that was
  found. One with a `~` has at least six significant digits, and is off by at most half of the last.
- **A run counts as a success exactly when it found no problem.** Every promise then holds, and players
  can get just the prizes that aren't retired.

The verdicts on promises, the worst waits and the "by" counts are checked on every run, by checks that
are proved to be enough. So is each answer from Go, which solves the equations with math/big: it's only
used if it satisfies all of them exactly. If a check fails, there's no report.

### What else is proved
The program is proved to play the tables by their rules. src/play.stet says what the proofs take a
player to be able to do.

- Nothing is dropped from a line but its comment. A file is refused for misleading text exactly when a
  line has a misplaced first `#`, an invisible character outside its comment, or a stray line break.
- The first guarantee that's due decides its roll. Otherwise avoided picks are left out, the roll keeps
  just the slots below its ceiling, and an entry gets just the random numbers that land on its slots.
- A climbing entry has the weight that's given above, which never falls on a miss or passes its limit.
  Stopping its count changes no later weight.
- Every way that an attempt can go is counted, with the product of its rolls' chances. Each has a chance
  above 0, and from every state they add to exactly one. Only the tables that it rolled remember it.
- The states are exactly those that a player can reach, each once. Tables with more than the allowance
  are refused, and the search stops there.
- Retiring a prize changes no attempt's chances and nothing that the game remembers. Nor does it change
  which prizes can be had, a worst wait, or whether a promise is kept.
- Fractions are worked out, compared and written exactly, and are always in lowest terms.

### What's only tested
- **The long-run odds, the bias, the mean, the share who never get a prize, and a `never` in a "by"
  column are only tested.** Nothing proves that Go is given the right equations, that prizes which are
  solved together share these figures, or that a prize's odds are rightly added up from the tables that
  give it. A verdict on shown odds without `at first` rests on the long-run odds.
- **Reading each statement is only tested.** That includes the limit on digits, how far a shown figure
  may have been rounded, which entry a climb raises and up to what limit, that no two rules share a
  count or a history, and the line and wording of each message. It also includes which characters are
  invisible or break a line, and that putting one into a good file gets it refused or changes nothing.
- **Writing the findings out is only tested.** That includes the layout of both reports, the order of the
  climbs, the example of a broken promise, the `up` and `down` figures, each reason for an unreachable
  prize other than being retired, and the exit codes.
- **Three refusals are only tested.** They're those for too many rolls, for deep nesting, and for a game
  that's too large without its bias.
- **That a `retired` line changes nothing else is only tested.** That includes the order of the prizes,
  the other figures, and the verdicts on shown odds and climbs.
- **Speed and the Go code are only tested,** as is the rule that a crash in Go ends with no report. The
  proofs don't rule out a panic or a very long run.

The tests compare the states with a plain model on generated games. test/reference.py also compares
both reports with a separate slow model on random games, and replays each example of a broken promise.
To run all of the proofs and tests, use these commands. The scripts need `--thorough`, since a
development build prints warnings that fail them.

    stet prove --thorough
    stet test --thorough --scripts

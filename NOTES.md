# Notes

## Rules that must always hold
1. The outcomes from every state add to exactly one.
2. A reward is called guaranteed only if no possible sequence avoids it past the stated limit.
3. Tables that exceed the state allowance are refused, and never cut down to fit.
4. No estimate is passed off as exact: a figure is either exact, or marked as rounded or as a bound.
5. A prize is called unreachable exactly when no player can ever get it. A retired prize is listed
   exactly once, as unreachable or else as still awarded, and a run with one that's still awarded
   never exits with 0.
6. A `retired` line changes no odds, no wait, and no verdict on a promise, shown odds or a climb.
7. An entry's odds are those of the random numbers that really land on its slots, and no roll has
   more slots than its table's ceiling.
8. A file is read as it looks. No part of a statement is dropped as a comment unless its `#` begins
   the line or follows a space or a tab. Putting one of the characters that README.md lists anywhere
   in a good file either gets it refused or leaves its report the same.
9. A climbing entry's weight never falls on a miss, never passes its limit, and is its written weight
   whenever its count is below N.
10. A climb passes exactly when it improves its entry's chance in some roll that a player can make.

## Other rules
### Refusals
- Tables can't call each other in a circle, even through an entry whose weight is 0.
- Tables that nest more than 1,000 deep are refused as too large.
- A file is refused if a table could be left with nothing to pick, going by its written weights, or
  if a guarantee or a climb counts misses of a name that no table gives or rolls.
- A weight, a climb's step or maximum, a ceiling, a `random` range or a number in a shown figure has
  at most 5,000 digits, and the refusal of a longer one says so. Leading zeros count, and so do the
  digits on both sides of a point.
- If a file has several mistakes, the message gives one of them. Of two climbs of one name, or two
  ceilings, the second is the line at fault.

### Rolls
- A table counts as a prize when an attempt rolls it, and not when its rewards come from elsewhere.
- Avoiding a pick leaves out every entry of the table that names it, even a raised one whose written
  weight is 0.

### Findings
- If players can end up in different ruts, the long-run odds are the average over all players.
- If some players never get a prize, the report gives their share in place of a mean.
- A percentage that's exactly half of its last digit from the real odds passes, on either side.
- A climb that passes may have its peak in a roll that it doesn't improve.
- The unreachable prizes include any table but the first that nothing rolls, and any name in a
  `promise` or `shown` line that no table has.
- The ceiling is the reason why a prize is unreachable if it wholly cuts the prize off in any roll
  that a player can make with no guarantee due. Only being retired, and then the random range, come
  before it.
- A prize written as 0, whose climb only raises it while a guarantee is due, has the reason "its
  weight is 0".

### Layout
- Decimals have six significant digits, or all of a larger whole part. Counts of attempts and of a
  peak's misses have no commas.
- The text report leaves out the first table's rows, and cuts an example short after 12 streaks. The
  JSON has all of both.

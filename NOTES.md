# Notes

## Open questions
- Should a low `--horizon` stop hiding a `never`? If exactly half of the players ever get a prize, and
  the horizon is below the number of states, the median may say `>` the horizon. `never` would now be
  just as quick to find, but the ticket keeps today's reports, so that stays.

## Rules that must always hold
1. The outcomes from every state add to exactly one.
2. A reward is called guaranteed only if no possible sequence avoids it past the stated limit.
3. Tables that exceed the state allowance are refused, and never cut down to fit.
4. No estimate is passed off as exact: a figure is either exact, or marked as rounded or as a bound.
5. A reward is called unreachable exactly when no player can ever get it.
6. An entry's odds are those of the random numbers that really land on it.
7. No part of a statement is ever dropped as a comment unless its `#` begins the line or follows a
   space or a tab.
8. Putting one of the characters that README.md lists anywhere in a good file either gets it refused
   or leaves its report the same.
9. A climbing entry's weight never falls on a miss, never passes its limit, and is its written weight
   whenever its count is below N.
10. No roll has more slots than its table's ceiling.
11. A `retired` line changes no odds, no wait, and no verdict on a promise, shown odds or a climb.
12. Every retired prize is listed exactly once: as still awarded if any player can get it, and
    otherwise as unreachable. A run with one still awarded never exits with 0.
13. A climb passes exactly when it improves its entry's chance in some roll that a player can make.

## Other rules
- The tables have the command's own format, which README.md gives. An attempt gives exactly one
  reward, and tables can't call each other in a circle.
- The state allowance is 20,000, and an option changes it.
- A promise covers every player at every moment, and not only a new one.
- Shown odds are the long-run odds, with guarantees and climbs counted, unless the file says that
  they're the odds of a first attempt.
- Time and memory have no limit, since the owner would rather wait than have a solvable game refused.
- Text that's easy to misread is refused, as README.md lists. If a file has several mistakes, the
  message gives one of them.
- A table's counters and history move only when that table is rolled.
- A table counts as a prize when an attempt rolls it, and not when its rewards come from elsewhere.
- Avoiding a pick leaves out every entry of the table that names it.
- A file is refused if a table could be left with nothing to pick, going by its written weights, or
  if a guarantee or a climb counts misses of a name that no table gives or rolls.
- A raised entry whose written weight is 0 is avoided once it's picked, but an `avoid all` round
  doesn't wait for it.
- Of two climbs of one name, or two ceilings, the second is the line at fault.
- A climb in a table that no player can roll is unused.
- A climb that passes may have its peak in a roll that it doesn't improve.
- The ceiling is the reason why a prize is unreachable if it wholly cuts the prize off in any roll
  that a player can make with no guarantee due. Only being retired, and then the random range, come
  before it.
- A prize written as 0, whose climb only raises it while a guarantee is due, has the reason "its
  weight is 0". Its climb is listed as UNUSED.
- Any table may be retired, even the first or one that nothing rolls.
- A name in a `promise` or `shown` line that no table has is reported as an unreachable reward.
- A table other than the first that nothing rolls is reported as unreachable.
- A percentage that's exactly half of its last digit from the real odds passes, on either side.
- If players can end up in different ruts, the long-run odds are the average over all players.
- If some players never get a prize, the report gives their share in place of a mean.
- If a percentile's share is exactly that of the players who ever get the prize, and the horizon is
  below the number of states, the report may give `>` the horizon where the answer is `never`.
- Tables that nest more than 1,000 deep are refused as too large.
- A weight, a climb's step or maximum, a ceiling, a `random` range or a number in a shown figure has
  at most 5,000 digits, and the refusal of a longer one says so. Leading zeros count, and so do the
  digits on both sides of a point.
- A peak's count of misses is written without commas, as counts of attempts are.
- Decimals have six significant digits, or all of a larger whole part. The text report leaves out
  the first table, and cuts an example short after 12 streaks. The JSON has all of both.

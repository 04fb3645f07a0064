# Notes

## Open questions
SPEC.md is a brief, so these were decided here, and the owner may want them otherwise.

- **What do the tables look like?** SPEC.md gives no format, so the command has a small one of its
  own. An attempt gives exactly one reward, and tables can't call each other in a circle.
- **How large is the state allowance?** It's 20,000 states, and an option changes it.
- **Whom does a guarantee cover?** Every player at every moment, and not only a new one.
- **Which odds are players shown?** The long-run odds, with guarantees counted, unless the file says
  that they're the odds of a first attempt.

## Rules that must always hold
1. The outcomes from every state add to exactly one.
2. A reward is called guaranteed only if no possible sequence avoids it past the stated limit.
3. Tables that exceed the state allowance are refused, and never cut down to fit.
4. No estimate is passed off as exact: a figure is either exact, or marked as rounded or as a bound.
5. A reward is called unreachable exactly when no player can ever get it.
6. An entry's odds are those of the random numbers that really land on it.

# Notes

## Open questions
SPEC.md leaves these open. Each says what the program does until the owner decides.
- **Does a freeze turn outside jobs into promotions?** No. Promotions go on at the plan's share, and
  a post that's meant for an outsider stays empty.
- **Does a freeze stop the search, or only the offer?** Only the offer. Every offer that was held up
  is made in the first month after the freeze, so a real recovery may be slower.
- **Who is promoted?** Anyone in the grade just below who has served its minimum, each equally
  likely. If nobody has, an outside search begins, so the share filled from within can fall short.
- **What is the budget?** Every position filled all the time, at its grade's `budget_pay`.

## Rules that always hold
1. Headcount changes by exactly hires minus departures.
2. A position holds at most one person, and nobody holds two.
3. Nobody is promoted before serving the minimum time in grade.
4. No outside offer is made during a freeze.
5. Whoever has accepted an offer starts in the agreed month, freeze or no freeze.
6. The reasons given for the gap between budget and spending add up to that gap.
7. The same plan, seed and number of trials give the same report.

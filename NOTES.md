# Notes

## Rules that always hold
1. Headcount changes by exactly hires minus departures, and those count real people.
2. A position holds at most one person, and nobody holds two.
3. Nobody is promoted before serving the minimum time in grade, which for an outsider runs from the start.
   Nobody is given time in the company or in a grade that they haven't served, or loses time that they
   have, except that a promotion restarts their time in the grade.
4. No outside offer is made during a freeze.
5. Whoever has accepted an offer starts in the agreed month, whatever is frozen or cut. Nor does a cut
   cost anyone their job.
6. Each month, a grade's held and empty posts add up to its planned number plus those awaiting closure.
   While it has any awaiting closure, it makes no offer and takes nobody by promotion.
7. No promotion cuts pay, and nobody is paid off their grade's scale.
8. The reasons given for the gap between budget and spending add up to that gap.
9. No chain is left out of "Months with freeze" because the freeze blocked its offer, unless its
   post has closed.
10. The same plan, seed and number of trials give the same report.
11. A trial's two scenarios differ only in what follows from the blocked offers. They begin from the same
    workforce, which settles with no freeze. In each month a post has the same luck in both, in who leaves
    it and in how and when it's filled, even if it's one that the plan adds.
12. For the same seed and trials, the months before a plan's first change of positions go just as they
    would with no changes.
13. A pay rise changes only money. For the same seed and trials, who leaves, is hired or is promoted,
    and when, is just as with no rises. So is every cost before the first rise.

## Other rules that a user would notice
### The plan
- A freeze may run past the end of the projection.
- A plan is refused if it has an unknown field.
- Two grades have the same name if their names differ only in case, in spaces at either end, or in how an
  accent was typed.
- With an even number of steps, the default `budget_pay` is the lower of the middle two.
- So that arithmetic can't overflow, months, `from_year` and trials go up to a billion, and pay to a
  trillion. That goes for a `budget_pay` too, and for each amount as it's rounded after a pay rise.

### The workforce that settling begins with
- Where posts are spread for a fixed term, a founder has served at most 40 years, or the longest term
  among the grades that are spread together if that's more. A post that begins empty counts as a departure
  from its own grade.
- Any other grade begins with every post held by someone who was hired straight into it, and has served at
  most 40 years. With `settling_years` of 0, every grade does, and that's the workforce at the end of
  month 0.

### Each month
- Everything happens on a month's first day: every grade's pay rise, then starts, then departures, then
  every grade's change of positions, then promotions and offers from the top grade down. Whoever then
  holds a post is paid a twelfth of their yearly pay.
- Nobody leaves before working a month.
- Promotion is by lot among those in the grade just below who have served its minimum. If nobody has,
  an outside search begins in the month when the promotion was due, and takes its whole `months_to_offer`.
  So the share filled from within can fall short.
- Every offer is accepted. An outsider's step pays what it does in the month when they start, and not
  when they accepted.
- A freeze turns no outside job into a promotion. Promotions go on at the plan's share, and a post
  that's meant for an outsider stays empty.
- A freeze stops only the offer, and not the search. Every offer that was held up is made in the first
  month after the freeze.

### Adding and cutting positions
- For a cut, a post opened when it was last vacated, or when it was added. That isn't when its chain
  began, and turning to an outside search doesn't change it.
- A rise in positions never reopens a closed post. A departure in the month of the rise still closes a
  post that awaited closure, so the rise adds a new one.
- A rise in positions can add more posts in one scenario than in the other, as it may take back fewer.
  Its first new post is the same post in both, and so is its second, and so on.
- Any entry in `position_changes` counts as a change for what's shown, even if it repeats the number.

### The report
- Money is added up exactly. Apart from a reason for the gap, a printed amount is right to its last digit,
  or to 15 digits if it has more.
- Time to promotion leaves out people who weren't promoted during the projection, and trials in which
  nobody was.
- A plan with one grade gets no tables of promotions or chains, and so no line about closed posts.
- An offer is still blocked at the end if it's due by the last month and the freeze has held it up. That
  leaves out a post that has closed, whose search isn't yet due, or that waits for a promotion. In every
  figure but "Months with freeze" and "Percent of jobs filled from within", a blocked offer is no offer
  and no hire.
- A chain counts just if its last job's outside offer is made during the projection, or is still blocked
  at the end. It counts under the grade whose departure or new post began it, even if that was before
  month 1. For one that's still blocked, the offer goes out in the first month after the freeze, even past
  the projection, and the delay to start is drawn as usual for the open post's grade.

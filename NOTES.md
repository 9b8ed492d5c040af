# Notes

## Open questions
None.

## Rules that always hold
1. Headcount changes by exactly hires minus departures, and those count real people.
2. A position holds at most one person, and nobody holds two.
3. Nobody is promoted before serving the minimum time in grade, which for an outsider runs from the start.
   Nobody is given time in the company or in a grade that they haven't served, or loses time that they
   have, except that a promotion restarts their time in the grade.
4. No outside offer is made during a freeze.
5. Whoever has accepted an offer starts in the agreed month, freeze or no freeze.
6. The reasons given for the gap between budget and spending add up to that gap.
7. The same plan, seed and number of trials give the same report.
8. No chain is left out of "Months with freeze" because the freeze blocked its offer, unless its
   post has closed.
9. No promotion cuts pay.
10. A trial's two scenarios differ only in what follows from the blocked offers. A post has the same
    luck in both, even one that the plan adds.
11. A trial's two scenarios begin from the same workforce, and no freeze applies while it settles.
12. A cut never costs anyone their job or their accepted offer.
13. Each month, a grade's held and empty posts add up to its planned number plus those awaiting closure.
14. While a grade has posts awaiting closure, it makes no offer and takes nobody by promotion.
15. For the same seed and trials, the months before a plan's first change go just as they would with no
    changes.
16. A pay rise changes only money. For the same seed and trials, who leaves, is hired or is promoted,
    and when, is just as with no rises. So is every cost before the first rise.

## Other rules that a user would notice
- A freeze turns no outside job into a promotion. Promotions go on at the plan's share, and a post
  that's meant for an outsider stays empty.
- A freeze stops only the offer, and not the search. Every offer that was held up is made in the first
  month after the freeze.
- Promotion is by lot among those in the grade just below who have served its minimum. If nobody has,
  an outside search begins in the month when the promotion was due, and takes its whole `months_to_offer`.
  So the share filled from within can fall short.
- The budget is each month's planned posts, all filled, at that month's `budget_pay`.
- Each trial invents its own workforce, by running the plan for `settling_years` with no freeze. So month 1
  begins with some posts empty and some offers accepted, and ranges include not knowing today's staff.
- A grade has a fixed term if its leaving rate first reaches 100% after year 0. If `settling_years` is
  above 0, its posts begin settling spread evenly through their cycle of service, search and notice. So do
  those of each grade that promotions join to it, directly or through others. Each post's place in the
  cycle is drawn by itself, so trials still differ.
- In those grades, a founder may have come by promotion, and then began on the lowest step. They've served
  at most 40 years, or the longest of those grades' terms, up to 1,000. A post that begins empty counts as
  a departure from its own grade.
- Any other grade begins settling with every post held by someone who was hired straight into it, and has
  served at most 40 years. With `settling_years` of 0, every grade does, and that's the workforce at the
  end of month 0.
- A trial's two scenarios share that workforce, and each post's luck in each month: in who leaves, and
  in how and when it's filled. "Freeze saves" is the range of the differences within trials, so it
  needn't equal the difference of the two medians. It can be below zero, as a freeze changes who is there.
- Everything happens on a month's first day: every grade's pay rise, then starts, then departures, then
  every grade's change of positions, then promotions and offers from the top grade down. Whoever then
  holds a post is paid a twelfth of their yearly pay.
- For a cut, a post opened when it was last vacated, or when it was added. That isn't when its chain
  began, and turning to an outside search doesn't change it.
- A departure in the month of a rise in positions still closes a post that awaited closure, so the rise
  adds a new one.
- A rise in positions never reopens a closed post. It can add more posts in one scenario than in the
  other, as it may take back fewer. Its first new post is the same post in both, and so is its second,
  and so on.
- Any entry in `position_changes` counts as a change for what's shown, even if it repeats the number.
- Nobody leaves before working a month. Leaving rates go by time in the company, not in the grade.
- Every offer is accepted, and an outsider starts on the lowest step. It pays what it does in the
  month when they start, and not when they accepted.
- A promotion is to the lowest step that's a raise, or to the top step if none is.
- Nobody is paid off the scale. So a plan is refused if `pay_rises` lift a grade's top step above that of
  the next grade up, even for one month, unless the higher grade's `percent_from_within` is 0.
- With an even number of steps, the default `budget_pay` is the lower of the middle two.
- Time to promotion leaves out people who weren't promoted during the projection, and trials in which
  nobody was. The report says "none" where there's nothing to average.
- A plan with one grade gets no tables of promotions or chains, and so no line about closed posts.
- A chain counts if its last job's outside offer is made during the projection, or is due by the last
  month and still blocked by the freeze. It counts under the grade whose departure or new post began it,
  even if that was before month 1. One whose search isn't yet due, that waits for a promotion, or whose
  post has closed, doesn't count.
- A chain that's still blocked lasts until its outsider will start. The offer goes out in the first
  month after the freeze, even past the projection, and the delay to start is drawn as usual for the
  open post's grade.
- "Percent of jobs filled from within" counts as an outside job each post whose offer is due by the last
  month and still blocked, under the post's own grade. A post that has closed, isn't yet due or waits for
  a promotion doesn't count. In every figure but that and "Months with freeze", a blocked offer is no
  offer and no hire.
- A freeze has to begin within the projection, and may run past its end.
- A plan is refused if it has an unknown field, two grades of one name, a lowest grade that's filled
  from within, or a grade whose top step pays less than that of the grade below. Names are the same if
  they differ only in case, in spaces at either end, or in how an accent was typed.
- Money is added up exactly. A printed amount is right to its last digit, or to 15 digits if it has more.
  The exception is a reason for the gap, which may be rounded the other way so that its column adds up.
- So that arithmetic can't overflow, months, `from_year` and trials go up to a billion, and pay to a
  trillion. That goes for a `budget_pay` too, and for each amount as it's rounded after a pay rise.

# Reviews

## 2027-01-07, of commit 6182381
**No bug found.** There are five things for the owner to decide, below.

### What I tried
- A separate model, written in Python, on 900 random plans with freezes, cuts, new posts and pay rises.
  Both refused the same 205. On the other 695, the budget, each reason for the gap, the wage cost, the
  shares filled from within and the chains agreed within chance. Thirteen were flagged where my 500
  trials had shown no spread. The five that differed most agreed at 8,000 trials, and the other eight
  were shares that differed by at most 0.3 points.
- Exact comparisons of the CSV on 1,175 more plans: rises change only money, and nothing changes before
  the first rise, change of positions or frozen month. Headcount follows hires and departures.
- The edges of `pay_rises`: months, decimal places, exponents, repeats, and a trillion to the cent.
- Odd names, seeds and options. A plan cut short, given twice, nested, with a byte order mark, through a
  link and through a pipe. Its own report as input, a full disk, and one core against four.
- Ten million positions, a million months, and 2,000 grades with 120 rises each. None took 20 seconds,
  with 4 trials for the first two and 200 for the last.
- README.md's two sample tables, its 39 million, its drift, and its settling at 3% leaving. They hold.

### For the owner to decide
1. **An ordinary pair of pay awards can be refused.** In the example, make the Associates' top step
   73,000, under the Specialists' 74,000. Give Associates 3% from month 13, and Specialists 3% from month
   16. The ticket allows that, but the program exits with 1: "Associate's pay_rises take its top step
   above Specialist's in month 13, so a promotion could cut pay". It does so even if the Specialists are
   cut to 0 from month 1, so that nobody could be promoted. The planner can get a projection only by
   entering something untrue. This is the open question in NOTES.md.
2. **Too little settling gives a wrong figure, and the report doesn't warn of it.** Take the example with
   3% leaving in every grade. Time to promotion is 285, 304, 326 and 328 months by default, against 302,
   325, 357 and 351 with `"settling_years": 200`. With 0.1% leaving and `months_per_step` of 240, yearly
   wages drift from 652 to 663 million in ten years, with no rises. Only README.md warns of these.
3. **"Percent of jobs filled from within" misleads if the freeze lasts to the end.** Make the example's
   freeze 999 months, with 20 trials. Specialists show 88.8% with the freeze and 59.5% without, though a
   freeze turns no outside job into a promotion. The blocked jobs are left out, as NOTES.md says, but the
   report doesn't say so.
4. **A reason for the gap can be rounded the wrong way.** Take 12 months of one grade with 25 positions
   and nobody leaving, which is shown in thousands. With pay of 40,020 and a `budget_pay` of 40,019, "Pay
   above or below the budgeted rate" is 25, and prints as 1 thousand. With 40,058 and 40,022 it's 900, and
   prints as 0. That keeps the column adding up (rule 6), and the error is always under one in the last
   digit. But NOTES.md also says that a printed amount is right to its last digit.
5. **The limits accept plans that few machines could hold.** Ten million positions took 1.1 GB for one
   trial, and 4.3 GB for four at once. So the billion that's allowed would take over 100 GB a trial, and
   nothing refuses it or warns. I didn't run that size.

### What's called proved
In a scratch copy I made five slips at once, and all 126 claims were still proved. The program ignored
`budget_pay`, a grade's own `leaving` and `--seed`, a chain forgot its first grade at each promotion, and
the CSV's headcount left out posts awaiting closure. The committed code has none of these slips.
README.md now says that those jobs are only tested.

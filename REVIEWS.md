# Reviews

## 2027-01-07, of commit 6182381
**No bug found.** There are five things for the owner to decide, below.

### What I tried
- A separate model, written in Python, on 900 random plans with freezes, cuts, new posts and pay rises.
  Both refused the same 205. On the other 695, the budget, each reason for the gap, the wage cost, the
  shares filled from within and the chains agreed within chance. Thirteen were flagged where my 500
  trials had shown no spread. The five that differed most agreed at 8,000 trials, and the other eight
  were shares that differed by at most 0.3 points.
- Exact comparisons of the CSV on 1,175 more plans: rises change only money, and nothing changes before
  the first rise, change of positions or frozen month. Headcount follows hires and departures.
- The edges of `pay_rises`: months, decimal places, exponents, repeats, and a trillion to the cent.
- Odd names, seeds and options. A plan cut short, given twice, nested, with a byte order mark, through a
  link and through a pipe. Its own report as input, a full disk, and one core against four.
- Ten million positions, a million months, and 2,000 grades with 120 rises each. None took 20 seconds,
  with 4 trials for the first two and 200 for the last.
- README.md's two sample tables, its 39 million, its drift, and its settling at 3% leaving. They hold.

### For the owner to decide
1. **An ordinary pair of pay awards can be refused.** In the example, make the Associates' top step
   73,000, under the Specialists' 74,000. Give Associates 3% from month 13, and Specialists 3% from month
   16. The ticket allows that, but the program exits with 1: "Associate's pay_rises take its top step
   above Specialist's in month 13, so a promotion could cut pay". It does so even if the Specialists are
   cut to 0 from month 1, so that nobody could be promoted. The planner can get a projection only by
   entering something untrue. This is the open question in NOTES.md.
2. **Too little settling gives a wrong figure, and the report doesn't warn of it.** Take the example with
   3% leaving in every grade. Time to promotion is 285, 304, 326 and 328 months by default, against 302,
   325, 357 and 351 with `"settling_years": 200`. With 0.1% leaving and `months_per_step` of 240, yearly
   wages drift from 652 to 663 million in ten years, with no rises. Only README.md warns of these.
3. **"Percent of jobs filled from within" misleads if the freeze lasts to the end.** Make the example's
   freeze 999 months, with 20 trials. Specialists show 88.8% with the freeze and 59.5% without, though a
   freeze turns no outside job into a promotion. The blocked jobs are left out, as NOTES.md says, but the
   report doesn't say so.
4. **A reason for the gap can be rounded the wrong way.** Take 12 months of one grade with 25 positions
   and nobody leaving, which is shown in thousands. With pay of 40,020 and a `budget_pay` of 40,019, "Pay
   above or below the budgeted rate" is 25, and prints as 1 thousand. With 40,058 and 40,022 it's 900, and
   prints as 0. That keeps the column adding up (rule 6), and the error is always under one in the last
   digit. But NOTES.md also says that a printed amount is right to its last digit.
5. **The limits accept plans that few machines could hold.** Ten million positions took 1.1 GB for one
   trial, and 4.3 GB for four at once. So the billion that's allowed would take over 100 GB a trial, and
   nothing refuses it or warns. I didn't run that size.

### What's called proved
In a scratch copy I made five slips at once, and all 126 claims were still proved. The program ignored
`budget_pay`, a grade's own `leaving` and `--seed`, a chain forgot its first grade at each promotion, and
the CSV's headcount left out posts awaiting closure. The committed code has none of these slips.
README.md now says that those jobs are only tested.

## 2027-01-07, second review, of commit 8245942
**No bug found.** There are two more things for the owner to decide, below. The five above still stand.

### What I tried
- The figures that the first review's model didn't compare, against a new model in Python: time to
  promotion, empty posts by grade and in the worst month, posts awaiting closure, "Most jobs", the pay of
  jobs opened by promotions, and each month of the CSV. On 200 random plans with freezes, cuts and new
  posts, and 400 seeds each, all 40,001 means agreed within chance. Three slips that I put in the model
  were each noticed. In every run, the report's total empty posts and those awaiting closure matched the CSV's.
- The release build, with its limit on what it may read: options before the plan, odd file names, a named
  pipe, `/dev/stdin`, a folder, and closed input and output.
- About 60 odd plans: UTF-16, Latin-1, CRLF, comments, thousands separators, NaN, nulls, numbers as
  strings, a repeated field and deep nesting. Each was read as meant, or refused with a message.
- Fixed-term contracts, a middle grade cut to 0, a grade halved, growth from 5 posts to 10,000, and
  growth in the last months.
- Time: 100,000 trials of 50 or so posts took 17 seconds and 614 MB. The example took 42 seconds over 50
  years with a change and a rise in every month. With a leaving rate for each of 46 years, it took 5
  seconds as usual, but 16 if the last rate is 100%.

### For the owner to decide
6. **With fixed-term contracts, "Freeze saves" can be five times too low, and README.md's check of
   settling passes.** These are 1,000 fellows who all leave after three years:

       {"months": 12, "freeze": {"first_month": 1, "months": 3},
        "leaving": [{"from_year": 0, "percent": 0}, {"from_year": 3, "percent": 100}],
        "grades": [{"name": "Fellow", "positions": 1000, "pay_steps": [60000],
                    "months_to_offer": {"min": 2, "max": 2}, "months_to_start": {"min": 1, "max": 1}}]}

   A post turns over every 40 months, so 25 offers are due in a month. The freeze holds up three months'
   offers by 3, 2 and 1 months, at 5,000 a month, which saves about 750 thousand. The report says
   135 (100 to 165). It's the same to the byte with `settling_years` of 0, 40, 200 and 1,000, so a
   planner who checks as README.md says would trust it. With 39 it says 800, and with 41 it says 818.

   Every trial begins with no post empty, and that moment comes round again every 40 months, in all the
   trials at once. So month 0 has no empty post or accepted offer, though NOTES.md says that it has some.
   Some spread doesn't cure it. With `months_to_offer` of 2 to 3 and a freeze in months 4 to 9, it says
   1,605 (1,355 to 1,826) against about 2,600. With 1% leaving early it says 330, and with 5% it says 698.
   I don't count it as a bug, because the owner's rule for `settling_years` fixes how settling begins and
   how long it lasts. Either that rule could change, or README.md could say to try 41 years as well.
7. **A cut in one grade shrinks the chains of the grades above it, and the report doesn't say why.** Cut
   the example's Associates to 3,000 from month 1. Specialists' chains go from 873.4 to 349.5, Managers'
   from 306.9 to 177.8, and Directors' from 74.9 to 51.4, though those grades' posts and leaving rates are
   the same. A chain that ends in a closed post is left out, as the owner asked and README.md says. But
   someone who sees only the report could read it as 60% fewer openings for Specialists.

# Payroll Vacancy Chains

Projects a payroll by simulating departures, promotions and the chains of vacancies that they open.
Each trial invents a workforce that matches your plan, and advances it monthly, once with a hiring
freeze and once without. The report gives ranges for wage cost, empty posts and time to promotion,
and shows why spending differs from the budget.

    stet release -o out/payroll                      # builds it
    out/payroll examples/company.json                # 200 trials, with seed 1
    out/payroll examples/company.json --trials 1000 --seed 7
    out/payroll examples/company.json --monthly      # each month's ranges, as CSV

Part of the example's report:

    Why spending differs from the budget, in millions
    Mean over the whole period              No freeze  With freeze
    Budget, with every post filled           1,945.38     1,945.38
    Empty: waiting for a promotion             -11.79       -11.68
    Empty: searching outside                   -30.67       -30.09
    Empty: offer blocked by the freeze           0.00       -21.54
    Empty: offer accepted, not yet started     -14.01       -13.78
    Pay above or below the budgeted rate        31.60        32.67
    Wage cost                                1,920.51     1,900.96

In the table of vacancy chains, "Months with freeze" includes the chains whose offers are still blocked
when the projection ends. Each lasts until its outsider will start, after the freeze. "Percent of jobs
filled from within" counts each of those offers as an outside job, in the grade of its post.

The invented workforce settles for 40 years before month 1, unless the plan gives `settling_years`.
**Forty years isn't always enough, and time to promotion suffers most.** It's enough for the example.
But with only 3% leaving a year in every grade, its Associates get about 285 months, against about 302
after 200 years. These are medians in months, from 400 trials with no freeze:

| Leaving | `settling_years` | Associate | Specialist | Manager | Director |
|-|-|-|-|-|-|
| The example's | 20 | 101 | 111 | 126 | 122 |
| | 40 | 102 | 107 | 112 | 107 |
| | 200 | 102 | 107 | 112 | 110 |
| 3% a year | 20 | 264 | 277 | 293 | 297 |
| | 40 | 285 | 303 | 327 | 322 |
| | 200 | 303 | 324 | 355 | 351 |

**To check your own plan,** run it again with `"settling_years": 200`, and compare the times to
promotion and the wage costs. If they move by more than they do with another `--seed`, keep raising the
field until they stop, and use that value. A grade with few promotions needs more `--trials` to tell.

Costs can drift too, even with no freeze. After 40 years of settling, the example's yearly wage cost
moves by less than 0.05% over ten years, as it does with 4% leaving a year and 100% from year 30. With
0.1% leaving and 20 years between steps, it rises by 1.6%, from 652 to 663 million. To see your own
plan's drift, project 120 months and read down the "No freeze" column.

On four cores, 200 trials take about 4 seconds for 10,000 positions, and a minute for 100,000. A million
positions take about two minutes and 450 MB for 20 trials. Most of that is settling, so the example
takes 2.5 seconds with 20 years of it, 18 with 200 and 83 with 1,000.

**A plan can have at most ten million positions.** That's each grade's largest planned number, from its
`positions` and `position_changes`, added up. Ten million take about 1.1 GB for each trial that's
running, and one runs on each core. Memory also grows with months and trials, since every month of every
trial is kept, so a plan within the limit can still run out. The exit code is then 102.

The exit code is 1 for a mistake in the plan, 2 for a bad command line or a file that can't be read, and
3 if the output couldn't be written. If the output's reader goes away, as with `| head`, it's 141.

## The plan
A plan is JSON, in a file or on standard input (`-`). Start from [the example](examples/company.json).

| Field | Meaning |
|-|-|
| `months` | How far to project. The first month is 1. |
| `settling_years` | How long each trial's workforce runs, with no freeze, before month 1. It's a whole number from 0 to 1,000, and 40 if it's left out. |
| `freeze` | Its `first_month`, and how many `months` it lasts. |
| `leaving` | The `percent` who leave in a year, from each `from_year` of service on, beginning at 0. |
| `grades` | The grades from lowest to highest, each with the fields below. |

| A grade's field | Meaning | Default |
|-|-|-|
| `name`, `positions` | Its name, and how many posts it has. | |
| `position_changes` | Its planned number of `positions`, from each `from_month` on. | No changes |
| `pay_steps` | Yearly pay at each step, from low to high. | |
| `months_per_step` | Time in the grade between one step and the next. | 12 |
| `budget_pay` | What the budget allows each position for a year. | The middle step |
| `pay_rises` | The `percent` by which its steps and its `budget_pay` go up, at each `from_month`. | No rises |
| `min_months_in_grade` | The time to serve here before a promotion. | 0 |
| `percent_from_within` | The share of its openings that go to the grade below. | 0 |
| `months_to_promote` | The delay from an opening until that promotion. | No delay |
| `months_to_offer` | The delay from an opening until an outsider accepts an offer. | |
| `months_to_start` | The delay from then until they start. | |
| `leaving` | Its own leaving rates. | The plan's |

A delay is written `{"min": 1, "max": 3}`, and each whole number of months in it is equally likely.
[NOTES.md](NOTES.md) has the model's other assumptions.

## Fixed terms
A grade has a fixed term if its leaving rate first reaches 100% after year 0:

    "leaving": [{"from_year": 0, "percent": 0}, {"from_year": 3, "percent": 100}]

For any `settling_years` above 0, it reaches month 1 with its posts spread evenly through their cycle of
service, search and notice. With 2 months to an offer and 1 to a start, each of these posts turns over
every 40 months. So of 1,000, about 25 have an offer due in each month, and about 75 are empty. A term
runs from joining the company, so grades that are joined by promotions are spread together.

These limits remain:
- **With `settling_years` of 0,** every post begins as held. That leaves a wave of empty posts which
  comes round in every cycle, and can make "Freeze saves" several times too low.
- **A rate just under 100% is no fixed term,** and nor is 100% from year 0. Those begin with every post
  held too, so a wave can outlast settling. With 99.99% in place of 100%, a three-month freeze of those
  posts, at 60,000 each, saves 795 thousand after 39 years and 625 after 41. To check such a plan, try a
  year more and a year less of settling.
- **The spread is even on average.** Each trial draws its own, so one trial's months differ by chance.
- **Where promotions join grades of only a few posts,** the spread is close but not exact. With 4 posts in
  one grade and 2 in the next, the mean number that are empty moves by about 10% through the cycle.
- **Nobody begins with over 1,000 years of service,** so a longer term isn't spread over its whole length.
- **Pay steps and chains still need settling.** It begins as if each promotion had been to the lowest
  step, and each empty post had begun its own chain.

## Adding and cutting positions
[examples/reorganization.json](examples/reorganization.json) is the example with more Specialists and
fewer Managers:

    {"name": "Specialist", "positions": 2800,
     "position_changes": [{"from_month": 4, "positions": 3000}, {"from_month": 16, "positions": 3100}], ...},
    {"name": "Manager", "positions": 950,
     "position_changes": [{"from_month": 4, "positions": 750}], ...}

The months must go up, from 1 to the plan's `months`, and the numbers are whole, and can be 0.
Until its first change, and during settling, a grade's planned number is its `positions`. Changes take
effect after the month's starts and departures, and before any promotion or offer.

- **A new post** opens in that month, and is filled like any other. A freeze blocks only its outside
  offer. It begins a chain, which counts under its grade.
- **A cut** costs nobody their job or their accepted offer. It first closes the posts that have neither,
  the most recently opened first, with ties by lot.
- **Posts awaiting closure** are any that are still above the planned number. While a grade has some, it
  makes no offer and takes nobody by promotion, and each post that's vacated there closes at once. A
  later rise in positions takes them back before it adds new ones.
- **A closed post** isn't empty and costs nothing, and the table of chains leaves out its chain.

So a cut saves money only as people go. Each month's budget is that month's planned numbers, and a line
under it shows what the posts awaiting closure add, at their `budget_pay`:

    Why spending differs from the budget, in millions
    Mean over the whole period              No freeze  With freeze
    Budget, with every post filled           1,940.03     1,940.03
    Posts awaiting closure                      13.41        13.43
    Empty: waiting for a promotion             -10.86       -10.78
    ...
    Wage cost                                1,930.67     1,908.98

A plan with a change also gets a table of "Posts awaiting closure in the last month", and the measure
`awaiting_closure` in its CSV. Its chains are listed by "Opening in", and a line under that table says
"Chains that end in a closed post are left out." So a cut in one grade lowers the counts of the grades
above it too. The heading, the "Positions" column and the unit of money still go by `positions`.

Room for the posts that a plan adds is set aside before settling, so they take about as much time and
memory as if they'd been there all along. A million positions that go from half that to one and a half
million and back every two months take a minute and 1.2 GB for 4 trials.

## Pay rises
Each grade can have its own pay awards:

    {"name": "Associate", "pay_steps": [48000, 50000, 52000, 54000, 56000],
     "pay_rises": [{"from_month": 13, "percent": 3}, {"from_month": 25, "percent": 2.75}], ...}

A rise raises each of the grade's steps, and its `budget_pay`, from the start of its month and before
anything else happens. Rises compound, and after each one every yearly amount is rounded to the nearest
cent, with a half going up. So the lowest step here pays 49,440 from month 13, and 50,799.60 from month
25. Settling has no rises.

- **Everyone in the grade gets it at once.** They keep their step, and the date of their next one.
- **A promotion** is to the lowest step that's a raise, going by that month's pay and that month's steps.
  So a rise in just one of the two grades can change the step.
- **The budget,** and each reason why spending differs from it, go by each month's `budget_pay`. The
  unit of money goes by the budget before any rise.
- **Only money changes.** With the same seed and trials, the same people leave, are hired and are
  promoted in the same months. If every grade of the example gets 3% in months 13 and 25, year 3's
  wage cost goes up by 39 million.

The months must go up, from 1 to the plan's `months`. A percent is above 0 and at most 100, with at most
two decimal places, and no step or `budget_pay` may rise above a trillion. An empty list means no rises.

**No promotion may cut pay.** So a plan is also refused if, in any month, rises leave a grade's top step
above that of the next grade up, unless that grade's `percent_from_within` is 0. The message gives the
grades and the month. To mend it, raise the higher grade by then too, or give it a higher top step.

## What's proved, and what's tested
### Proved
**People and posts,** in settling and in the projection:
- Headcount changes by exactly hires minus departures. Hires are just the people who weren't there
  before, and departures just those who are gone.
- A position holds at most one person, and nobody holds two.
- Nobody gains time in the company or in a grade that they haven't served, or loses time that they have,
  except that a promotion restarts their time in the grade.
- An outsider begins on the lowest step, and their time runs from the month in which they start.
- Nobody is promoted before serving the plan's minimum time in grade, and a promotion is by one grade.
- Nobody leaves except by a random draw that goes by their time in the company. That the draw uses the
  right leaving rate is only tested.

**The freeze:**
- No outside offer is made during a freeze. Offers are blocked in just the plan's frozen months, and
  only in the scenario with the freeze.
- Whoever has accepted an offer starts in the agreed month. A frozen month has no other hires.
- The count of chains that are still blocked at the end has one for each post whose outside offer is due
  and not made. Tracing each back to the grade that began it, and its part in "Months with freeze", are
  only tested.

**Adding and cutting positions:**
- Each month, a grade's held and empty posts add up to the plan's number for that month plus those
  awaiting closure.
- A change of positions costs nobody their job or their accepted offer.
- A grade has posts awaiting closure only if each of its posts has a holder or an accepted offer. While
  it has any, it gets no offer, no promotion into it and no new post.
- A cut closes the most recently opened posts first. Recording when each opened, and the lot for ties,
  are only tested.

**Pay:**
- Each month's pay steps are the plan's, after just the rises up to that month. Rises compound, and each
  is rounded to a cent with a half going up.
- A grade's budgeted pay rises in the same way. That it starts from your `budget_pay`, or else from the
  middle step, is only tested.
- A promotion never cuts pay, whatever rises the two grades have had. It's to the lowest step that's a
  raise in that month, or to the top step if none is.
- People go up a step for each `months_per_step`, as far as the top, and no rise moves those dates.

**Trials:**
- A trial's workforce settles for the plan's `settling_years`, with no freeze, and both scenarios begin
  from that workforce.
- A trial's results depend only on the plan, the seed and the trial's number, and the report and the CSV
  are made from those results. That `--seed` and `--trials` are obeyed is only tested.

**A plan that's accepted** has none of these mistakes. Reading the JSON, and that a good plan is
accepted, are only tested.
- It has no grades, two grades of one name, or a lowest grade that's filled from within.
- A grade's top step is below that of the grade beneath, before any rise. Or, in a grade that's filled
  from within, it's below it in any month.
- The freeze, a change of positions or a pay rise begins after the last month.
- A rise takes pay above a trillion.
- The grades' largest planned numbers add up to more than ten million.

**The report:** the budget and the reasons for the gap, once rounded, add up exactly to the "Wage cost"
below them. To make that so, a reason may be rounded the other way in its last digit.

**Where the proofs stop:**
- No printed figure is proved to be right. Adding up wages, the budget and each reason for the gap,
  following and timing chains, the CSV's headcount, and all ranges and printing are only tested.
- The proofs would hold if nobody ever left, was promoted or got an offer. Tests cover that those things
  happen, and after the plan's delays.
- They don't rule out a crash, and they assume that running trials in parallel changes no result.
- Some cover only the ways in which the workforce is changed today. New code in src/roster.stet could get
  around them if it isn't a method of `Roster`, so that needs review.

### Only tested
- On generated plans: that only a freeze keeps a post open once it's due to be filled, that a post has
  the same luck in both scenarios, in who leaves it and in how it's filled, and that wages and empty
  posts agree with a plain count. Printed wage costs are tested with pay from a cent to a trillion.
  The share filled from within counts just the offers that were made, or that lifting the freeze lets
  out. Each plan is tried with and without changes of positions, and some have fixed terms.
- On generated plans with changes: how many posts close, are taken back and are added in each month,
  the counts of those awaiting closure, and that the months before the first change go as with none.
- On generated plans with pay rises: that who leaves, is hired or is promoted, and when, is as with none,
  and so is every cost before the first. Wages and each reason for the gap agree with a plain count.
- Against what chance predicts: leaving rates, delays, promotion by lot, and the share filled from
  within, with and without a freeze.
- Fixed terms: that posts are spread through their cycle, against cases worked by hand. On generated
  plans of up to three grades, with 1 to 3 years of settling, no month has more departures or empty posts
  than chance allows.
- Against cases worked by hand: the length of settling, and the figures in the report and the CSV,
  including their percentiles and means.
- That time to promotion has settled after 40 years: for the example's Managers and Directors, and for
  a clerk who is promoted at any fixed interval of up to 40 years.
- That a seed repeats the printed report, and the exit codes.
- Drift, on three versions of the example at a tenth of its size. Wages in years 1 and 10 are within
  0.3% with its own rates or with 30% leaving, and within 0.5% with the long careers above. Nothing
  limits the drift of other plans, or any other time to promotion.

### Checked at run time
A departure is from a held post, and an offer or a promotion is into an open one. A cut closes only an
open post, and a new post has room, in a grade with none awaiting closure. Numbers don't overflow, and
indexes are in range. If one of these fails, the program stops.

# Payroll Vacancy Chains

Projects a payroll by simulating departures, promotions and the chains of vacancies that they open.
Each trial invents a workforce that matches your plan, and advances it monthly, once with a hiring
freeze and once without. The report gives ranges for wage cost, empty posts and time to promotion,
and shows why spending differs from the budget.

    stet release -o out/payroll                      # builds it
    out/payroll examples/company.json                # 200 trials, with seed 1
    out/payroll examples/company.json --trials 1000 --seed 7
    out/payroll examples/company.json --monthly      # each month's ranges, as CSV

Part of the example's report:

    Why spending differs from the budget, in millions
    Mean over the whole period              No freeze  With freeze
    Budget, with every post filled           1,945.38     1,945.38
    Empty: waiting for a promotion             -11.79       -11.68
    Empty: searching outside                   -30.67       -30.09
    Empty: offer blocked by the freeze           0.00       -21.54
    Empty: offer accepted, not yet started     -14.01       -13.78
    Pay above or below the budgeted rate        31.60        32.67
    Wage cost                                1,920.51     1,900.96

In the table of vacancy chains, "Months with freeze" includes the chains whose offers are still blocked
when the projection ends. Each lasts until its outsider will start, after the freeze.

The invented workforce settles for 40 years before month 1, unless the plan gives `settling_years`.
**Forty years isn't always enough, and time to promotion suffers most.** It's enough for the example.
But with only 3% leaving a year in every grade, its Associates get about 285 months, against about 302
after 200 years. These are medians in months, from 400 trials with no freeze:

| Leaving | `settling_years` | Associate | Specialist | Manager | Director |
|-|-|-|-|-|-|
| The example's | 20 | 101 | 111 | 126 | 122 |
| | 40 | 102 | 107 | 112 | 107 |
| | 200 | 102 | 107 | 112 | 110 |
| 3% a year | 20 | 264 | 277 | 293 | 297 |
| | 40 | 285 | 303 | 327 | 322 |
| | 200 | 303 | 324 | 355 | 351 |

**To check your own plan,** run it again with `"settling_years": 200`, and compare the times to
promotion and the wage costs. If they move by more than they do with another `--seed`, keep raising the
field until they stop, and use that value. A grade with few promotions needs more `--trials` to tell.

Costs can drift too, even with no freeze. After 40 years of settling, the example's yearly wage cost
moves by less than 0.05% over ten years, as it does with 4% leaving a year and 100% from year 30. With
0.1% leaving and 20 years between steps, it rises by 1.6%, from 652 to 663 million. To see your own
plan's drift, project 120 months and read down the "No freeze" column.

On four cores, 200 trials take about 4 seconds for 10,000 positions, and a minute for 100,000. A million
positions take nearly two minutes and 400 MB for 20 trials. Most of that is settling, so the example
takes 2.5 seconds with 20 years of it, 18 with 200 and 83 with 1,000.

The exit code is 1 for a mistake in the plan, 2 for a bad command line or a file that can't be read, and
3 if the output couldn't be written. If the output's reader goes away, as with `| head`, it's 141.

## The plan
A plan is JSON, in a file or on standard input (`-`). Start from [the example](examples/company.json).

| Field | Meaning |
|-|-|
| `months` | How far to project. The first month is 1. |
| `settling_years` | How long each trial's workforce runs, with no freeze, before month 1. It's a whole number from 0 to 1,000, and 40 if it's left out. |
| `freeze` | Its `first_month`, and how many `months` it lasts. |
| `leaving` | The `percent` who leave in a year, from each `from_year` of service on, beginning at 0. |
| `grades` | The grades from lowest to highest, each with the fields below. |

| A grade's field | Meaning | Default |
|-|-|-|
| `name`, `positions` | Its name, and how many posts it has. | |
| `pay_steps` | Yearly pay at each step, from low to high. | |
| `months_per_step` | Time in the grade between one step and the next. | 12 |
| `budget_pay` | What the budget allows each position for a year. | The middle step |
| `min_months_in_grade` | The time to serve here before a promotion. | 0 |
| `percent_from_within` | The share of its openings that go to the grade below. | 0 |
| `months_to_promote` | The delay from an opening until that promotion. | No delay |
| `months_to_offer` | The delay from an opening until an outsider accepts an offer. | |
| `months_to_start` | The delay from then until they start. | |
| `leaving` | Its own leaving rates. | The plan's |

A delay is written `{"min": 1, "max": 3}`, and each whole number of months in it is equally likely.
[NOTES.md](NOTES.md) has the model's other assumptions.

## What's proved, and what's tested
### Proved
For every function that changes the roster of who holds each post, in settling and in the projection:
- Nobody gains time in the company or in a grade that they haven't served, or loses time that they have.
  A newcomer's times run from the month in which they start. A promotion restarts the time in grade from
  its own month, and keeps the time in the company. Whoever stays in a grade keeps both.
- Nobody who was there when the month began, or had agreed to start in it, is in a higher grade without
  having served the minimum of the grade that they left.

Those compare the roster with a snapshot from the month's start, and only review keeps a plain function
from replacing that. Even if one did, the step that runs a month is proved to end with true dates.

For each of the roster's methods. Nothing else changes a roster today, but only review keeps a plain
function in its module from doing so, within the rules above.
- Headcount changes by exactly hires minus departures. Hires are just the people who weren't there
  before, and departures just those who are gone.
- A position holds at most one person, and nobody holds two.
- An outsider begins on the lowest step, and their time in the company and the grade runs from then.
- Nobody is promoted before serving the minimum time in grade, or by more than one grade at once.
  A promotion restarts their time in the grade, and not in the company.
- No outside offer is made during a freeze, and the roster refuses none at any other time.
- Whoever has accepted an offer starts in the agreed month.

For the run that the command makes, from the plan as it was read to each trial's totals:
- The minimums are the plan's. Offers are blocked in just the plan's frozen months, and only in the
  scenario with the freeze.
- Across the whole step that runs a month, an accepted offer stands until its start. A frozen month
  adds no accepted offer, and counts just as many hires as had agreed to start in it.
- Each grade has the plan's number of positions.
- A trial's workforce settles for 12 months for each of the plan's `settling_years`, with no freeze.
- A trial's two scenarios begin from the same workforce. Their totals depend only on the plan, the seed
  and the trial's number, and those totals are what the report and the CSV are given.
- In each trial, a month's headcount is the last month's plus its hires and minus its departures.
- A promotion is to the lowest step that's a raise, or to the top step if none is, and never cuts pay.
  From there, pay goes up a step for each `months_per_step`, as far as the top. Adding it up into wage
  cost is only tested.
- Nobody leaves unless a draw at their time in the company says so. The chance of that is only tested.
- The count of blocked chains at the end takes in every post whose outside offer is due and not made,
  and no other, once each and under the grade that began its chain. Carrying that count into "Months
  with freeze" is only tested, as are those chains' lengths, and that they change no other figure.

And on either side of the run:
- A plan that's accepted has a grade, no two grades of one name, no lowest grade that's filled from
  within, no top step below that of the grade beneath, and a freeze that begins within the projection.
  Reading the JSON, and that a good plan is accepted, are only tested.
- The rounded budget and reasons for the gap add up exactly to the rounded "Wage cost" below them.
  Printing them, and that this total is the wages that were paid, are only tested.

The proofs assume that parallel trials give a plain loop's results. They don't rule out a crash, and
they'd hold if nobody ever left, was promoted or got an offer. Tests cover that those things happen.

### Only tested
- On generated plans: that only a freeze keeps a post open once it's due to be filled, that a post has
  the same luck in both scenarios, in who leaves it and in how it's filled, and that wages and empty
  posts agree with a plain count. Printed wage costs are tested with pay from a cent to a trillion.
- Against what chance predicts: leaving rates, delays, promotion by lot, and the share filled from
  within, with and without a freeze.
- Against cases worked by hand: the length of settling, and the figures in the report and the CSV,
  including their percentiles and means.
- That time to promotion has settled after 40 years: for the example's Managers and Directors, and for
  a clerk who is promoted at any fixed interval of up to 40 years.
- That a seed repeats the printed report, and the exit codes.
- Drift, on three versions of the example at a tenth of its size. Wages in years 1 and 10 are within
  0.3% with its own rates or with 30% leaving, and within 0.5% with the long careers above. Nothing
  limits the drift of other plans, or any other time to promotion.

### Checked at run time
A departure is from a held post, and an offer or a promotion is into an open one. Numbers don't
overflow, and indexes are in range. If one of these fails, the program stops.

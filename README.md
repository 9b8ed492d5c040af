# Payroll Vacancy Chains

Projects a payroll by simulating departures, promotions and the chains of vacancies that they open.
Each trial invents a workforce that matches your plan, and advances it monthly, once with a hiring
freeze and once without. The report gives ranges for wage cost, empty posts and time to promotion,
and shows why spending differs from the budget.

    stet release -o out/payroll                      # builds it
    out/payroll examples/company.json                # 200 trials, with seed 1
    out/payroll examples/company.json --trials 1000 --seed 7
    out/payroll examples/company.json --monthly      # each month's ranges, as CSV

Part of the example's report:

    Why spending differs from the budget, in millions
    Mean over the whole period              No freeze  With freeze
    Budget, with every post filled           1,945.38     1,945.38
    Empty: waiting for a promotion             -11.68       -11.59
    Empty: searching outside                   -30.66       -30.06
    Empty: offer blocked by the freeze           0.00       -21.58
    Empty: offer accepted, not yet started     -14.01       -13.73
    Pay above or below the budgeted rate        32.22        33.28
    Wage cost                                1,921.25     1,901.70

In the table of vacancy chains, "Months with freeze" includes the chains whose offers are still blocked
when the projection ends. Each lasts until its outsider will start, after the freeze.

On four cores, 200 trials take about 3 seconds for 10,000 positions, and 35 for 100,000. A million
positions take a minute and 400 MB for 20 trials. The exit code is 1 for a mistake in the plan, 2 for
a bad command line or a file that can't be read, and 3 if the output couldn't be written.

## The plan
A plan is JSON, in a file or on standard input (`-`). Start from [the example](examples/company.json).

| Field | Meaning |
|-|-|
| `months` | How far to project. The first month is 1. |
| `freeze` | Its `first_month`, and how many `months` it lasts. |
| `leaving` | The `percent` who leave in a year, from each `from_year` of service on, beginning at 0. |
| `grades` | The grades from lowest to highest, each with the fields below. |

| A grade's field | Meaning | Default |
|-|-|-|
| `name`, `positions` | Its name, and how many posts it has. | |
| `pay_steps` | Yearly pay at each step, from low to high. | |
| `months_per_step` | Time in the grade between one step and the next. | 12 |
| `budget_pay` | What the budget allows each position for a year. | The middle step |
| `min_months_in_grade` | The time to serve here before a promotion. | 0 |
| `percent_from_within` | The share of its openings that go to the grade below. | 0 |
| `months_to_promote` | The delay from an opening until that promotion. | No delay |
| `months_to_offer` | The delay from an opening until an outsider accepts an offer. | |
| `months_to_start` | The delay from then until they start. | |
| `leaving` | Its own leaving rates. | The plan's |

A delay is written `{"min": 1, "max": 3}`, and each whole number of months in it is equally likely.
[NOTES.md](NOTES.md) has the model's other assumptions.

## What's proved, and what's tested
These are proved for every change to the roster of who holds each post:
- Headcount changes by exactly hires minus departures.
- A position holds at most one person, and nobody holds two.
- Nobody is promoted before serving the minimum time in grade, or by more than one grade at once.
- No outside offer is made during a freeze, and the roster refuses none at any other time.
- Whoever has accepted an offer starts in the agreed month.

Handing the plan's minimums and freeze to the roster is only tested, by an audit that follows each
person through generated plans. The audit also tests that no promotion cuts pay, and that only a
freeze keeps a post open once it's due to be filled.

The count of blocked chains at the end of a projection is proved to take in every post whose outside
offer is due and not made, and no other, once each and under the grade that began its chain. Carrying
that count into "Months with freeze" is only tested, as are those chains' lengths, and that they change
no other figure.

The rest is only tested: reading plans, the rates and delays (against long-run averages from theory),
that the invented workforce doesn't drift, the report's figures (against cases worked by hand), that
the reasons for the budget gap add up, and that a seed repeats its report. That a departure is from a
held post, and an offer or a promotion is into an open one, is checked at run time.

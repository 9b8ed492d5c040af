# Payroll Vacancy Chains

This command helps a payroll planner see what a workforce will really cost, why that differs from the
budgeted headcount, and what a hiring freeze would save. You give it a plan, which lists your grades,
their pay, how often people leave and how their posts are filled. It reports ranges for wage cost, empty
posts and time to promotion.

When a senior person leaves, their post often goes to someone from the grade below. That opens a second
post, which may be filled by another promotion, and so on until an outsider is hired. This is a **vacancy
chain**. One departure can open five jobs in turn, and each one stands empty and unpaid for a while. A
freeze blocks only the outside offer at the chain's end.

The program needs no list of your staff. In each **trial** it invents a workforce that matches your plan,
and lets it **settle** by running the plan for 40 years, so that month 1 begins with some posts empty and
some offers accepted. It then advances that workforce month by month in two **scenarios**, one with the
freeze and one without. The report sums up many trials.

## Running it
Build the program in this folder, and run it on a plan:

    stet release -o out/payroll
    out/payroll examples/office.json

That plan has 400 clerks and 100 leads, of whom 15% leave in a year. Three in four of the leads' openings
go to a clerk, and hiring is frozen in months 4 to 6:

    {"months": 12, "freeze": {"first_month": 4, "months": 3},
     "leaving": [{"from_year": 0, "percent": 15}],
     "grades": [
       {"name": "Clerk", "positions": 400, "pay_steps": [30000, 33000, 36000],
        "min_months_in_grade": 12,
        "months_to_offer": {"min": 1, "max": 2}, "months_to_start": {"min": 1, "max": 1}},
       {"name": "Lead", "positions": 100, "pay_steps": [48000],
        "percent_from_within": 75, "months_to_promote": {"min": 1, "max": 2},
        "months_to_offer": {"min": 2, "max": 4}, "months_to_start": {"min": 1, "max": 3}}]}

It prints this report:

    500 positions over 12 months, with a freeze in months 4 to 6.
    From 200 trials with seed 1. A range is the median (10th to 90th percentile).

    Wage cost, in thousands
    Period  Budget                  No freeze                With freeze    Freeze saves
    Year 1  18,000  17,916 (17,809 to 18,036)  17,812 (17,682 to 17,951)  95 (65 to 133)

    Why spending differs from the budget, in thousands
    Mean over the whole period              No freeze  With freeze
    Budget, with every post filled             18,000       18,000
    Empty: waiting for a promotion                -73          -72
    Empty: searching outside                     -350         -349
    Empty: offer blocked by the freeze              0         -110
    Empty: offer accepted, not yet started       -234         -233
    Pay above or below the budgeted rate          570          580
    Wage cost                                  17,913       17,816
    Jobs opened by promotions make up 82 of the empty posts' pay, or 98 with the freeze.

    Empty posts in an average month
    Grade                    Positions            No freeze          With freeze
    Clerk                          400  15.3 (13.4 to 17.4)  18.3 (15.5 to 21.1)
    Lead                           100     3.1 (2.1 to 4.2)     3.3 (2.3 to 4.5)
    All grades                     500  18.4 (16.1 to 20.8)  21.6 (18.7 to 24.8)
    All, in the worst month        500  24.0 (21.0 to 29.0)  37.0 (30.0 to 46.1)

    Time to promotion: average months in grade, among those promoted
    From   Minimum            No freeze          With freeze
    Clerk       12  71.7 (49.7 to 98.3)  71.7 (50.1 to 99.2)

    Percent of jobs filled from within
    Grade  Planned  No freeze  With freeze
    Lead      75.0       75.0         75.0

    Vacancy chains, until an outsider starts (means, with no freeze unless it says so)
    Departure from  Chains  Jobs opened  Most jobs  Months  Months with freeze
    Clerk             61.7          1.0          1     2.5                 3.0
    Lead              15.9          1.7          2     4.3                 4.8

[examples/company.json](examples/company.json) is a fuller plan, with 10,000 positions in five grades. The
rest of this page calls it "the example". A run has 200 trials with seed 1 unless you choose others, and
the same choices always give the same report. With `--monthly`, you get each month's ranges as CSV instead.

    out/payroll examples/company.json --trials 1000 --seed 7
    out/payroll examples/company.json --monthly

The exit code is 1 for a mistake in the plan, 2 for a bad command line or a file that can't be read, and
3 if the output couldn't be written. If the output's reader goes away, as with `| head`, it's 141.

## Reading the report
A figure such as "95 (65 to 133)" is a range. The first number is the median of the trials, and eight trials
in ten fall between the other two. Each trial invents its own workforce, so a range includes not knowing
today's staff. The report says "none" where there's nothing to average.

- **Wage cost** compares what's paid with the budget, which is each month's planned posts, all filled, at
  that month's `budget_pay`. "Freeze saves" is the range of the differences within trials, so it needn't
  equal the difference of the two medians. It can be below zero, as a freeze changes who is there.
- **Why spending differs from the budget** is a sum to read downward. It starts from the budget, takes off
  the pay of empty posts by why they were empty, and adds what people earn above or below the budgeted
  rate. These are means, so its last line can differ a little from the median above.
- **Empty posts** counts the posts that have nobody in them, even if an outsider has accepted an offer.
- **Time to promotion** says how long those who were promoted had served in their grade.
- **Percent of jobs filled from within** compares the share that you planned with what happened. An offer
  that the freeze still blocks when the projection ends counts as an outside job, in the grade of its post.
- **Vacancy chains** has a row for the grade where each chain began. It gives the number of chains in a
  trial, the jobs that one opens on average and at most, and the months until its outsider starts. "Months
  with freeze" includes the chains whose offers are still blocked when the projection ends. Each of those
  lasts until its outsider will start, after the freeze.

Before you rely on the figures for your own plan, [check that its workforce has settled](#settling).

## The plan
A plan is JSON, in a file or on standard input (`-`). Start from [the example](examples/company.json).

| Field | Meaning |
|-|-|
| `months` | How far to project. The first month is 1. |
| `settling_years` | How long each trial's workforce runs, with no freeze, before month 1. It's a whole number from 0 to 1,000, and 40 if it's left out. |
| `freeze` | Its `first_month`, and how many `months` it lasts. |
| `leaving` | The `percent` who leave in a year, from each `from_year` of service on, beginning at 0. |
| `grades` | The grades from lowest to highest, each with the fields below. |

| A grade's field | Meaning | Default |
|-|-|-|
| `name`, `positions` | Its name, and how many posts it has. | |
| `position_changes` | Its planned number of `positions`, from each `from_month` on. | No changes |
| `pay_steps` | Yearly pay at each step, from low to high. | |
| `months_per_step` | Time in the grade between one step and the next. | 12 |
| `budget_pay` | What the budget allows each position for a year. | The middle step |
| `pay_rises` | The `percent` by which its steps and its `budget_pay` go up, at each `from_month`. | No rises |
| `min_months_in_grade` | The time to serve here before a promotion. | 0 |
| `percent_from_within` | The share of its openings that go to the grade below. | 0 |
| `months_to_promote` | The delay from an opening until that promotion. | No delay |
| `months_to_offer` | The delay from an opening until an outsider accepts an offer. | |
| `months_to_start` | The delay from then until they start. | |
| `leaving` | Its own leaving rates. | The plan's |

A delay is written `{"min": 1, "max": 3}`, and each whole number of months in it is equally likely.
[NOTES.md](NOTES.md) has the model's other assumptions.

## Fixed terms
A grade has a fixed term if its leaving rate first reaches 100% after year 0:

    "leaving": [{"from_year": 0, "percent": 0}, {"from_year": 3, "percent": 100}]

For any `settling_years` above 0, it reaches month 1 with its posts spread evenly through their cycle of
service, search and notice. With 2 months to an offer and 1 to a start, each of these posts turns over
every 40 months. So of 1,000, about 25 have an offer due in each month, and about 75 are empty. A term
runs from joining the company, so grades that are joined by promotions are spread together.

[The limits of that spread](#the-spread-of-fixed-terms) are listed below.

## Adding and cutting positions
[examples/reorganization.json](examples/reorganization.json) is the example with more Specialists and
fewer Managers:

    {"name": "Specialist", "positions": 2800,
     "position_changes": [{"from_month": 4, "positions": 3000}, {"from_month": 16, "positions": 3100}], ...},
    {"name": "Manager", "positions": 950,
     "position_changes": [{"from_month": 4, "positions": 750}], ...}

The months must go up, from 1 to the plan's `months`, and the numbers are whole, and can be 0.
Until its first change, and during settling, a grade's planned number is its `positions`. Changes take
effect after the month's starts and departures, and before any promotion or offer.

- **A new post** opens in that month, and is filled like any other. A freeze blocks only its outside
  offer. It begins a chain, which counts under its grade.
- **A cut** costs nobody their job or their accepted offer. It first closes the posts that have neither,
  the most recently opened first, with ties by lot.
- **Posts awaiting closure** are any that are still above the planned number. While a grade has some, it
  makes no offer and takes nobody by promotion, and each post that's vacated there closes at once. A
  later rise in positions takes them back before it adds new ones.
- **A closed post** isn't empty and costs nothing, and the table of chains leaves out its chain.

So a cut saves money only as people go. Each month's budget is that month's planned numbers, and a line
under it shows what the posts awaiting closure add, at their `budget_pay`:

    Why spending differs from the budget, in millions
    Mean over the whole period              No freeze  With freeze
    Budget, with every post filled           1,940.03     1,940.03
    Posts awaiting closure                      13.41        13.43
    Empty: waiting for a promotion             -10.86       -10.78
    ...
    Wage cost                                1,930.67     1,908.98

A plan with a change also gets a table of "Posts awaiting closure in the last month", and the measure
`awaiting_closure` in its CSV. Its chains are listed by "Opening in", and a line under that table says
"Chains that end in a closed post are left out." So a cut in one grade lowers the counts of the grades
above it too. The heading, the "Positions" column and the unit of money still go by `positions`.

## Pay rises
Each grade can have its own pay awards:

    {"name": "Associate", "pay_steps": [48000, 50000, 52000, 54000, 56000],
     "pay_rises": [{"from_month": 13, "percent": 3}, {"from_month": 25, "percent": 2.75}], ...}

A rise raises each of the grade's steps, and its `budget_pay`, from the start of its month and before
anything else happens. Rises compound, and after each one every yearly amount is rounded to the nearest
cent, with a half going up. So the lowest step here pays 49,440 from month 13, and 50,799.60 from month
25. Settling has no rises.

- **Everyone in the grade gets it at once.** They keep their step, and the date of their next one.
- **A promotion** is to the lowest step that's a raise, going by that month's pay and that month's steps.
  So a rise in just one of the two grades can change the step.
- **The budget,** and each reason why spending differs from it, go by each month's `budget_pay`. The
  unit of money goes by the budget before any rise.
- **Only money changes.** With the same seed and trials, the same people leave, are hired and are
  promoted in the same months. If every grade of the example gets 3% in months 13 and 25, year 3's
  wage cost goes up by 39 million.

The months must go up, from 1 to the plan's `months`. A percent is above 0 and at most 100, with at most
two decimal places, and no step or `budget_pay` may rise above a trillion. An empty list means no rises.

**No promotion may cut pay.** So a plan is also refused if, in any month, rises leave a grade's top step
above that of the next grade up, unless that grade's `percent_from_within` is 0. The message gives the
grades and the month. To mend it, raise the higher grade by then too, or give it a higher top step.

## What's proved, and what's tested
The program is written in Stet, whose compiler proves claims about the code. What's proved holds for every
plan and every seed. What's only tested has been tried on some of them. In short, the rules listed next are
proved, and the figures that are printed are only tested. To check both, run
`stet prove --thorough` and then `stet test --thorough --scripts`.

### Proved
**People and posts,** in settling and in the projection:
- Headcount changes by exactly hires minus departures. Hires are just the people who weren't there
  before, and departures just those who are gone.
- A position holds at most one person, and nobody holds two.
- Nobody gains time in the company or in a grade that they haven't served, or loses time that they have,
  except that a promotion restarts their time in the grade.
- An outsider begins on the lowest step, and their time runs from the month in which they start.
- Nobody is promoted before serving the plan's minimum time in grade, and a promotion is by one grade.
- Nobody leaves except by a random draw that goes by their time in the company. That the draw uses the
  right leaving rate is only tested.

**The freeze:**
- No outside offer is made during a freeze. Offers are blocked in just the plan's frozen months, and
  only in the scenario with the freeze.
- Whoever has accepted an offer starts in the agreed month. A frozen month has no other hires.
- The count of chains that are still blocked at the end has one for each post whose outside offer is due
  and not made. Tracing each back to the grade that began it, and its part in "Months with freeze", are
  only tested.

**Adding and cutting positions:**
- Each month, a grade's held and empty posts add up to the plan's number for that month plus those
  awaiting closure.
- A change of positions costs nobody their job or their accepted offer.
- A grade has posts awaiting closure only if each of its posts has a holder or an accepted offer. While
  it has any, it gets no offer, no promotion into it and no new post.
- A cut closes the most recently opened posts first. Recording when each opened, and the lot for ties,
  are only tested.

**Pay:**
- Each month's pay steps are the plan's, after just the rises up to that month. Rises compound, and each
  is rounded to a cent with a half going up.
- A grade's budgeted pay rises in the same way. That it starts from your `budget_pay`, or else from the
  middle step, is only tested.
- A promotion never cuts pay, whatever rises the two grades have had. It's to the lowest step that's a
  raise in that month, or to the top step if none is.
- People go up a step for each `months_per_step`, as far as the top, and no rise moves those dates.

**Trials:**
- A trial's workforce settles for the plan's `settling_years`, with no freeze, and both scenarios begin
  from that workforce.
- A trial's results depend only on the plan, the seed and the trial's number, and the report and the CSV
  are made from those results. That `--seed` and `--trials` are obeyed is only tested.

**Every plan that's accepted** keeps these rules. Reading the JSON, and that a good plan is accepted, are
only tested.
- It has at least one grade, no two grades share a name, and its lowest grade isn't filled from within.
- Before any rise, each grade's top step pays at least as much as that of the grade beneath. In a grade
  that's filled from within, it does so in every month.
- The freeze, each change of positions and each pay rise begin by the last month.
- No rise takes pay above a trillion.
- The grades' largest planned numbers add up to at most ten million.

**The report:** the budget and the reasons for the gap, once rounded, add up exactly to the "Wage cost"
below them. To make that so, a reason may be rounded the other way in its last digit.

**Where the proofs stop:**
- No printed figure is proved to be right. Adding up wages, the budget and each reason for the gap,
  following and timing chains, the CSV's headcount, and all ranges and printing are only tested.
- The proofs would hold if nobody ever left, was promoted or got an offer. Tests cover that those things
  happen, and after the plan's delays.
- They don't rule out a crash, and they assume that running trials in parallel changes no result.
- Some cover only the ways in which the workforce is changed today. New code in src/roster.stet could get
  around them if it isn't a method of `Roster`, so that needs review.

### Only tested
- Tests on generated plans check that only a freeze keeps a post open once it's due to be filled, that a
  post has the same luck in both scenarios, in who leaves it and in how it's filled, and that wages and
  empty posts agree with a plain count. Printed wage costs are tested with pay from a cent to a trillion.
  The share filled from within counts just the offers that were made, or that lifting the freeze lets
  out. Each plan is tried with and without changes of positions, and some have fixed terms.
- With changes, they check how many posts close, are taken back and are added in each month, the counts
  of those awaiting closure, and that the months before the first change go as with none.
- With pay rises, they check that who leaves, is hired or is promoted, and when, is as with none, and so
  is every cost before the first. Wages and each reason for the gap agree with a plain count.
- Leaving rates, delays, promotion by lot and the share filled from within are compared with what chance
  predicts, with and without a freeze.
- The spread of a fixed term's posts through their cycle is compared with cases worked by hand. On
  generated plans of up to three grades, with 1 to 3 years of settling, no month has more departures or
  empty posts than chance allows.
- Cases worked by hand also check the length of settling, and the figures in the report and the CSV,
  including their percentiles and means.
- Time to promotion is tested to have settled after 40 years for the example's Managers and Directors,
  and for a clerk who is promoted at any fixed interval of up to 40 years.
- Tests check the exit codes, which of a plan's mistakes is named first, and that a seed repeats its
  report. They also compare whole reports with recorded ones, including the one on this page.
- Drift is tested on four versions of the example at a tenth of its size. Wages in years 1 and 10 are
  within 0.3% with its own rates or with 30% leaving. They're within 0.5% with 4% leaving until year 30,
  and then either 99.99% or 100%. Nothing limits the drift of other plans, or any other time to promotion.

### Checked at run time
A departure is from a held post, and an offer or a promotion is into an open one. A cut closes only an
open post, and a new post has room, in a grade with none awaiting closure. Numbers don't overflow, and
indexes are in range. If one of these fails, the program stops.

## Limits
### Settling
The invented workforce settles for 40 years before month 1, unless the plan gives `settling_years`.
**Forty years isn't always enough, and time to promotion suffers most.** It's enough for the example.
But with only 3% leaving a year in every grade, its Associates get about 285 months, against about 302
after 200 years. These are medians in months, from 400 trials with no freeze:

| Leaving | `settling_years` | Associate | Specialist | Manager | Director |
|-|-|-|-|-|-|
| The example's | 20 | 101 | 111 | 126 | 122 |
| | 40 | 102 | 107 | 112 | 107 |
| | 200 | 102 | 107 | 112 | 110 |
| 3% a year | 20 | 264 | 277 | 293 | 297 |
| | 40 | 285 | 303 | 327 | 322 |
| | 200 | 303 | 324 | 355 | 351 |

**To check your own plan,** run it again with `"settling_years": 200`, and compare the times to
promotion and the wage costs. If they move by more than they do with another `--seed`, keep raising the
field until they stop, and use that value. A grade with few promotions needs more `--trials` to tell.

Costs can drift too, even with no freeze. After 40 years of settling, the example's yearly wage cost
moves by less than 0.05% over ten years, as it does with 4% leaving a year and 100% from year 30. With
0.1% leaving and 20 years between steps, it rises by 1.6%, from 652 to 663 million. To see your own
plan's drift, project 120 months and read down the "No freeze" column.

### The spread of fixed terms
- **With `settling_years` of 0,** every post begins as held. That leaves a wave of empty posts which
  comes round in every cycle, and can make "Freeze saves" several times too low.
- **A rate just under 100% is no fixed term,** and nor is 100% from year 0. Those begin with every post
  held too, so a wave can outlast settling. With 99.99% in place of 100%, a three-month freeze of the
  1,000 posts under [Fixed terms](#fixed-terms), at 60,000 each, saves 795 thousand after 39 years and 625
  after 41. To check such a plan, try a year more and a year less of settling.
- **The spread is even on average.** Each trial draws its own, so one trial's months differ by chance.
- **Where promotions join grades of only a few posts,** the spread is close but not exact. With 4 posts in
  one grade and 2 in the next, the mean number that are empty moves by about 10% through the cycle.
- **Nobody begins with over 1,000 years of service,** so a longer term isn't spread over its whole length.
- **Pay steps and chains still need settling.** It begins as if each promotion had been to the lowest
  step, and each empty post had begun its own chain.

### Speed and memory
On four cores, 200 trials take about 4 seconds for 10,000 positions, and a minute for 100,000. A million
positions take about two minutes and 450 MB for 20 trials. Most of that is settling, so the example
takes 2.5 seconds with 20 years of it, 18 with 200 and 83 with 1,000.

**A plan can have at most ten million positions.** That's each grade's largest planned number, from its
`positions` and `position_changes`, added up. Ten million take about 1.1 GB for each trial that's
running, and one runs on each core. Memory also grows with months and trials, since every month of every
trial is kept, so a plan within the limit can still run out. The exit code is then 102.

Room for the posts that a plan adds is set aside before settling, so they take about as much time and
memory as if they'd been there all along. A million positions that go from half that to one and a half
million and back every two months take a minute and 1.2 GB for 4 trials.

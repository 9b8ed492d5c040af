// Whole reports, from a plan's JSON, for plans that leave nothing to chance.
import ./plan
import ./report { with_report_of }
import ./trials

fn expect_report(source: Str, expected: Str, seed: Int = 1, trial_count: Int = 3) {
  entered = plan.parse(source)
  results = trials.run(entered, seed, trial_count)
  expect with_report_of(entered, results, report => report.text(), seed) == expected
}

// --- Chains and rounding ---

test "one departure opens five jobs in turn" {
  source = `
    {"months": 12, "settling_years": 10, "freeze": {"first_month": 4, "months": 2},
     "leaving": [{"from_year": 0, "percent": 0}],
     "grades": [
       {"name": "Clerk", "positions": 1, "pay_steps": [12000],
        "months_to_offer": {"min": 1, "max": 1}, "months_to_start": {"min": 1, "max": 1}},
       {"name": "Senior", "positions": 1, "pay_steps": [24000],
        "months_to_offer": {"min": 1, "max": 1}, "months_to_start": {"min": 1, "max": 1},
        "percent_from_within": 100, "months_to_promote": {"min": 1, "max": 1}},
       {"name": "Lead", "positions": 1, "pay_steps": [36000],
        "months_to_offer": {"min": 1, "max": 1}, "months_to_start": {"min": 1, "max": 1},
        "percent_from_within": 100, "months_to_promote": {"min": 1, "max": 1}},
       {"name": "Manager", "positions": 1, "pay_steps": [48000],
        "months_to_offer": {"min": 1, "max": 1}, "months_to_start": {"min": 1, "max": 1},
        "percent_from_within": 100, "months_to_promote": {"min": 1, "max": 1}},
       {"name": "Head", "positions": 1, "pay_steps": [60000],
        "months_to_offer": {"min": 1, "max": 1}, "months_to_start": {"min": 1, "max": 1},
        "percent_from_within": 100, "months_to_promote": {"min": 11, "max": 11},
        "leaving": [{"from_year": 0, "percent": 100}]}]}
    `
  expected = """
    5 positions over 12 months, with a freeze in months 4 to 5.
    From 200 trials with seed 7. A range is the median (10th to 90th percentile).

    Wage cost
    Period   Budget                     No freeze                   With freeze            Freeze saves
    Year 1  180,000  114,000 (114,000 to 114,000)  112,000 (112,000 to 112,000)  2,000 (2,000 to 2,000)

    Why spending differs from the budget
    Mean over the whole period              No freeze  With freeze
    Budget, with every post filled            180,000      180,000
    Empty: waiting for a promotion            -64,000      -64,000
    Empty: searching outside                   -1,000       -1,000
    Empty: offer blocked by the freeze              0       -2,000
    Empty: offer accepted, not yet started     -1,000       -1,000
    Pay above or below the budgeted rate            0            0
    Wage cost                                 114,000      112,000
    Jobs opened by promotions make up 11,000 of the empty posts' pay, or 13,000 with the freeze.

    Empty posts in an average month
    Grade                    Positions         No freeze       With freeze
    Clerk                            1  0.2 (0.2 to 0.2)  0.3 (0.3 to 0.3)
    Senior                           1  0.1 (0.1 to 0.1)  0.1 (0.1 to 0.1)
    Lead                             1  0.1 (0.1 to 0.1)  0.1 (0.1 to 0.1)
    Manager                          1  0.1 (0.1 to 0.1)  0.1 (0.1 to 0.1)
    Head                             1  0.9 (0.9 to 0.9)  0.9 (0.9 to 0.9)
    All grades                       5  1.3 (1.3 to 1.3)  1.5 (1.5 to 1.5)
    All, in the worst month          5  2.0 (2.0 to 2.0)  2.0 (2.0 to 2.0)

    Time to promotion: average months in grade, among those promoted
    From     Minimum            No freeze          With freeze
    Clerk          0  10.0 (10.0 to 10.0)  10.0 (10.0 to 10.0)
    Senior         0  11.0 (11.0 to 11.0)  11.0 (11.0 to 11.0)
    Lead           0  11.0 (11.0 to 11.0)  11.0 (11.0 to 11.0)
    Manager        0  11.0 (11.0 to 11.0)  11.0 (11.0 to 11.0)

    Percent of jobs filled from within
    Grade    Planned  No freeze  With freeze
    Senior     100.0      100.0        100.0
    Lead       100.0      100.0        100.0
    Manager    100.0      100.0        100.0
    Head       100.0      100.0        100.0

    Vacancy chains, until an outsider starts (means, with no freeze unless it says so)
    Departure from  Chains  Jobs opened  Most jobs  Months  Months with freeze
    Clerk              0.0         none          0    none                none
    Senior             0.0         none          0    none                none
    Lead               0.0         none          0    none                none
    Manager            0.0         none          0    none                none
    Head               1.0          5.0          5    16.0                18.0

    """
  expect_report(source, expected, seed: 7, trial_count: 200)
}

// The pay above the budgeted rate is only 25, but it takes the wages to 1,000,500.
test "a reason is rounded the other way so that its column adds up" {
  source = `
    {"months": 12, "freeze": {"first_month": 1, "months": 1},
     "leaving": [{"from_year": 0, "percent": 0}],
     "grades": [
       {"name": "Clerk", "positions": 25, "pay_steps": [40020], "budget_pay": 40019,
        "months_to_offer": {"min": 1, "max": 1}, "months_to_start": {"min": 1, "max": 1}}]}
    `
  expected = """
    25 positions over 12 months, with a freeze in month 1.
    From 3 trials with seed 1. A range is the median (10th to 90th percentile).

    Wage cost, in thousands
    Period  Budget               No freeze             With freeze  Freeze saves
    Year 1   1,000  1,001 (1,001 to 1,001)  1,001 (1,001 to 1,001)    0 (0 to 0)

    Why spending differs from the budget, in thousands
    Mean over the whole period              No freeze  With freeze
    Budget, with every post filled              1,000        1,000
    Empty: waiting for a promotion                  0            0
    Empty: searching outside                        0            0
    Empty: offer blocked by the freeze              0            0
    Empty: offer accepted, not yet started          0            0
    Pay above or below the budgeted rate            1            1
    Wage cost                                   1,001        1,001
    Jobs opened by promotions make up 0 of the empty posts' pay, or 0 with the freeze.

    Empty posts in an average month
    Grade                    Positions         No freeze       With freeze
    Clerk                           25  0.0 (0.0 to 0.0)  0.0 (0.0 to 0.0)
    All grades                      25  0.0 (0.0 to 0.0)  0.0 (0.0 to 0.0)
    All, in the worst month         25  0.0 (0.0 to 0.0)  0.0 (0.0 to 0.0)

    """
  expect_report(source, expected)
}

// --- Adding and cutting positions ---

test "a plan that adds posts has each month's budget, and a freeze holds up their offers" {
  source = `
    {"months": 14, "freeze": {"first_month": 3, "months": 2},
     "leaving": [{"from_year": 0, "percent": 0}],
     "grades": [
       {"name": "Clerk", "positions": 2, "pay_steps": [12000],
        "months_to_offer": {"min": 1, "max": 1}, "months_to_start": {"min": 1, "max": 1},
        "position_changes": [{"from_month": 2, "positions": 5}]}]}
    `
  expected = """
    2 positions over 14 months, with a freeze in months 3 to 4.
    From 3 trials with seed 1. A range is the median (10th to 90th percentile).

    Wage cost
    Period             Budget                  No freeze                With freeze            Freeze saves
    Year 1             57,000  51,000 (51,000 to 51,000)  45,000 (45,000 to 45,000)  6,000 (6,000 to 6,000)
    Year 2 (2 months)  10,000  10,000 (10,000 to 10,000)  10,000 (10,000 to 10,000)              0 (0 to 0)
    Total              67,000  61,000 (61,000 to 61,000)  55,000 (55,000 to 55,000)  6,000 (6,000 to 6,000)

    Why spending differs from the budget
    Mean over the whole period              No freeze  With freeze
    Budget, with every post filled             67,000       67,000
    Posts awaiting closure                          0            0
    Empty: waiting for a promotion                  0            0
    Empty: searching outside                   -3,000       -3,000
    Empty: offer blocked by the freeze              0       -6,000
    Empty: offer accepted, not yet started     -3,000       -3,000
    Pay above or below the budgeted rate            0            0
    Wage cost                                  61,000       55,000
    Jobs opened by promotions make up 0 of the empty posts' pay, or 0 with the freeze.

    Empty posts in an average month
    Grade                    Positions         No freeze       With freeze
    Clerk                            2  0.4 (0.4 to 0.4)  0.9 (0.9 to 0.9)
    All grades                       2  0.4 (0.4 to 0.4)  0.9 (0.9 to 0.9)
    All, in the worst month          2  3.0 (3.0 to 3.0)  3.0 (3.0 to 3.0)

    Posts awaiting closure in the last month
    Grade  Planned         No freeze       With freeze
    Clerk        5  0.0 (0.0 to 0.0)  0.0 (0.0 to 0.0)

    """
  expect_report(source, expected)
}

test "a cut closes posts whose offers were blocked, and accepted ones await closure" {
  source = `
    {"months": 6, "freeze": {"first_month": 2, "months": 2},
     "leaving": [{"from_year": 0, "percent": 0}],
     "grades": [
       {"name": "Clerk", "positions": 1, "pay_steps": [12000],
        "months_to_offer": {"min": 1, "max": 1}, "months_to_start": {"min": 2, "max": 2},
        "budget_pay": 14400,
        "position_changes": [{"from_month": 1, "positions": 3}, {"from_month": 3, "positions": 1}]}]}
    `
  expected = """
    1 position over 6 months, with a freeze in months 2 to 3.
    From 3 trials with seed 1. A range is the median (10th to 90th percentile).

    Wage cost
    Period             Budget                  No freeze             With freeze            Freeze saves
    Year 1 (6 months)  12,000  12,000 (12,000 to 12,000)  6,000 (6,000 to 6,000)  6,000 (6,000 to 6,000)

    Why spending differs from the budget
    Mean over the whole period              No freeze  With freeze
    Budget, with every post filled             12,000       12,000
    Posts awaiting closure                      9,600            0
    Empty: waiting for a promotion                  0            0
    Empty: searching outside                   -2,400       -2,400
    Empty: offer blocked by the freeze              0       -2,400
    Empty: offer accepted, not yet started     -4,800            0
    Pay above or below the budgeted rate       -2,400       -1,200
    Wage cost                                  12,000        6,000
    Jobs opened by promotions make up 0 of the empty posts' pay, or 0 with the freeze.

    Empty posts in an average month
    Grade                    Positions         No freeze       With freeze
    Clerk                            1  1.0 (1.0 to 1.0)  0.7 (0.7 to 0.7)
    All grades                       1  1.0 (1.0 to 1.0)  0.7 (0.7 to 0.7)
    All, in the worst month          1  2.0 (2.0 to 2.0)  2.0 (2.0 to 2.0)

    Posts awaiting closure in the last month
    Grade  Planned         No freeze       With freeze
    Clerk        1  2.0 (2.0 to 2.0)  0.0 (0.0 to 0.0)

    """
  expect_report(source, expected)
}

test "a new post that's filled from within begins a chain under its own grade" {
  source = `
    {"months": 8, "settling_years": 0, "freeze": {"first_month": 3, "months": 3},
     "leaving": [{"from_year": 0, "percent": 0}],
     "grades": [
       {"name": "Clerk", "positions": 1, "pay_steps": [12000],
        "months_to_offer": {"min": 1, "max": 1}, "months_to_start": {"min": 1, "max": 1},
        "leaving": [{"from_year": 0, "percent": 100}]},
       {"name": "Head", "positions": 1, "pay_steps": [24000],
        "months_to_offer": {"min": 1, "max": 1}, "months_to_start": {"min": 1, "max": 1},
        "percent_from_within": 100, "months_to_promote": {"min": 1, "max": 1},
        "position_changes": [{"from_month": 2, "positions": 2}]}]}
    `
  expected = """
    2 positions over 8 months, with a freeze in months 3 to 5.
    From 3 trials with seed 1. A range is the median (10th to 90th percentile).

    Wage cost
    Period             Budget                  No freeze                With freeze            Freeze saves
    Year 1 (8 months)  38,000  30,000 (30,000 to 30,000)  29,000 (29,000 to 29,000)  1,000 (1,000 to 1,000)

    Why spending differs from the budget
    Mean over the whole period              No freeze  With freeze
    Budget, with every post filled             38,000       38,000
    Posts awaiting closure                          0            0
    Empty: waiting for a promotion             -2,000       -2,000
    Empty: searching outside                   -3,000       -3,000
    Empty: offer blocked by the freeze              0       -2,000
    Empty: offer accepted, not yet started     -3,000       -2,000
    Pay above or below the budgeted rate            0            0
    Wage cost                                  30,000       29,000
    Jobs opened by promotions make up 2,000 of the empty posts' pay, or 4,000 with the freeze.

    Empty posts in an average month
    Grade                    Positions         No freeze       With freeze
    Clerk                            1  0.8 (0.8 to 0.8)  0.9 (0.9 to 0.9)
    Head                             1  0.1 (0.1 to 0.1)  0.1 (0.1 to 0.1)
    All grades                       2  0.9 (0.9 to 0.9)  1.0 (1.0 to 1.0)
    All, in the worst month          2  2.0 (2.0 to 2.0)  2.0 (2.0 to 2.0)

    Posts awaiting closure in the last month
    Grade  Planned         No freeze       With freeze
    Head         2  0.0 (0.0 to 0.0)  0.0 (0.0 to 0.0)

    Time to promotion: average months in grade, among those promoted
    From   Minimum         No freeze       With freeze
    Clerk        0  0.0 (0.0 to 0.0)  0.0 (0.0 to 0.0)

    Percent of jobs filled from within
    Grade  Planned  No freeze  With freeze
    Head     100.0      100.0        100.0

    Vacancy chains, until an outsider starts (means, with no freeze unless it says so)
    Opening in  Chains  Jobs opened  Most jobs  Months  Months with freeze
    Clerk          2.0          1.0          1     2.0                 2.0
    Head           1.0          2.0          2     3.0                 5.0
    Chains that end in a closed post are left out.

    """
  expect_report(source, expected)
}

test "a chain ends uncounted in a post that closes, and an empty grade promotes nobody" {
  source = `
    {"months": 8, "settling_years": 0, "freeze": {"first_month": 6, "months": 2},
     "leaving": [{"from_year": 0, "percent": 0}],
     "grades": [
       {"name": "Clerk", "positions": 1, "pay_steps": [12000],
        "months_to_offer": {"min": 0, "max": 0}, "months_to_start": {"min": 1, "max": 1},
        "leaving": [{"from_year": 0, "percent": 100}],
        "position_changes": [{"from_month": 2, "positions": 0}]},
       {"name": "Head", "positions": 1, "pay_steps": [24000],
        "months_to_offer": {"min": 1, "max": 1}, "months_to_start": {"min": 1, "max": 1},
        "percent_from_within": 100,
        "position_changes": [{"from_month": 2, "positions": 2}, {"from_month": 5, "positions": 3}]}]}
    `
  expected = """
    2 positions over 8 months, with a freeze in months 6 to 7.
    From 3 trials with seed 1. A range is the median (10th to 90th percentile).

    Wage cost
    Period             Budget                  No freeze                With freeze            Freeze saves
    Year 1 (8 months)  39,000  34,000 (34,000 to 34,000)  30,000 (30,000 to 30,000)  4,000 (4,000 to 4,000)

    Why spending differs from the budget
    Mean over the whole period              No freeze  With freeze
    Budget, with every post filled             39,000       39,000
    Posts awaiting closure                          0            0
    Empty: waiting for a promotion                  0            0
    Empty: searching outside                   -2,000       -2,000
    Empty: offer blocked by the freeze              0       -4,000
    Empty: offer accepted, not yet started     -3,000       -3,000
    Pay above or below the budgeted rate            0            0
    Wage cost                                  34,000       30,000
    Jobs opened by promotions make up 0 of the empty posts' pay, or 0 with the freeze.

    Empty posts in an average month
    Grade                    Positions         No freeze       With freeze
    Clerk                            1  0.1 (0.1 to 0.1)  0.1 (0.1 to 0.1)
    Head                             1  0.3 (0.3 to 0.3)  0.5 (0.5 to 0.5)
    All grades                       2  0.4 (0.4 to 0.4)  0.6 (0.6 to 0.6)
    All, in the worst month          2  1.0 (1.0 to 1.0)  1.0 (1.0 to 1.0)

    Posts awaiting closure in the last month
    Grade  Planned         No freeze       With freeze
    Clerk        0  0.0 (0.0 to 0.0)  0.0 (0.0 to 0.0)
    Head         3  0.0 (0.0 to 0.0)  0.0 (0.0 to 0.0)

    Time to promotion: average months in grade, among those promoted
    From   Minimum         No freeze       With freeze
    Clerk        0  0.0 (0.0 to 0.0)  0.0 (0.0 to 0.0)

    Percent of jobs filled from within
    Grade  Planned  No freeze  With freeze
    Head     100.0       50.0         50.0

    Vacancy chains, until an outsider starts (means, with no freeze unless it says so)
    Opening in  Chains  Jobs opened  Most jobs  Months  Months with freeze
    Clerk          1.0          1.0          1     1.0                 1.0
    Head           1.0          1.0          1     2.0                 4.0
    Chains that end in a closed post are left out.

    """
  expect_report(source, expected)
}

test "a large plan's new posts are shown in millions" {
  source = `
    {"months": 13, "settling_years": 0, "freeze": {"first_month": 2, "months": 3},
     "leaving": [{"from_year": 0, "percent": 0}],
     "grades": [
       {"name": "Nurse", "positions": 2000, "pay_steps": [60000], "budget_pay": 61200,
        "months_to_offer": {"min": 2, "max": 2}, "months_to_start": {"min": 1, "max": 1},
        "position_changes": [{"from_month": 1, "positions": 2100}]}]}
    `
  expected = """
    2,000 positions over 13 months, with a freeze in months 2 to 4.
    From 1 trial with seed 1. A range is the median (10th to 90th percentile).

    Wage cost, in millions
    Period            Budget                  No freeze                With freeze         Freeze saves
    Year 1            128.52  124.50 (124.50 to 124.50)  123.50 (123.50 to 123.50)  1.00 (1.00 to 1.00)
    Year 2 (1 month)   10.71     10.50 (10.50 to 10.50)     10.50 (10.50 to 10.50)  0.00 (0.00 to 0.00)
    Total             139.23  135.00 (135.00 to 135.00)  134.00 (134.00 to 134.00)  1.00 (1.00 to 1.00)

    Why spending differs from the budget, in millions
    Mean over the whole period              No freeze  With freeze
    Budget, with every post filled             139.23       139.23
    Posts awaiting closure                       0.00         0.00
    Empty: waiting for a promotion               0.00         0.00
    Empty: searching outside                    -1.02        -1.02
    Empty: offer blocked by the freeze           0.00        -1.02
    Empty: offer accepted, not yet started      -0.51        -0.51
    Pay above or below the budgeted rate        -2.70        -2.68
    Wage cost                                  135.00       134.00
    Jobs opened by promotions make up 0.00 of the empty posts' pay, or 0.00 with the freeze.

    Empty posts in an average month
    Grade                    Positions               No freeze             With freeze
    Nurse                        2,000     23.1 (23.1 to 23.1)     38.5 (38.5 to 38.5)
    All grades                   2,000     23.1 (23.1 to 23.1)     38.5 (38.5 to 38.5)
    All, in the worst month      2,000  100.0 (100.0 to 100.0)  100.0 (100.0 to 100.0)

    Posts awaiting closure in the last month
    Grade  Planned         No freeze       With freeze
    Nurse    2,100  0.0 (0.0 to 0.0)  0.0 (0.0 to 0.0)

    """
  expect_report(source, expected, trial_count: 1)
}

// --- Pay rises ---

test "wages and the budget both go by each month's scale" {
  source = `
    {"months": 24, "freeze": {"first_month": 3, "months": 2},
     "leaving": [{"from_year": 0, "percent": 0}],
     "grades": [
       {"name": "Clerk", "positions": 20, "pay_steps": [48000], "budget_pay": 49200,
        "months_to_offer": {"min": 1, "max": 1}, "months_to_start": {"min": 0, "max": 0},
        "pay_rises": [{"from_month": 7, "percent": 10}, {"from_month": 13, "percent": 2.5}]}]}
    `
  expected = """
    20 positions over 24 months, with a freeze in months 3 to 4.
    From 3 trials with seed 1. A range is the median (10th to 90th percentile).

    Wage cost
    Period     Budget                           No freeze                         With freeze  Freeze saves
    Year 1  1,033,200  1,008,000 (1,008,000 to 1,008,000)  1,008,000 (1,008,000 to 1,008,000)    0 (0 to 0)
    Year 2  1,109,460  1,082,400 (1,082,400 to 1,082,400)  1,082,400 (1,082,400 to 1,082,400)    0 (0 to 0)
    Total   2,142,660  2,090,400 (2,090,400 to 2,090,400)  2,090,400 (2,090,400 to 2,090,400)    0 (0 to 0)

    Why spending differs from the budget
    Mean over the whole period              No freeze  With freeze
    Budget, with every post filled          2,142,660    2,142,660
    Empty: waiting for a promotion                  0            0
    Empty: searching outside                        0            0
    Empty: offer blocked by the freeze              0            0
    Empty: offer accepted, not yet started          0            0
    Pay above or below the budgeted rate      -52,260      -52,260
    Wage cost                               2,090,400    2,090,400
    Jobs opened by promotions make up 0 of the empty posts' pay, or 0 with the freeze.

    Empty posts in an average month
    Grade                    Positions         No freeze       With freeze
    Clerk                           20  0.0 (0.0 to 0.0)  0.0 (0.0 to 0.0)
    All grades                      20  0.0 (0.0 to 0.0)  0.0 (0.0 to 0.0)
    All, in the worst month         20  0.0 (0.0 to 0.0)  0.0 (0.0 to 0.0)

    """
  expect_report(source, expected)
}

test "empty posts and those awaiting closure go by each month's budget" {
  source = `
    {"months": 6, "freeze": {"first_month": 2, "months": 3},
     "leaving": [{"from_year": 0, "percent": 0}],
     "grades": [
       {"name": "Trainee", "positions": 1, "pay_steps": [12000],
        "months_to_offer": {"min": 1, "max": 1}, "months_to_start": {"min": 0, "max": 0},
        "pay_rises": []},
       {"name": "Clerk", "positions": 1, "pay_steps": [24000],
        "months_to_offer": {"min": 2, "max": 2}, "months_to_start": {"min": 1, "max": 1},
        "position_changes": [{"from_month": 1, "positions": 2}],
        "pay_rises": [{"from_month": 2, "percent": 10}, {"from_month": 4, "percent": 25}]},
       {"name": "Lead", "positions": 3, "pay_steps": [36000],
        "months_to_offer": {"min": 1, "max": 1}, "months_to_start": {"min": 0, "max": 0},
        "position_changes": [{"from_month": 2, "positions": 1}],
        "pay_rises": [{"from_month": 1, "percent": 5}, {"from_month": 4, "percent": 10}]}]}
    `
  expected = """
    5 positions over 6 months, with a freeze in months 2 to 4.
    From 3 trials with seed 1. A range is the median (10th to 90th percentile).

    Wage cost
    Period             Budget                  No freeze                With freeze            Freeze saves
    Year 1 (6 months)  61,445  88,435 (88,435 to 88,435)  82,935 (82,935 to 82,935)  5,500 (5,500 to 5,500)

    Why spending differs from the budget
    Mean over the whole period              No freeze  With freeze
    Budget, with every post filled             61,445       61,445
    Posts awaiting closure                     33,390       33,390
    Empty: waiting for a promotion                  0            0
    Empty: searching outside                   -4,200       -4,200
    Empty: offer blocked by the freeze              0       -4,950
    Empty: offer accepted, not yet started     -2,200       -2,750
    Pay above or below the budgeted rate            0            0
    Wage cost                                  88,435       82,935
    Jobs opened by promotions make up 0 of the empty posts' pay, or 0 with the freeze.

    Empty posts in an average month
    Grade                    Positions         No freeze       With freeze
    Trainee                          1  0.0 (0.0 to 0.0)  0.0 (0.0 to 0.0)
    Clerk                            1  0.5 (0.5 to 0.5)  0.8 (0.8 to 0.8)
    Lead                             3  0.0 (0.0 to 0.0)  0.0 (0.0 to 0.0)
    All grades                       5  0.5 (0.5 to 0.5)  0.8 (0.8 to 0.8)
    All, in the worst month          5  1.0 (1.0 to 1.0)  1.0 (1.0 to 1.0)

    Posts awaiting closure in the last month
    Grade  Planned         No freeze       With freeze
    Clerk        2  0.0 (0.0 to 0.0)  0.0 (0.0 to 0.0)
    Lead         1  2.0 (2.0 to 2.0)  2.0 (2.0 to 2.0)

    Time to promotion: average months in grade, among those promoted
    From     Minimum  No freeze  With freeze
    Trainee        0       none         none
    Clerk          0       none         none

    Percent of jobs filled from within
    Grade  Planned  No freeze  With freeze
    Clerk      0.0        0.0          0.0
    Lead       0.0       none         none

    Vacancy chains, until an outsider starts (means, with no freeze unless it says so)
    Opening in  Chains  Jobs opened  Most jobs  Months  Months with freeze
    Trainee        0.0         none          0    none                none
    Clerk          1.0          1.0          1     3.0                 5.0
    Lead           0.0         none          0    none                none
    Chains that end in a closed post are left out.

    """
  expect_report(source, expected)
}

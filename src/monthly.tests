import json
import ./plan { Freeze, Grade, refusal }
import ./samples {
  changes_of, cost_of, eleven_trials, exactly, plain_grade, plan_of, rises_of, term_of,
}

test "each month has a row for each scenario and measure" {
  // Everyone leaves each month, and is replaced at once unless there's a freeze.
  plan = plan_of([plain_grade("A", 3, 12_000)], 100.0)
  text = as_csv(plan, trials.run(plan, 1, 2))
  lines = text.lines()
  expect lines.size == 1 + 12 * 10 and lines[0] == "month,scenario,measure,p10,median,p90"
  expect lines[31..41] == [
    "4,no_freeze,wage_cost,3000.00,3000.00,3000.00",
    "4,no_freeze,headcount,3.00,3.00,3.00",
    "4,no_freeze,empty_posts,0.00,0.00,0.00",
    "4,no_freeze,hires,3.00,3.00,3.00",
    "4,no_freeze,departures,3.00,3.00,3.00",
    "4,freeze,wage_cost,0.00,0.00,0.00",
    "4,freeze,headcount,0.00,0.00,0.00",
    "4,freeze,empty_posts,3.00,3.00,3.00",
    "4,freeze,hires,0.00,0.00,0.00",
    "4,freeze,departures,3.00,3.00,3.00",
  ]
}

test "with no settling, the founder is still there to leave in month 1" {
  grade = Grade {
    ..plain_grade("Clerk", 1, 12_000),
    months_to_offer: exactly(1),
    months_to_start: exactly(5),
  }

  freeze = Freeze { first_month: 2, months: 1 }
  plan = Plan { ..plan_of([grade], 100.0), months: 2, settling_years: 0, freeze }
  text = as_csv(plan, trials.run(plan, 1, 3))
  expect text.lines()[1..].filter(line => not line.ends_with(",0.00,0.00,0.00")) == [
    "1,no_freeze,empty_posts,1.00,1.00,1.00",
    "1,no_freeze,departures,1.00,1.00,1.00",
    "1,freeze,empty_posts,1.00,1.00,1.00",
    "1,freeze,departures,1.00,1.00,1.00",
    "2,no_freeze,empty_posts,1.00,1.00,1.00",
    "2,freeze,empty_posts,1.00,1.00,1.00",
  ]
}

// Returns the rows that aren't all zero, for one post with a fixed term and a freeze in month 1.
fn rows_for_one_post(grade: Grade, months: Int, settling_years: Int) -> List<Text> {
  freeze = Freeze { first_month: 1, months: 1 }
  plan = Plan { ..plan_of([grade], 10.0), months, settling_years, freeze }
  text = as_csv(plan, trials.run(plan, 1, 4000))
  text.lines()[1..].filter(line => not line.ends_with(",0.00,0.00,0.00")).map(line => "{line}")
}

fn fellow() -> Grade {
  Grade {
    ..plain_grade("Fellow", 1, 60_000),
    months_to_offer: exactly(2),
    months_to_start: exactly(1),
    leaving: term_of(1),
  }
}

// The rows of a post that's empty in between 10% and half of the trials, in both scenarios.
fn sometimes_empty(month: Int, wage: Str) -> List<Text> {
  Scenario.all.flat_map(scenario => [
    "{month},{scenario.name},wage_cost,0.00,{wage},{wage}",
    "{month},{scenario.name},headcount,0.00,1.00,1.00",
    "{month},{scenario.name},empty_posts,0.00,0.00,1.00",
  ])
}

// The fellow's post is empty for 3 months in 16, and the trainee's for 5 in 30. No one month has a
// tenth of the hires or the departures.
test "a post with a fixed term can be anywhere in its cycle in month 1" {
  expect rows_for_one_post(fellow(), 2, 40)
    == sometimes_empty(1, "5000.00") + sometimes_empty(2, "5000.00")

  trainee = Grade {
    ..plain_grade("Trainee", 1, 36_000),
    months_to_offer: exactly(3),
    months_to_start: exactly(2),
    leaving: term_of(2),
  }

  expect rows_for_one_post(trainee, 1, 5) == sometimes_empty(1, "3000.00")
}

test "with no settling, a post with a fixed term begins as held" {
  held = Scenario.all.flat_map(scenario => [
    "1,{scenario.name},wage_cost,5000.00,5000.00,5000.00",
    "1,{scenario.name},headcount,1.00,1.00,1.00",
  ])

  expect rows_for_one_post(fellow(), 2, 0) == held + sometimes_empty(2, "5000.00")
}

test "each row has the 10th percentile, the median and the 90th, in that order" {
  plan = plan_of([plain_grade("A", 500, 12_000)], 0.0)
  results = eleven_trials(plan, (edit trial, n) => {
    trial.freeze.months[1] = MonthTotals {
      wages: cost_of(n * n) + cost_of(1) / 4,
      empty_posts: 2 * n * n,
      hires: 3 * n * n,
      departures: 4 * n * n,
    }
  })

  expect as_csv(plan, results).lines()[16..21] == [
    "2,freeze,wage_cost,1.25,25.25,81.25",
    "2,freeze,headcount,338.00,450.00,498.00",
    "2,freeze,empty_posts,2.00,50.00,162.00",
    "2,freeze,hires,3.00,75.00,243.00",
    "2,freeze,departures,4.00,100.00,324.00",
  ]
}

// A plan for one grade of clerks on 12,000, with a freeze in its last month.
fn clerks(positions: Int, changes: [(Int, Int)], months: Int, percent_leaving: F64) -> Plan {
  grade = Grade { ..plain_grade("Clerk", positions, 12_000), position_changes: changes_of(changes) }
  freeze = Freeze { first_month: months, months: 1 }
  Plan { ..plan_of([grade], percent_leaving), months, freeze }
}

// A month's wage cost, headcount, empty posts, hires, departures and posts awaiting closure.
type Row = [Int; 6]

// Checks the whole CSV of three trials that are all alike.
fn expect_csv(plan: Plan, no_freeze: [Row], freeze: [Row]) {
  names = ["wage_cost", "headcount", "empty_posts", "hires", "departures", "awaiting_closure"]
  var expected = "month,scenario,measure,p10,median,p90\n"
  for at in 0..plan.months {
    for (scenario, row) in [("no_freeze", no_freeze[at]), ("freeze", freeze[at])] {
      for column, value in row {
        expected.add("{at + 1},{scenario},{names[column]},{value}.00,{value}.00,{value}.00\n")
      }
    }
  }

  expect as_csv(plan, trials.run(plan, 1, 3)) == expected
}

test "a rise takes back two posts that await closure, and adds one" {
  var plan = clerks(3, [(2, 1), (5, 4)], 6, 0.0)
  plan.grades[0].months_to_offer = exactly(1)
  both: List<Row> = [
    [3000, 3, 0, 0, 0, 0],
    [3000, 3, 0, 0, 0, 2],
    [3000, 3, 0, 0, 0, 2],
    [3000, 3, 0, 0, 0, 2],
    [3000, 3, 1, 0, 0, 0],
  ]
  expect_csv(plan, both + [[4000, 4, 0, 1, 0, 0]], both + [[3000, 3, 1, 0, 0, 0]])
}

test "a cut closes the newer of two open posts, so the older is filled in month 4" {
  var plan = clerks(1, [(1, 2), (2, 3), (3, 2)], 5, 0.0)
  plan.grades[0].months_to_offer = exactly(3)
  both: List<Row> = [
    [1000, 1, 1, 0, 0, 0],
    [1000, 1, 2, 0, 0, 0],
    [1000, 1, 1, 0, 0, 0],
    [2000, 2, 0, 1, 0, 0],
    [2000, 2, 0, 0, 0, 0],
  ]
  expect_csv(plan, both, both)
}

test "whoever accepted before a cut still starts, and their post closes when they leave" {
  var plan = Plan { ..clerks(3, [(2, 1)], 5, 100.0), settling_years: 0 }
  plan.grades[0].months_to_start = exactly(2)
  both: List<Row> = [
    [0, 0, 3, 0, 3, 0],
    [0, 0, 3, 0, 0, 2],
    [3000, 3, 0, 3, 0, 2],
    [0, 0, 1, 0, 3, 0],
    [0, 0, 1, 0, 0, 0],
  ]
  expect_csv(plan, both, both)
}

test "posts awaiting closure are given for all the grades together" {
  var plan = clerks(3, [(1, 1)], 1, 0.0)
  plan.grades.push(Grade { ..plan.grades[0], name: "Lead", positions: 5 })
  expect_csv(plan, [[8000, 8, 0, 0, 0, 6]], [[8000, 8, 0, 0, 0, 6]])
}

test "yearly pay is rounded to a cent after each rise" {
  grade = Grade { ..plain_grade("Clerk", 1200, 12_000.10), pay_rises: rises_of([(2, 5), (3, 50)]) }
  freeze = Freeze { first_month: 1, months: 1 }
  plan = Plan { ..plan_of([grade], 0.0), months: 3, settling_years: 0, freeze }
  text = as_csv(plan, trials.run(plan, 1, 3))
  expect text.lines().size == 1 + 3 * 10
  for at, cost in [1_200_010, 1_260_011, 1_890_017] {
    expect text.contains(
      "\n{at + 1},{each(Scenario.all).name},wage_cost,{cost}.00,{cost}.00,{cost}.00\n"
    )
  }
}

test "an outsider starts on the risen scale, and a rise doesn't move their next step" {
  var plan = Plan { ..clerks(1, [(1, 2)], 5, 0.0), freeze: Freeze { first_month: 1, months: 2 } }
  plan.grades[0].pay_steps = [12_000, 24_000]
  plan.grades[0].months_per_step = 2
  plan.grades[0].pay_rises = rises_of([(2, 10)])
  no_freeze: List<Row> = [
    [3000, 2, 0, 1, 0, 0],
    [3300, 2, 0, 0, 0, 0],
    [4400, 2, 0, 0, 0, 0],
    [4400, 2, 0, 0, 0, 0],
    [4400, 2, 0, 0, 0, 0],
  ]
  freeze: List<Row> = [
    [2000, 1, 1, 0, 0, 0],
    [2200, 1, 1, 0, 0, 0],
    [3300, 2, 0, 1, 0, 0],
    [3300, 2, 0, 0, 0, 0],
    [4400, 2, 0, 0, 0, 0],
  ]
  expect_csv(plan, no_freeze, freeze)
}

// The clerk's 24,000 becomes 30,000 in month 3, which is above the leads' lowest step.
test "a promotion in the month of a rise goes by the risen pay" {
  clerk = Grade {
    ..plain_grade("Clerk", 1, 24_000),
    months_to_offer: exactly(1),
    months_to_start: exactly(1),
    pay_rises: rises_of([(3, 25)]),
  }

  lead = Grade {
    ..plain_grade("Lead", 1, 28_800),
    pay_steps: [28_800, 36_000, 48_000],
    months_to_offer: exactly(1),
    percent_from_within: 100.0,
    months_to_promote: exactly(1),
    position_changes: changes_of([(2, 2)]),
    pay_rises: rises_of([(6, 10)]),
  }

  freeze = Freeze { first_month: 4, months: 2 }
  both: List<Row> = [
    [6000, 2, 0, 0, 0, 0],
    [6000, 2, 1, 0, 0, 0],
    [7000, 2, 1, 0, 0, 0],
    [7000, 2, 1, 0, 0, 0],
  ]
  expect_csv(
    Plan { ..plan_of([clerk, lead], 0.0), months: 6, freeze },
    both + [[9500, 3, 0, 1, 0, 0], [10_200, 3, 0, 0, 0, 0]],
    both + [[7000, 2, 1, 0, 0, 0], [7700, 2, 1, 0, 0, 0]],
  )
}

// In month 2 the clerk earns 26,400, and the lead 25,200.
test "a rise may overtake the grade above only if that takes nobody by promotion" {
  clerk = Grade { ..plain_grade("Clerk", 1, 24_000), pay_rises: rises_of([(2, 10)]) }
  lead = Grade { ..plain_grade("Lead", 1, 25_200), pay_rises: rises_of([(3, 10)]) }
  freeze = Freeze { first_month: 1, months: 1 }
  var entered = Plan { ..plan_of([clerk, lead], 0.0), months: 3, freeze }
  accepted = plan.parse(json.encode(entered))
  text = as_csv(accepted, trials.run(accepted, 1, 3))
  scenario = each(Scenario.all)
  for at, cost in [4100, 4300, 4510] {
    expect text.contains("\n{at + 1},{scenario.name},wage_cost,{cost}.00,{cost}.00,{cost}.00\n")
  }

  entered.grades[1].percent_from_within = 50.0
  expect refusal(json.encode(entered)).contains("above Lead's in month 2")
}

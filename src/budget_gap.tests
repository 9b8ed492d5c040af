import ./plan { Freeze, Grade }
import ./samples { PlanShape, cost_of, plain_grade, plan_of, revolving_door, total_wages }

test "wage cost and its gap from the budget, worked by hand" {
  var plan = revolving_door()
  plan.grades[0].budget_pay = 10_800
  with_report(plan, report => {
    expect rows_of(report.wage_cost())
      == ["Year 1 10,800 3,000 (3,000 to 3,000) 2,000 (2,000 to 2,000) 1,000 (1,000 to 1,000)"]
    expect rows_of(report.budget_gap()) == [
      "Budget, with every post filled 10,800 10,800",
      "Empty: waiting for a promotion 0 0",
      "Empty: searching outside -2,700 -2,700",
      "Empty: offer blocked by the freeze 0 -900",
      "Empty: offer accepted, not yet started -5,400 -5,400",
      "Pay above or below the budgeted rate 300 200",
      "Wage cost 3,000 2,000",
      "Jobs opened by promotions make up 0 of the empty posts' pay, or 0 with the freeze.",
    ]
  })
}

// Returns the pay that's saved while searching, while blocked and before a start, for one clerk who
// always leaves after a month. The length of settling decides where month 1 falls in that cycle.
fn waits_after(settling_years: Int, months: Int, to_offer: Int, to_start: Int) -> List<Text> {
  freeze = Freeze { first_month: 2, months: 3 }
  plan = Plan { ..revolving_door(to_offer, to_start), months, settling_years, freeze }
  reasons = ["searching outside", "offer blocked by the freeze", "offer accepted, not yet started"]
  with_report(plan, report => {
    reasons.map(reason => gap_figures(report, "Empty: {reason}").join(" "))
  })
}

test "the projection goes on from where settling ends, worked by hand" {
  expect waits_after(40, 12, 2, 4) == ["-4,000 -4,000", "0 0", "-6,000 -6,000"]
  expect waits_after(20, 12, 2, 4) == ["-2,000 -2,000", "0 0", "-8,000 -8,000"]
  expect waits_after(1000, 5, 4, 6) == ["-4,000 -4,000", "0 0", "0 0"]
}

test "the reasons for the gap are means over the trials, for all the grades together" {
  with_uneven_report(
    (edit trial, n) => {
      trial.no_freeze.grades[0].empty_budget[Int(Wait.search)] = cost_of(1000 * n * n)
      trial.no_freeze.grades[0].empty_budget_after_promotion = cost_of(1000 * n)
      trial.freeze.grades[1].empty_budget[Int(Wait.freeze)] = cost_of(2000 * n * n)
      trial.freeze.grades[1].paid_over_budget = cost_of(n * n)
    },
    report => {
      expect rows_of(report.budget_gap()) == [
        "Budget, with every post filled 336,000 336,000",
        "Empty: waiting for a promotion 0 0",
        "Empty: searching outside -35,000 0",
        "Empty: offer blocked by the freeze 0 -70,000",
        "Empty: offer accepted, not yet started 0 0",
        "Pay above or below the budgeted rate 0 35",
        "Wage cost 301,000 266,035",
        "Jobs opened by promotions make up 5,000 of the empty posts' pay, or 0 with the freeze.",
      ]
    },
  )
}

// Adds up a column of the gap as it's printed, above the wage cost.
fn printed_sum(report: Report, column: Size) -> Int {
  rows = rows_of(report.budget_gap())
  end = rows.find_where(row => row.starts_with("Wage cost ")) else panic("the gap has a total")
  rows[..end].sum(row => digits_of(row.words().list().last_items(2)[column]))
}

test "the printed reasons add up to the wages that were paid" (shape: PlanShape) {
  var plan = shape.plan()
  if each(false, true) { plan.grades[0].budget_pay = 123_456_789.01 }  // This is shown in millions.
  with_report(shape.maybe_rising(plan), report => {
    money = report.money()
    for at, scenario in Scenario.all {
      total = digits_of(gap_figures(report, "Wage cost")[at])
      expect printed_sum(report, at) == total
      paid = F64(report.total(scenario, total_wages)) / F64(cost_of(report.trials.size))
      expect (F64(total) - paid / money.unit * 10.0.powi(money.places)).abs() < 0.500_001
    }
  })
}

// The small budget has money shown in whole units, and the wages have more digits than a float.
test "the printed reasons add up even where pay dwarfs the budget" {
  grade = Grade { ..plain_grade("A", 1001, 1_000_000_000_000), budget_pay: 0.07 }
  with_report(Plan { ..plan_of([grade], 30.0), months: 240 }, report => {
    column = each(0, 1)
    expect printed_sum(report, column) == digits_of(gap_figures(report, "Wage cost")[column])
  })
}

// Nobody leaves, so 10,000 people earn 60,000 a year for ten years.
test "the reasons end at the wages that were paid, even where the budget dwarfs them" {
  grade = Grade { ..plain_grade("A", 10_000, 60_000), budget_pay: 1_000_000_000_000 }
  with_report(Plan { ..plan_of([grade], 0.0), months: 120 }, report => {
    expect gap_figures(report, "Wage cost") == ["6,000.00", "6,000.00"]
  })
}

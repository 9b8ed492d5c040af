import ./samples { plain_grade, plan_of }

test "each month has a row for each scenario and measure" {
  // Everyone leaves each month, and is replaced at once unless there's a freeze.
  plan = plan_of([plain_grade("A", 3, 12_000)], 100.0)
  text = as_csv(plan, trials.run(plan, 1, 2))
  lines = text.lines()
  expect lines.size == 1 + 12 * 10 and lines[0] == "month,scenario,measure,p10,median,p90"
  expect lines[31..41] == [
    "4,no_freeze,wage_cost,3000.00,3000.00,3000.00",
    "4,no_freeze,headcount,3.00,3.00,3.00",
    "4,no_freeze,empty_posts,0.00,0.00,0.00",
    "4,no_freeze,hires,3.00,3.00,3.00",
    "4,no_freeze,departures,3.00,3.00,3.00",
    "4,freeze,wage_cost,0.00,0.00,0.00",
    "4,freeze,headcount,0.00,0.00,0.00",
    "4,freeze,empty_posts,3.00,3.00,3.00",
    "4,freeze,hires,0.00,0.00,0.00",
    "4,freeze,departures,3.00,3.00,3.00",
  ]
}

// The report's table of why spending differs from the budget.
part of report

// The budget, or a reason for the gap. It has a cost over all the trials for each Scenario.
data GapLine { label: Text, costs: [Cost; 2] }

// A line as it's printed. It has a mean for each Scenario, counted in the last digit that's shown.
data RoundedLine { label: Text, means: [i128; 2] }

// Adds up a cost over all the grades and all the trials.
fn Report.total_cost(self, scenario: Scenario, cost: fn(GradeTotals) -> Cost) -> Cost {
  @total(scenario, outcome => outcome.grades.sum(totals => cost(totals)))
}

// Turns a cost over all the trials into their mean. What the division drops is too small to show.
fn Report.mean_cost(self, total: Cost) -> F64 { in_currency(total / @trials.size) }

fn Report.reason(self, label: Str, cost: fn(GradeTotals) -> Cost) -> GapLine {
  GapLine { label, costs: [@total_cost(:no_freeze, cost), @total_cost(:freeze, cost)] }
}

// Returns the budget, and then what each reason adds to it.
fn Report.gap_lines(self) -> List<GapLine> {
  budget = @budgets().sum() * @trials.size
  var lines: List<GapLine> = [
    GapLine { label: "Budget, with every post filled", costs: [budget; 2] },
  ]
  if @plan.has_changes() {
    lines.push(@reason("Posts awaiting closure", totals => totals.awaiting_budget))
  }

  for wait in Wait.all {
    lines.push(@reason("Empty: {wait.title}", totals => -totals.empty_budget[Int(wait)]))
  }

  lines + [@reason("Pay above or below the budgeted rate", totals => totals.paid_over_budget)]
}

// Returns those lines and then their sum, rounded for printing. They're means, since medians
// wouldn't add up.
fn Report.rounded_gap(self) -> List<RoundedLine> {
  claim result.last() is some(total) and every column in 0..2 {
    result[..result.size - 1].sum(line => line.means[column]) == total.means[column]
  }

  // Rounding the running total, and not each line, makes the printed lines add up too.
  var lines = List<RoundedLine>(), totals: [Cost; 2] = [0; 2], shown: [i128; 2] = [0; 2]
  money = @money()
  for line in @gap_lines() {
    var means: [i128; 2] = [0; 2]
    for column, cost in line.costs {
      totals[column] += cost
      means[column] = money.round(@mean_cost(totals[column])) - shown[column]
      shown[column] += means[column]
    }

    lines.push(RoundedLine { label: line.label, means })
  }

  lines + [RoundedLine { label: "Wage cost", means: shown }]
}

fn Report.budget_gap(self) -> Text {
  money = @money()
  var rows: List<List<Text>> = [["Mean over the whole period"] + scenario_titles()]
  for line in @rounded_gap() {
    rows.push([line.label] + line.means.map(mean => money.show(mean)))
  }

  knock_on = Scenario.all.map(scenario => {
    total = @total_cost(scenario, totals => totals.empty_budget_after_promotion)
    money.number(@mean_cost(total))
  })

  section("Why spending differs from the budget{money.suffix}", rows)
    + "Jobs opened by promotions make up {knock_on[0]} of the empty posts' pay, "
    + "or {knock_on[1]} with the freeze.\n"
}

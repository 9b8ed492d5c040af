// The report for people to read.
import unicode
import ./figures { NumberFormat }
import ./plan { Plan }
import ./scales { PayScales }
import ./trials { Cost, GradeTotals, Outcome, Scenario, Trial, Wait, in_currency, cost_per_month }

part budget_gap

// There is at least one trial.
pub data Report { plan: read Plan, seed: Int, trials: [Trial] }

pub fn Report.text(self) -> Text {
  var sections: List<Text> = [@heading(), @wage_cost(), @budget_gap(), @empty_posts()]
  if @plan.has_changes() { sections.push(@awaiting_closure()) }
  if @plan.grades.size > 1 {
    sections += [@time_to_promotion(), @filled_from_within(), @chains()]
  }

  sections.join("\n")
}

fn Report.heading(self) -> Text {
  freeze = @plan.freeze
  months = if freeze.months == 1 {
    "month {freeze.first_month}"
  } else {
    "months {freeze.first_month} to {freeze.last_month()}"
  }

  """
    {counted(@plan.positions(), "position")} over {counted(@plan.months, "month")}, with a freeze in {months}.
    From {counted(@trials.size, "trial")} with seed {@seed}. A range is the median (10th to 90th percentile).

    """
}

fn counted(count: Int, noun: Str) -> Text {
  "{count.with_commas()} {noun}{if count == 1 { "" } else { "s" }}"
}

// Lays out a table with labels in its first column, and numbers in the others.
fn section(title: Str, rows: [List<Text>]) -> Text {
  alignments = List.filled_by(rows[0].size, at => if at == 0 { unicode.Align.left } else { :right })
  "{title}\n{unicode.format_table(rows, alignments)}"
}

fn scenario_titles() -> List<Text> { Scenario.all.map(scenario => "{scenario.title}") }

// Returns a cell for each scenario. A trial in which the measure is none is left out.
fn Report.ranges(self, format: NumberFormat, measure: fn(Outcome) -> F64?) -> List<Text> {
  Scenario.all.map(scenario => {
    format.range(@trials.filter_map(trial => measure(trial.outcome(scenario))))
  })
}

// Adds up a measure over all the trials.
fn Report.total(self, scenario: Scenario, measure: fn(Outcome) -> i128) -> i128 {
  @trials.sum(trial => measure(trial.outcome(scenario)))
}

// Each month's budget, from month 1 on.
fn Report.budgets(self) -> List<Cost> {
  var budgets = List.filled(@plan.months, Cost(0))
  for grade in @plan.grades {
    scales = PayScales.new(grade)
    for month in 1..=@plan.months {
      budgets[month - 1] += cost_per_month(scales.in_month(month).budget) * grade.planned(month)
    }
  }

  budgets
}

// The unit goes by a year's budget before any change or rise.
fn Report.money(self) -> NumberFormat {
  month = @plan.grades.sum(grade => cost_per_month(grade.budgeted_pay()) * grade.positions)
  NumberFormat.for_money(in_currency(12 * month))
}

fn Report.wage_cost(self) -> Text {
  var rows: List<List<Text>> = [["Period", "Budget"] + scenario_titles() + ["Freeze saves"]]
  budgets = @budgets()
  for start in 0..@plan.months by 12 {
    end = min(start + 12, @plan.months)
    part = if end - start < 12 { " ({counted(end - start, "month")})" } else { "" }
    rows.push(@wage_row("Year {start / 12 + 1}{part}", budgets, start, end))
  }

  if @plan.months > 12 { rows.push(@wage_row("Total", budgets, 0, @plan.months)) }
  section("Wage cost{@money().suffix}", rows)
}

fn wages_between(outcome: Outcome, start: Size, end: Size) -> Cost {
  outcome.months[start..end].sum(month => month.wages)
}

fn Report.wage_row(self, label: Str, budgets: [Cost], start: Size, end: Size) -> List<Text> {
  money = @money()
  savings = @trials.map(trial => {
    in_currency(
      wages_between(trial.no_freeze, start, end) - wages_between(trial.freeze, start, end)
    )
  })

  var row: List<Text> = [label, money.number(in_currency(budgets[start..end].sum()))]
  row += @ranges(money, outcome => in_currency(wages_between(outcome, start, end)))
  row.push(money.range(savings))
  row
}

fn Report.empty_posts(self) -> Text {
  months = F64(@plan.months)
  var rows: List<List<Text>> = [["Grade", "Positions"] + scenario_titles()]
  for index, grade in @plan.grades {
    ranges = @ranges(:tenths, outcome => F64(outcome.grades[index].empty_months.sum()) / months)
    rows.push([grade.name, grade.positions.with_commas()] + ranges)
  }

  positions = @plan.positions().with_commas()
  all = @ranges(:tenths, outcome => F64(outcome.months.sum(month => month.empty_posts)) / months)
  worst = @ranges(:tenths, outcome => F64(try outcome.months.map(month => month.empty_posts).max()))
  rows.push(["All grades", positions] + all)
  rows.push(["All, in the worst month", positions] + worst)
  section("Empty posts in an average month", rows)
}

fn Report.awaiting_closure(self) -> Text {
  var rows: List<List<Text>> = [["Grade", "Planned"] + scenario_titles()]
  for index, grade in @plan.grades {
    if not grade.has_changes() { continue }
    ranges = @ranges(:tenths, outcome => F64(outcome.grades[index].awaiting_at_end))
    rows.push([grade.name, grade.planned(@plan.months).with_commas()] + ranges)
  }

  section("Posts awaiting closure in the last month", rows)
}

fn ratio(part: i128, whole: i128) -> F64? {
  if whole == 0 { none } else { F64(part) / F64(whole) }
}

fn Report.time_to_promotion(self) -> Text {
  var rows: List<List<Text>> = [["From", "Minimum"] + scenario_titles()]
  for index, grade in @plan.grades[..@plan.grades.size - 1] {
    ranges = @ranges(:tenths, outcome => {
      totals = outcome.grades[index]
      ratio(totals.months_before_promotion, totals.promoted_out)
    })

    rows.push([grade.name, grade.min_months_in_grade.with_commas()] + ranges)
  }

  section("Time to promotion: average months in grade, among those promoted", rows)
}

// Divides one total over all the trials by another.
fn Report.pooled(
  self,
  scenario: Scenario,
  part: fn(Outcome) -> Int,
  whole: fn(Outcome) -> Int,
) -> F64? {
  ratio(@total(scenario, outcome => part(outcome)), @total(scenario, outcome => whole(outcome)))
}

fn tenths_or_none(value: F64?) -> Text { NumberFormat.tenths.number(value else return "none") }

// This shows where a grade falls short of its share because nobody below it is eligible. A job
// whose offer is still blocked will go to an outsider, so it counts as one that has.
fn Report.filled_from_within(self) -> Text {
  var rows: List<List<Text>> = [["Grade", "Planned"] + scenario_titles()]
  for index in 1..@plan.grades.size {
    grade = @plan.grades[index]
    shares = Scenario.all.map(scenario => {
      share = @pooled(
        scenario,
        outcome => 100 * outcome.grades[index - 1].promoted_out,
        outcome => {
          totals = outcome.grades[index]
          outcome.grades[index - 1].promoted_out + totals.outside_offers + totals.blocked_at_end
        },
      )
      tenths_or_none(share)
    })

    rows.push([grade.name, NumberFormat.tenths.number(grade.percent_from_within)] + shares)
  }

  section("Percent of jobs filled from within", rows)
}

fn Report.chains(self) -> Text {
  origin = if @plan.has_changes() { "Opening in" } else { "Departure from" }
  var rows: List<List<Text>> = [
    [origin, "Chains", "Jobs opened", "Most jobs", "Months", "Months with freeze"],
  ]
  for index, grade in @plan.grades {
    count = F64(@total(:no_freeze, outcome => outcome.grades[index].chains)) / F64(@trials.size)
    jobs = @per_chain(:no_freeze, index, totals => totals.chain_jobs)
    longest = @trials.map(trial => trial.no_freeze.grades[index].longest_chain).max()
      else panic("there's at least one trial")
    months =
      Scenario.all.map(scenario => @per_chain(scenario, index, totals => totals.chain_months))
    rows.push([grade.name, NumberFormat.tenths.number(count), jobs, "{longest}"] + months)
  }

  title = "Vacancy chains, until an outsider starts (means, with no freeze unless it says so)"
  note = if @plan.has_changes() { "Chains that end in a closed post are left out.\n" } else { "" }
  section(title, rows) + note
}

fn Report.per_chain(self, scenario: Scenario, grade: Size, total: fn(GradeTotals) -> Int) -> Text {
  tenths_or_none(
    @pooled(
      scenario,
      outcome => total(outcome.grades[grade]),
      outcome => outcome.grades[grade].chains,
    )
  )
}

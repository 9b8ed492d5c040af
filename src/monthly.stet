// The projection month by month, as CSV for a spreadsheet.
import csv
import ./figures { Range }
import ./plan { Plan }
import ./trials { MonthTotals, Scenario, Trial, in_currency }

type Measure = wage_cost | headcount | empty_posts | hires | departures

fn Measure.of(self, plan: Plan, month: MonthTotals) -> F64 {
  match self {
    :wage_cost => in_currency(month.wages)
    :headcount => F64(plan.positions() - month.empty_posts)
    :empty_posts => F64(month.empty_posts)
    :hires => F64(month.hires)
    :departures => F64(month.departures)
  }
}

pub fn as_csv(plan: Plan, results: [Trial]) -> Text {
  var writer = csv.Writer.for_programs(',', :lf)
  writer.write_row(["month", "scenario", "measure", "p10", "median", "p90"])
  for at in 0..plan.months {
    for scenario in Scenario.all {
      for measure in Measure.all {
        values = results.map(trial => measure.of(plan, trial.outcome(scenario).months[at]))
        range = Range.of(values) else panic("there's at least one trial")
        writer.write_row([
          "{at + 1}",
          scenario.name,
          measure.name,
          range.low.to_fixed(2),
          range.median.to_fixed(2),
          range.high.to_fixed(2),
        ])
      }
    }
  }

  writer.take_text()
}

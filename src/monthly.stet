// The projection month by month, as CSV for a spreadsheet.
import csv
import ./figures { Range }
import ./plan { Plan }
import ./trials { MonthTotals, Scenario, Trial, in_currency }

type Measure = wage_cost | headcount | empty_posts | hires | departures | awaiting_closure

fn Measure.of(self, planned: Int, month: MonthTotals) -> F64 {
  match self {
    :wage_cost => in_currency(month.wages)
    :headcount => F64(planned + month.awaiting_closure - month.empty_posts)
    :empty_posts => F64(month.empty_posts)
    :hires => F64(month.hires)
    :departures => F64(month.departures)
    :awaiting_closure => F64(month.awaiting_closure)
  }
}

pub fn as_csv(plan: Plan, results: [Trial]) -> Text {
  var writer = csv.Writer.for_programs(',', :lf)
  writer.write_row(["month", "scenario", "measure", "p10", "median", "p90"])
  measures = Measure.all.filter(measure => measure is not :awaiting_closure or plan.has_changes())
  for at in 0..plan.months {
    planned = plan.planned(at + 1)
    for scenario in Scenario.all {
      for measure in measures {
        values = results.map(trial => measure.of(planned, trial.outcome(scenario).months[at]))
        range = Range.of(values) else panic("there's at least one trial")
        writer.write_row([
          "{at + 1}",
          scenario.name,
          measure.name,
          range.low.to_fixed(2),
          range.median.to_fixed(2),
          range.high.to_fixed(2),
        ])
      }
    }
  }

  writer.take_text()
}

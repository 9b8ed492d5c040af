// Plans and results that several modules' tests share.
import ./company { Company, Event }
import ./plan {
  Delay, Freeze, Grade, LeavingRate, LeavingRates, Money, Pay, PayRises, Plan, PositionChanges,
  RisePercent,
}
import ./roster { Person }
import ./trials { Cost, GradeTotals, MonthTotals, Outcome, Trial }

pub const small_json = `
  {
    "months": 18,
    "freeze": {"first_month": 4, "months": 6},
    "leaving": [{"from_year": 0, "percent": 30}, {"from_year": 2, "percent": 12.5}],
    "grades": [
      {"name": "Clerk", "positions": 30, "pay_steps": [24000, 30000, 36000],
       "min_months_in_grade": 12,
       "months_to_offer": {"min": 1, "max": 2}, "months_to_start": {"min": 0, "max": 2}},
      {"name": "Lead", "positions": 8, "pay_steps": [33000, 48000], "percent_from_within": 75,
       "months_to_promote": {"min": 0, "max": 1},
       "months_to_offer": {"min": 2, "max": 3}, "months_to_start": {"min": 1, "max": 3}}
    ]
  }
  `

pub fn small() -> Plan {
  plan.parse(small_json) catch e { panic("the sample is valid") }
}

// Returns the small plan's JSON, with this value for `settling_years`.
pub fn small_settling(years: Str) -> Text {
  small_json.replace(`"months": 18,`, `"months": 18, "settling_years": ` + years + ",")
}

// Returns the small plan's JSON, with this value for the leads' `position_changes`.
pub fn small_changing(changes: Str) -> Text {
  small_json.replace(`"positions": 8,`, `"positions": 8, "position_changes": ` + changes + ",")
}

// Each pair is a month, and the planned number from then on.
pub fn changes_of(pairs: [(Int, Int)]) -> PositionChanges {
  pairs.map(((from_month, positions)) => plan.PositionChange { from_month, positions })
}

// Works out a grade's planned number by reading down its changes.
pub fn planned_by_hand(grade: Grade, month: Int) -> Int {
  var planned: Int = grade.positions
  for change in grade.position_changes {
    if change.from_month <= month { planned = change.positions }
  }

  planned
}

// Returns the small plan's JSON, with these values for the clerks' and the leads' `pay_rises`.
pub fn small_rising(clerks: Str, leads: Str) -> Text {
  small_json
    .replace(`"name": "Clerk",`, `"name": "Clerk", "pay_rises": ` + clerks + ",")
    .replace(`"name": "Lead",`, `"name": "Lead", "pay_rises": ` + leads + ",")
}

// Each pair is a month, and the percent by which pay rises then.
pub fn rises_of(pairs: [(Int, RisePercent)]) -> PayRises {
  pairs.map(((from_month, percent)) => plan.PayRise { from_month, percent })
}

// Works out what one of a grade's yearly amounts has become, by reading down its rises.
pub fn pay_by_hand(grade: Grade, amount: Money, month: Int) -> Money {
  var cents = i128(amount.units)
  for rise in grade.pay_rises {
    if rise.from_month > month { continue }
    extra = cents * rise.percent.units  // in ten-thousandths of a cent
    cents += extra / 10_000 + if extra % 10_000 >= 5000 { 1 } else { 0 }
  }

  Money.units(Int(cents))
}

// What the budget allows one of the grade's posts in this month.
pub fn budget_by_hand(grade: Grade, month: Int) -> Cost {
  pay_by_hand(grade, grade.budgeted_pay(), month).units
}

// Works out someone's pay from the plan alone, a step at a time.
pub fn yearly_pay_by_hand(grade: Grade, person: Person, month: Int) -> Money {
  var step = person.first_step
  for served in 1..=month - person.entered_grade {
    if served % grade.months_per_step == 0 and step + 1 < grade.pay_steps.size { step += 1 }
  }

  pay_by_hand(grade, grade.pay_steps[step], month)
}

// A whole amount in the plan's currency.
pub fn cost_of(amount: Int) -> Cost { 1200 * amount }

pub fn total_wages(outcome: Outcome) -> Cost { outcome.months.sum(month => month.wages) }

pub fn exactly(months: Int) -> Delay { Delay { min: months, max: months } }

// Each pair is a year of service, and the percent who leave in a year from then on.
pub fn rates_of(pairs: [(Int, F64)]) -> LeavingRates {
  pairs.map(((from_year, percent)) => LeavingRate { from_year, percent })
}

pub fn leaving_at(percent: F64) -> LeavingRates { rates_of([(0, percent)]) }

// Nobody leaves before this many years, and then everyone does.
pub fn term_of(years: Int) -> LeavingRates { rates_of([(0, 0.0), (years, 100.0)]) }

// A grade with one step and no delays, that's filled from outside.
pub fn plain_grade(name: Str, positions: Int, pay: Pay) -> Grade {
  Grade {
    name,
    positions,
    pay_steps: [pay],
    months_to_offer: exactly(0),
    months_to_start: exactly(0),
  }
}

// A plan for a year, with a freeze in months 4 to 6.
pub fn plan_of(grades: [Grade], percent_leaving: F64) -> Plan {
  Plan {
    months: 12,
    freeze: Freeze { first_month: 4, months: 3 },
    leaving: leaving_at(percent_leaving),
    grades,
  }
}

// The one post's holder always leaves after a month, so nothing is left to chance. With the default
// delays, it's held in months 4, 8 and 12 without the freeze, and in months 4 and 9 with it.
pub fn revolving_door(months_to_offer: Int = 1, months_to_start: Int = 2) -> Plan {
  grade = Grade {
    ..plain_grade("Clerk", 1, 12_000),
    months_to_offer: exactly(months_to_offer),
    months_to_start: exactly(months_to_start),
  }

  plan_of([grade], 100.0)
}

type Few = Int where 0 <= it <= 4
type Quarters = Int where 0 <= it <= 8  // Enough for a freeze to outlast the projection.
type Several = Int where 0 <= it <= 12
type Share = Int where 0 <= it <= 100
pub type Hundredths = Int where 1 <= it <= 10_000

// What a test generates to get a small plan, with any mix of delays, rates, shares, changes
// and rises.
pub data GradeShape {
  positions: Few,
  steps: Few,
  min_quarters: Few,
  within: Share,
  delays: [(Few, Few); 3],
  leaving: (Share, Share, Bool)?,  // in year 0 and after it, and whether there's a two-year term
  changes: [(Few, Several)?; 4],   // the months that each waits, and its number
  rises: [(Few, Hundredths)?; 4],  // the months that each waits, and its percent
}

pub data PlanShape {
  lowest: GradeShape,
  higher: [GradeShape?; 4],
  leaving: Share,
  freeze_from: Few,
  freeze_quarters: Quarters,
}

fn GradeShape.grade(self, index: Int) -> Grade {
  delays = @delays.map(((least, extra)) => Delay { min: least, max: least + extra })
  Grade {
    name: "G{index}",
    positions: 1 + 2 * @positions,
    pay_steps: List.filled_by(
      1 + @steps,
      step => Money.units(1_200_000 * (5 + index - @steps + step)),
    ),
    months_per_step: 5,
    budget_pay: Money.units(4_000_001 + 100_000 * index),
    min_months_in_grade: 3 * @min_quarters,
    percent_from_within: if index == 0 { 0.0 } else { F64(@within) },
    months_to_promote: delays[0],
    months_to_offer: delays[1],
    months_to_start: delays[2],
    leaving: @leaving.map(((early, late, has_term)) => {
      rates = leaving_at(F64(early)) + [LeavingRate { from_year: 1, percent: F64(late) }]
      if has_term { rates + [LeavingRate { from_year: 2, percent: 100.0 }] } else { rates }
    }),
  }
}

fn GradeShape.position_changes(self) -> PositionChanges {
  var pairs = List<(Int, Int)>(), month = 0
  for (wait, positions) in @changes.filter_map(change => change) {
    month += 1 + wait
    pairs.push((month, positions))
  }

  changes_of(pairs)
}

fn GradeShape.pay_rises(self) -> PayRises {
  var pairs = List<(Int, RisePercent)>(), month = 0
  for (wait, hundredths) in @rises.filter_map(rise => rise) {
    month += 1 + wait
    pairs.push((month, RisePercent.units(hundredths)))
  }

  rises_of(pairs)
}

// Each grade's rises, from the lowest grade up. A plan with all of them may be refused.
pub fn PlanShape.pay_rises(self) -> List<PayRises> {
  ([@lowest] + @higher.filter_map(shape => shape)).map(shape => shape.pay_rises())
}

// Says whether, in any month, someone could earn more than every step that they could move up to.
pub fn could_cut_pay(plan: Plan) -> Bool {
  any at in 1..plan.grades.size {
    (below, above) = (plan.grades[at - 1], plan.grades[at])
    above.percent_from_within > 0.0 and any month in 1..=plan.months {
      below.pay_steps.any(pay => above.pay_steps.all(step => {
        pay_by_hand(above, step, month) < pay_by_hand(below, pay, month)
      }))
    }
  }
}

// Gives the plan those of the shape's rises that it would be accepted with.
pub fn PlanShape.with_rises(self, take plan: Plan) -> Plan {
  for at, rises in reverse @pay_rises() {
    for rise in rises {
      var tried = copy plan
      tried.grades[at].pay_rises += [rise]
      grade = tried.grades[at]
      highest = pay_by_hand(grade, max(grade.top_pay(), grade.budgeted_pay()), plan.months)
      if highest <= 1_000_000_000_000 and not could_cut_pay(tried) { plan = tried }
    }
  }

  plan
}

// A test that calls this runs twice: with the plan as it is, and with rises.
pub fn PlanShape.maybe_rising(self, take plan: Plan) -> Plan {
  if each(false, true) { @with_rises(plan) } else { plan }
}

// A test that calls this runs twice: without the plan's changes of positions, and with them.
pub fn PlanShape.plan(self) -> Plan { @plan_with(has_changes: each(false, true)) }

pub fn PlanShape.plan_with(self, has_changes: Bool) -> Plan {
  var grades = List<Grade>()
  for index, shape in [@lowest] + @higher.filter_map(shape => shape) {
    position_changes = if has_changes { shape.position_changes() } else { changes_of([]) }
    grades.push(Grade { ..shape.grade(index), position_changes })
  }

  Plan {
    months: 20,
    freeze: Freeze { first_month: 1 + @freeze_from, months: 1 + 3 * @freeze_quarters },
    leaving: leaving_at(F64(@leaving)),
    grades,
  }
}

// Returns the offers that would go out next month if there were no freeze by then.
pub fn offers_if_thawed(take company: Company) -> List<Event> {
  company.set_freeze(Freeze { first_month: company.roster.month + 2, months: 1 })
  company.advance().filter(event => event is :offered(_, _, _))
}

// Returns trials numbered 0 to 10, out of order, whose totals are zero until `fill` sets them. Of
// the squares of those numbers, the mean is 35, and the range is "25 (1 to 81)".
pub fn eleven_trials(plan: Plan, fill: fn(edit Trial, Int)) -> List<Trial> {
  blank = Outcome {
    months: List.filled(plan.months, MonthTotals { hires: 0, departures: 0 }),
    grades: List.filled(plan.grades.size, GradeTotals {}),
  }

  [7, 2, 10, 0, 4, 9, 1, 6, 8, 5, 3].map(number => {
    var trial = Trial { no_freeze: blank, freeze: blank }
    fill(edit trial, number)
    trial
  })
}

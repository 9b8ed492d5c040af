// What a planner enters: the grades, how people leave them, and how their posts are filled.
import json { Json }
import unicode { name_key }
import ./scales { PayScales, cents_in, stays_within_a_trillion }

// A plan with more than this, at each grade's largest, could run out of memory.
const max_positions = 10_000_000

// These two are far above any real payroll's numbers. They only keep arithmetic from overflowing.
const max_count = 1_000_000_000
pub type Money = Decimal(2)
pub type Pay = Money where 0 < it <= 1_000_000_000_000

pub type Count = Int where 1 <= it <= max_count
pub type Months = Int where 0 <= it <= max_count
pub type Years = Int where 0 <= it <= max_count
pub type Percent = F64 where 0.0 <= it <= 100.0, "must be 0 to 100"

// A whole number of months. Each from `min` to `max` is equally likely.
pub data Delay { min: Months, max: Months } where min <= max, "min is above max"

// The share who leave in a year, among those with at least `from_year` full years of service.
pub data LeavingRate { from_year: Years, percent: Percent }

pub type LeavingRates = List<LeavingRate>
  where covers_every_tenure(it), "must begin at from_year 0, and go up from there"

// Yearly pay at each step.
pub type PaySteps = List<Pay>
  where it.size > 0 and it.is_sorted(), "must have at least one step, and go from low to high"

pub type Name = Text where not it.is_blank(), "can't be blank"

pub type Positions = Int where 0 <= it <= max_positions
pub type FirstPositions = Int where 1 <= it <= max_positions

// A grade's planned number of posts, from this month on.
pub data PositionChange { from_month: Count, positions: Positions }

pub type PositionChanges = List<PositionChange>
  where goes_up_by(it, change => change.from_month), "must go up by from_month"

pub type RisePercent = Decimal(2) where 0 < it <= 100

// A grade's steps and its budget go up by this much, from the start of this month.
pub data PayRise { from_month: Count, percent: RisePercent }

pub type PayRises = List<PayRise>
  where goes_up_by(it, rise => rise.from_month), "must go up by from_month"

pub data Grade {
  name: Name,
  positions: FirstPositions,
  position_changes: PositionChanges = [],
  pay_steps: PaySteps,
  months_per_step: Count = 12,
  budget_pay: Pay? = none,
  pay_rises: PayRises = [],
  min_months_in_grade: Months = 0,
  percent_from_within: Percent = 0.0,
  months_to_promote: Delay = Delay { min: 0, max: 0 },
  months_to_offer: Delay,
  months_to_start: Delay,
  leaving: LeavingRates? = none,
}

pub data Freeze { first_month: Count, months: Count }

// How long an invented workforce runs before month 1, so that its careers, pay steps and open posts
// come from the plan's own rates.
pub type SettlingYears = Int where 0 <= it <= 1000

// The grades go from lowest to highest.
pub data Plan {
  months: Count,
  settling_years: SettlingYears = 40,
  freeze: Freeze,
  leaving: LeavingRates,
  grades: List<Grade>,
}

Plan is Json

pub data InvalidPlan { message: Text }

// Says whether each entry begins later than the one before it.
fn goes_up_by<T>(entries: [T], start: fn(T) -> Int) -> Bool {
  every i in 1..entries.size { start(entries[i - 1]) < start(entries[i]) }
}

fn covers_every_tenure(rates: [LeavingRate]) -> Bool {
  rates.size > 0 and rates[0].from_year == 0 and goes_up_by(rates, rate => rate.from_year)
}

pub fn Delay.mean(self) -> F64 { F64(@min + @max) / 2.0 }

pub fn Freeze.last_month(self) -> Int { @first_month + @months - 1 }

pub fn Freeze.covers(self, month: Int) -> Bool {
  claim result == (0 <= month - @first_month < @months)

  @first_month <= month <= @last_month()
}

pub fn Grade.top_pay(self) -> Pay {
  claim @pay_steps.has(result) and every pay in @pay_steps { pay <= result }

  @pay_steps[@pay_steps.size - 1]
}

// Before any rise. Without a `budget_pay` it's the middle step, or the lower of the middle two.
pub fn Grade.budgeted_pay(self) -> Pay { @budget_pay else @pay_steps[(@pay_steps.size - 1) / 2] }

// The planned number of posts in this month.
pub fn Grade.planned(self, month: Int) -> Positions {
  claim if @position_changes.all(change => month < change.from_month) { result == @positions }
  claim every at, change in @position_changes {
    is_last = at == @position_changes.size - 1
    if change.from_month <= month and (is_last or month < @position_changes[at + 1].from_month) {
      result == change.positions
    }
  }

  begun = @position_changes.partition_point(change => change.from_month <= month)
  if begun == 0 { @positions } else { @position_changes[begun - 1].positions }
}

// The largest number that any of the grade's changes plans, or 0 if it has none.
fn Grade.most_planned_by_changes(self) -> Positions {
  var most: Positions = 0
  for change in @position_changes { most = max(most, change.positions) }
  most
}

// The grade's largest planned number.
fn Grade.most_planned(self) -> Positions {
  claim every month: Int { @planned(month) <= result }
  claim result == @positions or @position_changes.any(change => change.positions == result)

  max(@positions, @most_planned_by_changes())
}

// A bound on how many added posts this grade can have at once. It's at most all its increases. And
// a change adds posts only up to its own number, so a larger `positions` calls for no more room.
pub fn Grade.most_added(self) -> Size {
  var increases = 0, before: Int = @positions
  for change in @position_changes {
    increases += max(change.positions - before, 0)
    before = change.positions
  }

  min(increases, @most_planned_by_changes())
}

// All the grades' positions, before any change.
pub fn Plan.positions(self) -> Int { @grades.sum(grade => grade.positions) }

pub fn Plan.planned(self, month: Int) -> Int { @grades.sum(grade => grade.planned(month)) }

pub fn Plan.leaving_in(self, grade: Grade) -> read LeavingRates { grade.leaving else @leaving }

// The year in which the grade's leaving rate first reaches 100%, if that's after year 0.
pub fn Plan.fixed_term(self, grade: Grade) -> Years? {
  rate = try @leaving_in(grade).first_where(rate => rate.percent == 100.0)
  if rate.from_year > 0 { rate.from_year } else { none }
}

pub fn Grade.fills_from_within(self) -> Bool { @percent_from_within > 0.0 }

// Splits the grades into ladders, in which each grade but the first is filled from the one before.
pub fn Plan.ladders(self) -> List<[Grade]> {
  var ladders = List<[Grade]>(), start = 0
  for end in 1..=@grades.size {
    if @grades.get(end) is some(above) and above.fills_from_within() { continue }
    ladders.push(@grades[start..end])
    start = end
  }

  ladders
}

pub fn Grade.has_changes(self) -> Bool { not @position_changes.is_empty() }

pub fn Plan.has_changes(self) -> Bool { @grades.any(grade => grade.has_changes()) }

// Each field's type refuses a value that's wrong by itself, and `mistake` finds everything else.
pub fn parse(source: [u8]) -> Plan {
  claim if succeeds { result.is_consistent() }

  plan = json.decode_strict<Plan>(source) catch e { fail InvalidPlan { message: "{e}" } }
  if plan.mistake() is some(message) { fail InvalidPlan { message } }
  plan
}

// Says whether the fields agree with each other, which is all that a Plan needs to be accepted.
spec fn Plan.is_consistent(self) -> Bool {
  @has_sound_outline() and @has_sound_grades() and @has_sound_rises()
}

// Finds a mistake that involves more than one field. This order decides which of several is named.
fn Plan.mistake(self) -> Text? {
  claim (result is none) == @is_consistent()

  @mistake_in_outline() else @mistake_in_grades() else @mistake_in_rises()
}

spec fn Plan.has_sound_outline(self) -> Bool {
  @grades.size > 0
    and not (@grades[0].percent_from_within > 0.0)
    and @freeze.first_month <= @months
    and @grades.sum(grade => grade.most_planned()) <= 10_000_000
}

// Finds a mistake in the plan as a whole: in its lowest grade, its freeze or its size.
fn Plan.mistake_in_outline(self) -> Text? {
  claim (result is none) == @has_sound_outline()

  lowest = @grades.first() else return "the plan has no grades"
  if lowest.percent_from_within > 0.0 {
    return "{lowest.name} is the lowest grade, so it can't be filled from within"
  }

  if @freeze.first_month > @months { return "the freeze begins after the last month" }

  most = @grades.sum(grade => grade.most_planned())
  if most > max_positions {
    return "the grades' largest numbers of positions add up to {most.with_commas()}, "
      + "and the limit is {max_positions.with_commas()}"
  }

  none
}

spec fn Plan.top_pay_never_falls(self) -> Bool {
  every at in 1..@grades.size { @grades[at - 1].top_pay() <= @grades[at].top_pay() }
}

spec fn Plan.has_sound_grades(self) -> Bool {
  @top_pay_never_falls()
    and @grades.all(grade => grade.position_changes.all(change => change.from_month <= @months))
    and every at, grade in @grades {
      every earlier in 0..at { name_key(@grades[earlier].name) != name_key(grade.name) }
    }
}

// Finds a mistake in a grade's name, its changes of positions or its top step.
fn Plan.mistake_in_grades(self) -> Text? {
  claim (result is none) == @has_sound_grades()

  var names = Set<Text>()
  for at, grade in @grades {
    invariant every earlier in 0..at { names.has(name_key(@grades[earlier].name)) }

    invariant every name in names {
      any earlier in 0..at { name_key(@grades[earlier].name) == name }
    }

    key = name_key(grade.name)
    if names.has(key) { return "two grades are named {grade.name}" }
    names.add(key)
    if grade.position_changes.any(change => change.from_month > @months) {
      return "{grade.name}'s position_changes go past the last month"
    }

    if at > 0 and grade.top_pay() < @grades[at - 1].top_pay() {
      return "{grade.name}'s top step pays less than {@grades[at - 1].name}'s: "
        + "list the grades from lowest to highest"
    }
  }

  none
}

// Says whether, in every month, whoever could be promoted to this grade can have as much pay there.
pub spec fn Grade.can_match(self, below: Grade) -> Bool {
  not @fills_from_within() or every month: Int {
    cents_in(below, below.top_pay(), month) <= cents_in(self, @top_pay(), month)
  }
}

pub spec fn Plan.promotions_can_keep_pay(self) -> Bool {
  every at in 1..@grades.size { @grades[at].can_match(@grades[at - 1]) }
}

spec fn Plan.has_sound_rises(self) -> Bool {
  @promotions_can_keep_pay() and every grade in @grades {
    stays_within_a_trillion(grade) and grade.pay_rises.all(rise => rise.from_month <= @months)
  }
}

// Finds a mistake in the pay rises of a plan that has no other.
fn Plan.mistake_in_rises(self) -> Text? {
  claim if @top_pay_never_falls() { (result is none) == @has_sound_rises() }

  var scales = List<PayScales>()
  for at, grade in @grades {
    invariant scales.size == at
    invariant every i, made in scales { made.belong_to(@grades[i]) }
    invariant if @top_pay_never_falls() {
      every i in 1..at { @grades[i].can_match(@grades[i - 1]) }
    }

    if grade.pay_rises.any(rise => rise.from_month > @months) {
      return "{grade.name}'s pay_rises go past the last month"
    }

    scales.push(
      PayScales.of(grade) else return "{grade.name}'s pay_rises take pay above a trillion"
    )

    if at > 0
        and grade.fills_from_within()
        and scales[at - 1].overtakes(scales[at]) is some(month) {
      return "{@grades[at - 1].name}'s pay_rises take its top step above {grade.name}'s "
        + "in month {month}, so a promotion could cut pay"
    }
  }

  none
}

// A grade's pay scale, as it rises during the projection.
import ./plan { Grade, Pay, PayRise, PayRises, PaySteps, RisePercent }

// Yearly pay at each step, and what the budget allows each post.
pub data PayScale { steps: PaySteps, budget: Pay }

// The scale before any rise, and then the one that each rise leaves.
pub type PayScales { rises: PayRises, scales: List<PayScale> }

// What a yearly amount comes to after the first `count` rises, each rounded with a half going up.
spec fn cents_after(pay: Pay, rises: [PayRise], count: Int) -> Int {
  if not (0 < count <= rises.size) { return pay.units }
  (cents_after(pay, rises, count - 1) * (10_000 + rises[count - 1].percent.units) + 5000) / 10_000
}

spec fn begun_by(rises: [PayRise], month: Int) -> Int {
  rises.count(rise => rise.from_month <= month)
}

// What one of the grade's yearly amounts comes to in this month.
pub spec fn cents_in(grade: Grade, pay: Pay, month: Int) -> Int {
  cents_after(pay, grade.pay_rises, begun_by(grade.pay_rises, month))
}

// Returns none if that's above the most that pay can be.
fn raise(pay: Pay, percent: RisePercent) -> Pay? {
  Pay.of(try pay.mul_div(10_000 + percent.units, 10_000, :half_up))
}

pub fn PayScale.top(self) -> Pay { @steps[@steps.size - 1] }

fn PayScale.raised(self, percent: RisePercent) -> PayScale? {
  var steps = List<Pay>()
  for pay in @steps { steps.push(try raise(pay, percent)) }
  PayScale { steps, budget: try raise(@budget, percent) }
}

// Returns none if the grade's rises take any of its pay above a trillion.
pub fn PayScales.of(grade: Grade) -> PayScales? {
  var scales: List<PayScale> = [PayScale { steps: grade.pay_steps, budget: grade.budgeted_pay() }]
  for at, rise in grade.pay_rises { scales.push(try scales[at].raised(rise.percent)) }
  PayScales { rises: grade.pay_rises, scales }
}

// This is for a grade of a plan that was accepted.
pub fn PayScales.new(grade: Grade) -> PayScales {
  PayScales.of(grade) else panic("a plan keeps its pay within a trillion")
}

pub fn PayScales.in_month(self, month: Int) -> read PayScale {
  @scales[@rises.partition_point(rise => rise.from_month <= month)]
}

// Returns the first month in which a rise leaves this top step above the other.
pub fn PayScales.overtakes(self, other: PayScales) -> Int? {
  for rise in @rises {
    month = rise.from_month
    if @in_month(month).top() > other.in_month(month).top() { return month }
  }

  none
}

// A grade's pay scale, as it rises during the projection.
import ./plan { Grade, Pay, PayRise, PayRises, PaySteps, RisePercent }

// Yearly pay at each step, and what the budget allows each post.
pub data PayScale { steps: PaySteps, budget: Pay }

// The scale before any rise, and then the one that each rise leaves.
pub type PayScales { rises: PayRises, scales: List<PayScale> }
  claim @scales.size == @rises.size + 1
  claim every count, scale in @scales { scale.follows(@scales[0], @rises, count) }

const trillion_in_cents = 100_000_000_000_000

// One rise, to the nearest cent with a half going up.
spec fn raised_cents(cents: Int, percent: RisePercent) -> Int {
  (cents * (10_000 + percent.units) + 5000) / 10_000
}

// What a yearly amount comes to after the first `count` rises.
spec fn cents_after(pay: Pay, rises: [PayRise], count: Int) -> Int {
  claim result >= pay.units

  if not (0 < count <= rises.size) { return pay.units }
  raised_cents(cents_after(pay, rises, count - 1), rises[count - 1].percent)
}

proof fn never_falls(pay: Pay, rises: [PayRise], fewer: Int, more: Int) {
  require 0 <= fewer <= more <= rises.size
  claim cents_after(pay, rises, fewer) <= cents_after(pay, rises, more)

  if fewer < more { never_falls(pay, rises, fewer, more - 1) }
}

spec fn begun_by(rises: [PayRise], month: Int) -> Int {
  rises.count(rise => rise.from_month <= month)
}

// What one of the grade's yearly amounts comes to in this month.
pub spec fn cents_in(grade: Grade, pay: Pay, month: Int) -> Int {
  cents_after(pay, grade.pay_rises, begun_by(grade.pay_rises, month))
}

// Says whether this is the first scale after `count` rises.
spec fn PayScale.follows(self, first: PayScale, rises: [PayRise], count: Int) -> Bool {
  @steps.size == first.steps.size
    and @budget.units == cents_after(first.budget, rises, count)
    and every step, pay in first.steps { @steps[step].units == cents_after(pay, rises, count) }
}

pub spec fn PayScale.is_that_of(self, grade: Grade, month: Int) -> Bool {
  @steps.size == grade.pay_steps.size
    and @budget.units == cents_in(grade, grade.budgeted_pay(), month)
    and every step, pay in grade.pay_steps { @steps[step].units == cents_in(grade, pay, month) }
}

pub spec fn PayScales.belong_to(self, grade: Grade) -> Bool {
  @rises == grade.pay_rises
    and @scales[0].steps == grade.pay_steps
    and @scales[0].budget == grade.budgeted_pay()
}

pub spec fn PayScales.top_cents(self, month: Int) -> Int {
  cents_after(@scales[0].top(), @rises, begun_by(@rises, month))
}

// Returns none if that's above the most that pay can be.
fn raise(pay: Pay, percent: RisePercent) -> Pay? {
  claim (result is none) == (raised_cents(pay.units, percent) > trillion_in_cents)
  claim if result is some(raised) { raised.units == raised_cents(pay.units, percent) }

  Pay.of(try pay.mul_div(10_000 + percent.units, 10_000, :half_up))
}

pub fn PayScale.top(self) -> Pay {
  claim result == @steps[@steps.size - 1] and every pay in @steps { pay <= result }

  @steps[@steps.size - 1]
}

fn PayScale.raised(self, percent: RisePercent) -> PayScale? {
  claim (result is none)
    == (raised_cents(@budget.units, percent) > trillion_in_cents
      or any pay in @steps { raised_cents(pay.units, percent) > trillion_in_cents })
  claim if result is some(scale) {
    scale.steps.size == @steps.size
      and scale.budget.units == raised_cents(@budget.units, percent)
      and every step, pay in @steps { scale.steps[step].units == raised_cents(pay.units, percent) }
  }

  var steps = List<Pay>()
  for pay in @steps { steps.push(try raise(pay, percent)) }
  PayScale { steps, budget: try raise(@budget, percent) }
}

pub spec fn stays_within_a_trillion(grade: Grade) -> Bool {
  rises = grade.pay_rises
  cents_after(grade.budgeted_pay(), rises, rises.size) <= trillion_in_cents
    and every pay in grade.pay_steps { cents_after(pay, rises, rises.size) <= trillion_in_cents }
}

// Returns none if the grade's rises take any of its pay above a trillion.
pub fn PayScales.of(grade: Grade) -> PayScales? {
  claim (result is not none) == stays_within_a_trillion(grade)
  claim if result is some(made) { made.belong_to(grade) }

  var scales: List<PayScale> = [PayScale { steps: grade.pay_steps, budget: grade.budgeted_pay() }]
  for at, rise in grade.pay_rises {
    invariant scales.size == at + 1
    invariant every count, scale in scales { scale.follows(scales[0], grade.pay_rises, count) }

    spec rises = grade.pay_rises
    proof never_falls(grade.budgeted_pay(), rises, at + 1, rises.size)
    prove every pay in grade.pay_steps {
      cents_after(pay, rises, at + 1) <= cents_after(pay, rises, rises.size)
    } by {
      never_falls(pay, rises, at + 1, rises.size)
    }

    scales.push(try scales[at].raised(rise.percent))
  }

  PayScales { rises: grade.pay_rises, scales }
}

// This is for a grade of a plan that was accepted.
pub fn PayScales.new(grade: Grade) -> PayScales {
  claim result.belong_to(grade)

  PayScales.of(grade) else panic("a plan keeps its pay within a trillion")
}

pub fn PayScales.in_month(self, month: Int) -> read PayScale {
  claim result.follows(@scales[0], @rises, begun_by(@rises, month))

  @scales[@rises.partition_point(rise => rise.from_month <= month)]
}

proof fn begun_rises_come_first(rises: PayRises, month: Int) {
  claim 0 <= begun_by(rises, month) <= rises.size
  claim every at, rise in rises { (rise.from_month <= month) == (at < begun_by(rises, month)) }

  spec point = rises.partition_point(rise => rise.from_month <= month)
  prove begun_by(rises, month) == point
}

// In any month, this top step is as its latest rise left it, and the other hasn't fallen since.
proof fn stays_below(lower: PayScales, upper: PayScales, month: Int) {
  require lower.scales[0].top() <= upper.scales[0].top()
  require every rise in lower.rises {
    lower.top_cents(rise.from_month) <= upper.top_cents(rise.from_month)
  }

  claim lower.top_cents(month) <= upper.top_cents(month)

  begun_rises_come_first(lower.rises, month)
  begun = begun_by(lower.rises, month)
  if begun > 0 {
    latest = lower.rises[begun - 1].from_month
    never_falls(
      upper.scales[0].top(),
      upper.rises,
      begun_by(upper.rises, latest),
      begun_by(upper.rises, month),
    )
  }
}

// Returns the first month in which a rise leaves this top step above the other.
pub fn PayScales.overtakes(self, other: PayScales) -> Int? {
  claim if result is some(month) { @top_cents(month) > other.top_cents(month) }

  // Looking at the months of its own rises is enough, since the other never falls.
  claim if result is none and @scales[0].top() <= other.scales[0].top() {
    every month: Int { @top_cents(month) <= other.top_cents(month) }
  }

  for rise in @rises {
    month = rise.from_month
    if @in_month(month).top() > other.in_month(month).top() { return month }
  }

  prove every month: Int {
    if @scales[0].top() <= other.scales[0].top() { @top_cents(month) <= other.top_cents(month) }
  } by {
    stays_below(self, other, month)
  }

  none
}

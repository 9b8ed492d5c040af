import ./plan { Delay, Grade }
import ./samples {
  PlanShape, budget_by_hand, cost_of, exactly, leaving_at, offers_if_thawed, plain_grade, plan_of,
  planned_by_hand, rates_of, revolving_door, small, term_of, total_wages, yearly_pay_by_hand,
}

test "where nobody leaves, every post is paid every month" {
  trial = run_one(plan_of([plain_grade("A", 10, 12_000)], 0.0), 1, 0)
  expect trial.freeze == trial.no_freeze
  expect trial.freeze.months
    == List.filled(12, MonthTotals { wages: cost_of(10_000), hires: 0, departures: 0 })
}

// Each holder works a month and leaves, and the post then takes a month to offer and two to start.
// So the one post is held in months 0, 4, 8 and 12, and offered in months 2, 6 and 10.
test "a worked example of a freeze" {
  trial = run_one(revolving_door(), 1, 0)
  expect trial.no_freeze.months.map(month => month.hires) == [0, 0, 0, 1, 0, 0, 0, 1, 0, 0, 0, 1]
  expect trial.no_freeze.grades[0].empty_months == [0, 3, 0, 6]
  expect trial.no_freeze.grades[0].chains == 3 and trial.no_freeze.grades[0].chain_months == 9

  // In the freeze, month 4's start is honored, and month 6's offer waits until month 7.
  expect trial.freeze.months.map(month => month.hires) == [0, 0, 0, 1, 0, 0, 0, 0, 1, 0, 0, 0]
  expect trial.freeze.grades[0].empty_months == [0, 3, 1, 6]
  expect total_wages(trial.freeze) == cost_of(2000)
}

fn headcount(plan: Plan, outcome: Outcome, month: Int) -> Int {
  totals = outcome.months[month - 1]
  plan.grades.sum(grade => planned_by_hand(grade, month))
    + totals.awaiting_closure
    - totals.empty_posts
}

test "headcount and money add up" (shape: PlanShape, seed: u8) {
  plan = shape.maybe_rising(shape.plan())
  outcome = run_one(plan, seed, 0).outcome(each(Scenario.all))
  for at in 1..plan.months {
    month = outcome.months[at]
    expect headcount(plan, outcome, at + 1) - headcount(plan, outcome, at)
      == month.hires - month.departures
  }

  var explained: Cost = 0
  for index, totals in outcome.grades {
    grade = plan.grades[index]
    for month in 1..=plan.months {
      explained += budget_by_hand(grade, month) * planned_by_hand(grade, month)
    }

    explained += totals.awaiting_budget - totals.empty_budget.sum() + totals.paid_over_budget
  }

  expect explained == total_wages(outcome)
}

// Says why a post is empty, from the plan's freeze and not from how late the search is.
fn wait_by_hand(post: Post, month: Int, is_frozen: Bool) -> Wait? {
  match post.status {
    :held(_) | :closed => none
    :accepted(_, _) => :notice
    :open(Search { route: :within, .. }, _) => :promotion
    :open(Search { due, .. }, _) => if is_frozen and due <= month { :freeze } else { :search }
  }
}

// One month of an empty post.
data Vacancy { grade: Size, wait: Wait, is_after_promotion: Bool, budget: Cost }

test "a projection's totals agree with a count of each month's posts" (shape: PlanShape, seed: u8) {
  plan = shape.maybe_rising(shape.plan())
  scenario = each(Scenario.all)
  outcome = run_one(plan, seed, 0).outcome(scenario)
  var company = Company.invent(plan, seed, 0)
  if scenario is :freeze { company.set_freeze(plan.freeze) }

  var events = List<Event>(), vacancies = List<Vacancy>(), awaiting = List<List<Int>>()
  for at, totals in outcome.months {
    month = at + 1
    is_frozen = scenario is :freeze and 0 <= month - plan.freeze.first_month < plan.freeze.months
    happened = company.advance()
    var wages: Cost = 0, empty_posts = 0
    for post in company.roster.posts {
      if post.status is :held(person) {
        wages += yearly_pay_by_hand(plan.grades[post.grade], person, month).units
      }

      wait = wait_by_hand(post, month, is_frozen) else continue
      (:open(_, chain) | :accepted(_, chain)) = post.status else panic("the post is empty")
      vacancies.push(Vacancy {
        grade: post.grade,
        wait,
        is_after_promotion: chain.grade != post.grade,
        budget: budget_by_hand(plan.grades[post.grade], month),
      })

      empty_posts += 1
    }

    expect totals.wages == wages
    expect totals.empty_posts == empty_posts
    expect totals.departures == happened.count(event => event is :departed(_))
    events += happened

    awaiting.push(List.filled_by(plan.grades.size, index => {
      company.roster.posts.count(post => post.grade == index and post.status is not :closed)
        - planned_by_hand(plan.grades[index], month)
    }))

    expect totals.awaiting_closure == awaiting[at].sum()
  }

  for index, totals in outcome.grades {
    awaiting_budgets = List.filled_by(plan.months, at => {
      budget_by_hand(plan.grades[index], at + 1) * awaiting[at][index]
    })

    expect totals.awaiting_budget == awaiting_budgets.sum()
    expect totals.awaiting_at_end == awaiting[plan.months - 1][index]
    in_grade = vacancies.filter(vacancy => vacancy.grade == index)
    for wait in Wait.all {
      waiting = in_grade.filter(vacancy => vacancy.wait == wait)
      expect totals.empty_months[Int(wait)] == waiting.size
      expect totals.empty_budget[Int(wait)] == waiting.sum(vacancy => vacancy.budget)
    }

    expect totals.empty_budget_after_promotion
      == in_grade.filter(vacancy => vacancy.is_after_promotion).sum(vacancy => vacancy.budget)

    months_served = events.filter_map(event => {
      if event is :promoted(from, months) and from == index { months } else { none }
    })

    expect totals.promoted_out == months_served.size
    expect totals.months_before_promotion == months_served.sum()
  }
}

test "a grade's longest chain stands when a shorter one follows" {
  var outcome = Outcome { months: [], grades: List.filled(3, GradeTotals {}) }
  outcome.count_event(:offered(0, Chain { grade: 2, began: 1 }, 6))
  outcome.count_event(:offered(2, Chain { grade: 2, began: 4 }, 6))
  expect outcome.grades[2] == GradeTotals {
    outside_offers: 1,
    chains: 2,
    chain_jobs: 4,
    chain_months: 7,
    longest_chain: 3,
  }
}

test "the two scenarios are the same until the freeze" (shape: PlanShape, seed: u8) {
  plan = Plan { ..shape.plan(), settling_years: each(0, 1, 40) }
  trial = run_one(plan, seed, 0)
  before = plan.freeze.first_month - 1
  expect trial.freeze.months[..before] == trial.no_freeze.months[..before]
  expect trial.no_freeze.grades.all(grade => grade.empty_months[Int(Wait.freeze)] == 0)
}

fn without_money(take outcome: Outcome) -> Outcome {
  for edit month in outcome.months { month.wages = 0 }
  for edit totals in outcome.grades {
    totals.empty_budget = [0; 4]
    totals.empty_budget_after_promotion = 0
    totals.paid_over_budget = 0
    totals.awaiting_budget = 0
  }

  outcome
}

test "rises change only money, and none of it before the first" (shape: PlanShape, seed: u8) {
  flat = shape.plan()
  rising = shape.with_rises(flat)
  first = rising.grades.flat_map(grade => grade.pay_rises.map(rise => rise.from_month)).min()
  before = (first else (flat.months + 1)) - 1
  scenario = each(Scenario.all)
  with_rises = run_one(rising, seed, 0).outcome(scenario)
  without = run_one(flat, seed, 0).outcome(scenario)
  expect without_money(with_rises) == without_money(without)
  expect with_rises.months[..before] == without.months[..before]

  // Stopping before the first rise shows the reasons for the gap up to then.
  if before > 0 {
    expect run_one(Plan { ..rising, months: before }, seed, 0)
      == run_one(Plan { ..flat, months: before }, seed, 0)
  }
}

// With no delays, every post is held again in month 7. With one step and one rate, it doesn't
// matter by whom.
test "once a freeze is made up, the scenarios have the same departures again" {
  trial = run_one(plan_of([plain_grade("A", 500, 12_000)], 40.0), 1, 0)
  expect trial.freeze.months[5].empty_posts > 0 and trial.freeze.months[6].empty_posts == 0
  expect trial.freeze.months[7..] == trial.no_freeze.months[7..]
}

// The freeze always holds up the clerk's offer. No clerk is ever promoted, so that can't reach the
// grades above, and in most trials it holds up no offer of theirs.
test "a freeze changes nothing in the grades that it doesn't reach" {
  clerk = Grade { ..plain_grade("Clerk", 1, 12_000), leaving: leaving_at(100.0) }
  manager = Grade {
    ..plain_grade("Manager", 10, 90_000),
    months_to_offer: Delay { min: 1, max: 6 },
    months_to_start: Delay { min: 0, max: 3 },
  }

  director = Grade {
    ..manager,
    name: "Director",
    percent_from_within: 50.0,
    months_to_promote: Delay { min: 0, max: 3 },
  }

  freeze = Freeze { first_month: 1, months: 1 }
  plan = Plan { ..plan_of([clerk, manager, director], 20.0), months: 36, freeze }
  unreached = run(plan, 1, 20).filter(trial => {
    trial.freeze.grades[1..].all(grade => grade.empty_months[Int(Wait.freeze)] == 0)
  })

  expect unreached.size >= 10
  for trial in unreached {
    expect trial.freeze.grades[1..] == trial.no_freeze.grades[1..]
  }
}

// This doesn't ask which posts are blocked. It lifts the freeze in the last month, and sees which
// offers go out. It tries each month as the last, so the freeze ends before, with and after it.
test "no chain is left out because the freeze blocked its offer" (shape: PlanShape, seed: u8) {
  var plan = shape.plan()
  if each(false, true) {  // With fixed delays to start, the bounds below meet.
    for edit grade in plan.grades { grade.months_to_start = exactly(grade.months_to_start.max) }
  }

  opening = Company.invent(plan, seed, 0)
  thaw = plan.freeze.first_month + plan.freeze.months
  var company = copy opening, made = List<Event>()
  company.set_freeze(plan.freeze)
  for month in 1..=plan.months {
    is_frozen = plan.freeze.first_month <= month < thaw
    blocked = if is_frozen { offers_if_thawed(copy company) } else { [] }
    made += company.advance()

    for origin, totals in project(Plan { ..plan, months: month }, :freeze, opening).grades {
      var chains = 0, least = 0, most = 0
      for at, event in made + blocked {
        :offered(grade, chain, start) = event else continue
        if chain.grade != origin { continue }
        delay = plan.grades[grade].months_to_start
        chains += 1
        least += (if at < made.size { start } else { thaw + delay.min }) - chain.began
        most += (if at < made.size { start } else { thaw + delay.max }) - chain.began
      }

      expect totals.chains == chains
      expect least <= totals.chain_months <= most
      expect totals.outside_offers
        == made.count(e => e is :offered(grade, _, _) and grade == origin)
    }
  }
}

test "trials give the same results in parallel as one at a time" {
  expect run(small(), 5, 6) == List.filled_by(6, index => run_one(small(), 5, index))
}

test "each trial invents its own workforce" {
  results = run(small(), 5, 6)
  expect results.all(trial => results.count(other => other.no_freeze == trial.no_freeze) == 1)
}

fn is_near(measured: F64, expected: F64) -> Bool { (measured / expected - 1.0).abs() < 0.04 }

// The expected values come from queueing theory, and not from this program.
test "long-run averages match the plan's rates" {
  lower = Grade { ..plain_grade("A", 600, 12_000), months_to_offer: Delay { min: 1, max: 5 } }
  upper = Grade { ..plain_grade("B", 300, 24_000), percent_from_within: 60.0 }
  outcome = run_one(Plan { ..plan_of([lower, upper], 40.0), months: 600 }, 1, 0).no_freeze
  [a, b] = outcome.grades else panic("there are two grades")

  chance = 1.0 - 0.6.pow(1.0 / 12.0)
  expect is_near(F64(b.chains), 300.0 * 600.0 * chance)
  expect is_near(F64(a.promoted_out) / F64(b.chains), 0.6)
  expect is_near(F64(b.chain_jobs) / F64(b.chains), 1.6)
  expect is_near(F64(b.chain_months) / F64(b.chains), 0.6 * 3.0)
  expect b.longest_chain == 2 and a.longest_chain == 1

  // Each opening in A lasts three months on average.
  expect is_near(F64(a.empty_months.sum()), 3.0 * F64(a.outside_offers))

  // Promotion is by lot, so the promoted have served as long as anyone does in A.
  held_months = 600 * 600 - a.empty_months.sum()
  stay = F64(held_months) / F64(a.outside_offers)
  expect is_near(F64(a.months_before_promotion) / F64(a.promoted_out), stay)
}

// Everyone leaves after a month, so each post's offer is blocked until month 13. The start is 0 to
// 6 months after that.
test "blocked chains take the grade's whole range of delays to start" {
  grade = Grade { ..plain_grade("A", 2000, 12_000), months_to_start: Delay { min: 0, max: 6 } }
  frozen = Plan { ..plan_of([grade], 100.0), freeze: Freeze { first_month: 1, months: 12 } }
  totals = run_one(frozen, 1, 0).freeze.grades[0]
  expect totals.chains == 2000

  // Each was blocked from its departure to the end of month 12.
  months_after_the_end = totals.chain_months - totals.empty_months[Int(Wait.freeze)]
  expect is_near(F64(months_after_the_end) / 2000.0, 3.0)
}

// The searches outlast the one year of settling, so many of these chains began before it.
test "with a fixed term, a chain that began before settling has its whole length" {
  grade = Grade {
    ..plain_grade("A", 4300, 12_000),
    months_to_offer: exactly(25),
    months_to_start: exactly(5),
    leaving: term_of(1),
  }

  plan = Plan { ..plan_of([grade], 0.0), months: 43, settling_years: 1 }
  totals = run_one(plan, 1, 0).no_freeze.grades[0]
  expect totals.chains == 4300 and totals.chain_months == 30 * 4300
}

const example: [u8] = embed "../examples/company.json"

// Divides a total for year 1 by that for year 10, with no freeze.
fn first_year_over_tenth(results: [Trial], measure: fn(MonthTotals) -> F64) -> F64 {
  results.sum(trial => trial.no_freeze.months[..12].sum(measure))
    / results.sum(trial => trial.no_freeze.months[108..].sum(measure))
}

// Returns the example for ten years, at a tenth of its size.
fn example_decade() -> Plan {
  var decade = Plan { ..plan.parse(example), months: 120 }
  for edit grade in decade.grades { grade.positions /= 10 }
  decade
}

// If the invented workforce didn't match the plan, the numbers would drift as it wore off.
test "with no freeze, the first year is like the tenth" {
  var decade = example_decade()
  if each(false, true) { decade.leaving = leaving_at(30.0) }
  results = run(decade, 1, 40)
  expect (first_year_over_tenth(results, month => F64(month.wages)) - 1.0).abs() < 0.003
  expect is_near(first_year_over_tenth(results, month => F64(month.departures)), 1.0)
  expect is_near(first_year_over_tenth(results, month => F64(month.empty_posts)), 1.0)
}

// Many founders outlast 20 years of settling here, so it matters how they were drawn. A last rate
// of 100% is a fixed term, whose posts are spread through their cycle. With 99.99% they all begin
// as held, with lengths of service from `draw_tenures`.
test "where careers are long, wages drift by less than half a percent in ten years" {
  leaving = rates_of([(0, 4.0), (30, each(99.99, 100.0))])
  results = run(Plan { ..example_decade(), settling_years: each(20, 40), leaving }, 1, 40)
  expect (first_year_over_tenth(results, month => F64(month.wages)) - 1.0).abs() < 0.005
}

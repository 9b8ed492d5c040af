// Runs the trials, and adds up what happens in each.
import parallel
import ./company { Company, Event }
import ./pay
import ./plan { Count, Freeze, Pay, Plan }
import ./roster { Chain, Post, Roster, Search }
import ./scales { PayScale }

pub table Scenario | title: Str {
  no_freeze        | "No freeze"
  freeze           | "With freeze"
}

// Why a post is empty.
pub table Wait | title: Str {
  promotion    | "waiting for a promotion"
  search       | "searching outside"
  freeze       | "offer blocked by the freeze"
  notice       | "offer accepted, not yet started"
}

// Only a freeze leaves a post open once its offer is due.
fn Wait.of(search: Search, month: Int) -> Wait {
  if search.route is :within { :promotion } else if search.due > month { :search } else { :freeze }
}

// Money in twelfths of a cent, in which a month's pay is whole. So costs add up exactly, where
// floats would lose a little with each wage.
pub type Cost = i128

pub fn cost_per_month(yearly: Pay) -> Cost { yearly.units }

// Converts a finished total to the plan's currency, for statistics and printing.
pub fn in_currency(cost: Cost) -> F64 { F64(cost) / 1200.0 }

pub data MonthTotals {
  wages: Cost = 0,
  empty_posts: Int = 0,
  awaiting_closure: Int = 0,
  hires: Int,
  departures: Int,
}

// One grade's totals over the whole projection. A post's budget is added up month by month.
pub data GradeTotals {
  empty_months: [Int; 4] = [0; 4],         // by Wait
  empty_budget: [Cost; 4] = [0; 4],        // for those months
  empty_budget_after_promotion: Cost = 0,  // the part of that for posts whose holder moved up
  paid_over_budget: Cost = 0,              // to those in post, and negative if they earn less
  awaiting_budget: Cost = 0,               // for posts awaiting closure, held or not
  awaiting_at_end: Int = 0,
  outside_offers: Int = 0,
  blocked_at_end: Int = 0,  // outside offers that are due by the last month, and not made
  promoted_out: Int = 0,
  months_before_promotion: Int = 0,
  // These count the chains that began in this grade, and whose last offer was either accepted or
  // still blocked by the freeze at the end.
  chains: Int = 0,
  chain_jobs: Int = 0,
  chain_months: Int = 0,
  longest_chain: Int = 0,
}

pub data Outcome { months: List<MonthTotals>, grades: List<GradeTotals> }

// Both outcomes begin from the same workforce.
pub data Trial { no_freeze: Outcome, freeze: Outcome }

pub fn Trial.outcome(self, scenario: Scenario) -> read Outcome {
  match scenario {
    :no_freeze => @no_freeze
    :freeze => @freeze
  }
}

fn Outcome.count_event(edit self, event: Event) {
  match event {
    :departed(_) => {}
    :promoted(from_grade, months_in_grade) => {
      @grades[from_grade].promoted_out += 1
      @grades[from_grade].months_before_promotion += months_in_grade
    }
    :offered(grade, chain, start) => {
      @grades[grade].outside_offers += 1
      @count_chain(chain, grade, start)
    }
  }
}

// The chain ends when an outsider starts in `last_grade`.
fn Outcome.count_chain(edit self, chain: Chain, last_grade: Size, start: Int) {
  jobs = chain.grade - last_grade + 1  // Each promotion moves a chain down by one grade.
  edit origin = @grades[chain.grade]
  origin.chains += 1
  origin.chain_jobs += jobs
  origin.chain_months += start - chain.began
  origin.longest_chain = max(origin.longest_chain, jobs)
}

spec fn is_overdue(post: Post, origin: Size, month: Int) -> Bool {
  post.status is :open(Search { route: :outside, due, .. }, chain)
    and due <= month
    and chain.grade == origin
}

// Counts each offer that's still blocked, and its chain. It goes out in the month after the freeze.
fn Outcome.count_blocked(edit self, freeze: Freeze, company: Company) {
  // Each grade gains just the chains that it began, and whose outside offer is due but not made.
  claim @grades.size == old @grades.size
  claim every origin, was in old @grades {
    @grades[origin].chains
      == was.chains
        + company.roster.posts.count(post => is_overdue(post, origin, company.roster.month))
  }

  for at, post in company.roster.posts {
    :open(search, chain) = post.status else continue
    if Wait.of(search, company.roster.month) is :freeze {
      @grades[post.grade].blocked_at_end += 1
      @count_chain(chain, post.grade, freeze.last_month() + 1 + company.notice(at, search.due))
    }
  }
}

fn Outcome.count_posts(
  edit self,
  plan: Plan,
  scales: [read PayScale],
  roster: Roster,
  edit month: MonthTotals,
) {
  claim month.empty_posts
    == old month.empty_posts + roster.planned.sum() + roster.awaiting.sum() - roster.headcount()
  claim month.awaiting_closure == old month.awaiting_closure
  claim month.hires == old month.hires and month.departures == old month.departures

  for at, post in roster.posts {
    invariant month.empty_posts
      == old month.empty_posts
        + roster.posts[..at].count(each => each.status is not :closed)
        - roster.posts[..at].count(each => each.status is :held(_))

    edit totals = @grades[post.grade]
    scale = scales[post.grade]
    budget = cost_per_month(scale.budget)
    (wait, chain) = match post.status {
      :held(person) => {
        wage = cost_per_month(pay.current(plan.grades[post.grade], scale, person, roster.month))
        month.wages += wage
        totals.paid_over_budget += wage - budget
        continue
      }
      :open(search, chain) => (Wait.of(search, roster.month), chain)
      :accepted(_, chain) => (Wait.notice, chain)
      :closed => continue
    }

    month.empty_posts += 1
    totals.empty_months[Int(wait)] += 1
    totals.empty_budget[Int(wait)] += budget
    if chain.grade > post.grade { totals.empty_budget_after_promotion += budget }
  }
}

fn Outcome.count_awaiting_budget(edit self, scales: [read PayScale], roster: Roster) {
  for index, awaiting in roster.awaiting {
    @grades[index].awaiting_budget += cost_per_month(scales[index].budget) * awaiting
  }
}

// The posts that aren't empty, out of those that are planned or await closure.
spec fn headcount_in(plan: Plan, month: Int, totals: MonthTotals) -> Int {
  plan.grades.sum(grade => grade.planned(month)) + totals.awaiting_closure - totals.empty_posts
}

// Each month's headcount is the last one's, plus its hires and minus its departures.
spec fn headcount_adds_up(plan: Plan, opening: Int, months: [MonthTotals]) -> Bool {
  every at, month in months {
    before = if at == 0 { opening } else { headcount_in(plan, at, months[at - 1]) }
    headcount_in(plan, at + 1, month) == before + month.hires - month.departures
  }
}

// Runs one scenario, from a workforce that was invented for this plan.
fn project(plan: Plan, scenario: Scenario, take company: Company) -> Outcome {
  proved require plan.promotions_can_keep_pay() and company.follows(plan)
  proved require company.roster.month == 0 and company.roster.freeze is none

  // Nobody is promoted before serving the plan's minimum for the grade that they leave.
  claim before Roster.promote(roster, from, _, _, _) {
    roster.posts[from].status is :held(person)
      and plan.grades.get(roster.posts[from].grade) is some(grade)
      and roster.month - person.entered_grade >= grade.min_months_in_grade
  }

  // No promotion cuts pay.
  claim before Roster.promote(roster, from, _, step, _) {
    roster.posts.get(from) is some(Post { grade, status: :held(person) })
      and plan.grades.get(grade) is some(below)
      and plan.grades.get(grade + 1) is some(above)
      and pay.is_no_cut(below, above, person, step, roster.month)
  }

  // Offers are blocked in just the plan's frozen months, and only in the scenario with the freeze.
  claim before Roster.offer(roster, _, _) {
    roster.is_frozen()
      == (scenario is :freeze and 0 <= roster.month - plan.freeze.first_month < plan.freeze.months)
  }

  // In each month that's counted, a grade's held and empty posts add up to the plan's number for
  // that month plus those awaiting closure.
  claim before Outcome.count_posts(_, _, _, roster, _) {
    every index, grade in plan.grades {
      roster.awaiting.get(index) is some(awaiting)
        and roster.posts.count(post => post.grade == index and post.status is not :closed)
          == grade.planned(roster.month) + awaiting
    }
  }

  // Wages and budgets are counted at the scales that the plan's rises give for that month.
  claim before Outcome.count_posts(_, _, scales, roster, _) {
    every index, grade in plan.grades {
      scales.get(index) is some(scale) and scale.is_that_of(grade, roster.month)
    }
  }

  claim result.months.size == plan.months
  claim headcount_adds_up(plan, old company.roster.headcount(), result.months)

  // Starting a new roster would get around the rules on how one changes.
  claim Roster.new never called

  if scenario is :freeze { company.set_freeze(plan.freeze) }
  var outcome = Outcome { months: [], grades: List.filled(plan.grades.size, GradeTotals {}) }
  for done in 0..plan.months {
    invariant company.follows(plan) and company.roster.month == done
    invariant company.roster.headcount()
      == if done == 0 {
        old company.roster.headcount()
      } else {
        headcount_in(plan, done, outcome.months[done - 1])
      }

    hires_before = company.roster.hires
    departures_before = company.roster.departures
    for event in company.advance() { outcome.count_event(event) }

    var month = MonthTotals {
      awaiting_closure: company.roster.awaiting.sum(),
      hires: company.roster.hires - hires_before,
      departures: company.roster.departures - departures_before,
    }

    scales = company.pay_scales()
    outcome.count_posts(plan, scales, company.roster, edit month)
    outcome.count_awaiting_budget(scales, company.roster)
    outcome.months.push(month)
  }

  // These two go by how the last month leaves things.
  for index, awaiting in company.roster.awaiting {
    outcome.grades[index].awaiting_at_end = awaiting
  }

  outcome.count_blocked(plan.freeze, company)
  outcome
}

fn run_one(plan: Plan, seed: Int, index: Int) -> Trial {
  proved require plan.promotions_can_keep_pay()

  company = Company.invent(plan, seed, index)
  Trial { no_freeze: project(plan, :no_freeze, company), freeze: project(plan, :freeze, company) }
}

pub fn run(plan: Plan, seed: Int, count: Count) -> List<Trial> {
  proved require plan.promotions_can_keep_pay()

  // A trial's scenarios begin from one workforce. They depend on the plan, the seed and the trial's
  // number, and on nothing else.
  claim result.size == count
  claim every index, trial in result {
    every scenario: Scenario {
      identical(trial.outcome(scenario), project(plan, scenario, Company.invent(plan, seed, index)))
    }
  }

  parallel.filled_by(count, index => run_one(plan, seed, index))
}

// The report's tables, one at a time. See also budget_gap.tests and whole_reports.tests.
import ./company { Company, Event }
import ./monthly { as_csv }
import ./pay
import ./plan { Freeze, Grade, Money }
import ./samples {
  PlanShape, changes_of, cost_of, eleven_trials, exactly, leaving_at, offers_if_thawed, pay_by_hand,
  plain_grade, plan_of, revolving_door, rises_of,
}

pub fn with_report_of<T>(plan: Plan, results: [Trial], look: fn(Report) -> T, seed: Int = 1) -> T {
  look(Report { plan, seed, trials: results })
}

// Runs three trials of the plan, and looks at their report.
fn with_report<T: Owned>(plan: Plan, look: fn(Report) -> T) -> T {
  with_report_of(plan, trials.run(plan, 1, 3), look)
}

// Makes up trials that differ, so that a mean, a median and any one trial's figure can be told
// apart.
fn with_uneven_report(fill: fn(edit Trial, Int), look: fn(Report)) {
  grades = [plain_grade("A", 10, 12_000), plain_grade("B", 2, 24_000)]
  plan = Plan { ..plan_of(grades, 0.0), months: 24 }
  with_report_of(plan, eleven_trials(plan, fill), look)
}

// Returns a section's lines below its title and headings, with the padding taken out.
fn rows_of(text: Str) -> List<Text> { text.lines()[2..].map(line => line.words().list().join(" ")) }

// Returns the words that follow the label, in the section's one row that has it.
fn row_after(text: Str, label: Str) -> List<Text> {
  [row] =
    rows_of(text).filter(each => each.starts_with("{label} ")) else panic("one row has the label")
  row.trim_prefix(label).words().map(word => "{word}")
}

// Returns each scenario's figure in a line of the budget's gap.
fn gap_figures(report: Report, label: Str) -> List<Text> { row_after(report.budget_gap(), label) }

// Reads a figure as it's printed, counting in its last digit.
fn digits_of(figure: Str) -> Int {
  figure.replace(",", "").replace(".", "").to_int() else panic("a figure is a number")
}

// The lead leaves after a month, and two months later the clerk moves up and is replaced at once.
// That's in months 3, 6, 9 and 12. With the freeze, month 6's clerk isn't replaced until month 7,
// so the next is promoted after two months instead of three.
fn two_rungs() -> Plan {
  lead = Grade {
    ..plain_grade("Lead", 1, 24_000),
    percent_from_within: 100.0,
    months_to_promote: exactly(2),
    leaving: leaving_at(100.0),
  }

  plan_of([plain_grade("Clerk", 1, 12_000), lead], 0.0)
}

// --- Which tables there are ---

test "a report of two grades has its heading and all six tables" {
  plan = Plan { ..two_rungs(), freeze: Freeze { first_month: 4, months: 1 } }
  with_report(plan, report => {
    expect report.text().split_text("\n\n").map(part => "{part.lines()[0]}") == [
      "2 positions over 12 months, with a freeze in month 4.",
      "Wage cost",
      "Why spending differs from the budget",
      "Empty posts in an average month",
      "Time to promotion: average months in grade, among those promoted",
      "Percent of jobs filled from within",
      "Vacancy chains, until an outsider starts (means, with no freeze unless it says so)",
    ]
  })
}

test "any plan has a report" (shape: PlanShape) {
  with_report(shape.plan(), report => { expect not report.text().contains("NaN") })
}

// --- Wage cost ---

test "a part of a year has its own row and budget" {
  with_report(Plan { ..plan_of([plain_grade("A", 1, 1200)], 0.0), months: 13 }, report => {
    expect rows_of(report.wage_cost())[1..] == [
      "Year 2 (1 month) 100 100 (100 to 100) 100 (100 to 100) 0 (0 to 0)",
      "Total 1,300 1,300 (1,300 to 1,300) 1,300 (1,300 to 1,300) 0 (0 to 0)",
    ]
  })
}

// The medians are 200 a month apart, but the median saving within a trial is 179.
test "each year has its own wages, and the freeze's saving is taken within each trial" {
  with_uneven_report(
    (edit trial, n) => {
      for at in 0..24 {
        base = if at < 12 { 1000 } else { 2000 }
        trial.no_freeze.months[at].wages = cost_of(base + n * n)
        trial.freeze.months[at].wages = cost_of(base - 200 + ((n + 3) % 11).pow(2))
      }
    },
    report => {
      expect rows_of(report.wage_cost()) == [
        "Year 1 168,000 12,300 (12,012 to 12,972) 9,900 (9,612 to 10,572) 2,148 (1,860 to 3,360)",
        "Year 2 168,000 24,300 (24,012 to 24,972) 21,900 (21,612 to 22,572) 2,148 (1,860 to 3,360)",
        "Total 336,000 36,600 (36,024 to 37,944) 31,800 (31,224 to 33,144) 4,296 (3,720 to 6,720)",
      ]
    },
  )
}

// A grade's size, and any amount from a cent to the most that a plan allows.
type Crowd = Int where 1 <= it <= 300
type Digits = Int where 0 <= it <= 14

// Returns the yearly pay, in cents, of those in post in each month of the first trial.
fn payrolls(plan: Plan, scenario: Scenario) -> List<i128> {
  var company = Company.invent(plan, 1, 0)
  if scenario is :freeze { company.set_freeze(plan.freeze) }
  List.filled_by(plan.months, at => {
    _ = company.advance()
    company.roster.posts.sum(post => {
      :held(person) = post.status else return i128(0)
      grade = plan.grades[post.grade]
      i128(
        pay_by_hand(grade, grade.pay_steps[pay.current_step(grade, person, at + 1)], at + 1).units
      )
    })
  })
}

// Says whether a figure is a twelfth of the yearly pay, to its last digit or else its fifteenth.
fn is_twelfth_of(figure: Str, cents_per_digit: Int, yearly_cents: i128) -> Bool {
  (i128(digits_of(figure)) * cents_per_digit * 12 - yearly_cents).abs()
    <= cents_per_digit * 6 + yearly_cents / 10.pow(15)
}

test "every printed wage cost is what was paid, at any size of pay and budget" (
  shape: PlanShape,
  crowd: Crowd,
  pay_digits: Digits,
  budget_digits: Digits,
) {
  var plan = shape.plan()
  for index, edit grade in plan.grades {
    grade.positions = crowd
    grade.budget_pay = Money.units(10.pow(budget_digits))
    grade.pay_steps = [Money.units(10.pow(pay_digits).ceil_div(9 - index))]
  }

  plan = shape.maybe_rising(plan)
  with_report_of(plan, trials.run(plan, 1, 1), report => {
    cents_per_digit = if report.money() is :whole {
      100
    } else if report.money() is :thousands {
      100_000
    } else {
      1_000_000
    }

    by_month = as_csv(plan, report.trials)
    for column, scenario in Scenario.all {
      paid = payrolls(plan, scenario)
      rows = by_month.lines().filter(line => line.contains(",{scenario.name},wage_cost,"))
      for at, yearly_cents in paid {
        expect is_twelfth_of(rows[at].split(',').list()[4], 1, yearly_cents)
      }

      total = row_after(report.wage_cost(), "Total")[1 + 4 * column]
      expect is_twelfth_of(total, cents_per_digit, paid.sum())
      below_reasons = gap_figures(report, "Wage cost")[column]
      expect is_twelfth_of(below_reasons, cents_per_digit, paid.sum())
    }
  })
}

// --- The unit of money ---

test "the unit of money goes by a year's budget" {
  with_report(plan_of([plain_grade("A", 1, 1_200_000)], 0.0), report => {
    expect report.wage_cost().starts_with("Wage cost, in thousands\n")
    expect gap_figures(report, "Budget, with every post filled") == ["1,200", "1,200"]
  })
}

test "the unit of money goes by the positions before any change" {
  grade = Grade { ..plain_grade("A", 1, 600_000), position_changes: changes_of([(1, 200)]) }
  with_report(plan_of([grade], 0.0), report => {
    expect gap_figures(report, "Budget, with every post filled") == ["120,000,000", "120,000,000"]
  })
}

test "the unit of money goes by the budget before any rise" {
  grade = Grade { ..plain_grade("A", 1, 600_000), pay_rises: rises_of([(1, 100)]) }
  with_report(plan_of([grade], 0.0), report => {
    expect gap_figures(report, "Budget, with every post filled") == ["1,200,000", "1,200,000"]
  })
}

// --- Empty posts, and posts awaiting closure ---

test "empty posts, worked by hand" {
  with_report(revolving_door(), report => {
    expect rows_of(report.empty_posts()) == [
      "Clerk 1 0.8 (0.8 to 0.8) 0.8 (0.8 to 0.8)",
      "All grades 1 0.8 (0.8 to 0.8) 0.8 (0.8 to 0.8)",
      "All, in the worst month 1 1.0 (1.0 to 1.0) 1.0 (1.0 to 1.0)",
    ]
    expect not report.text().contains("Time to promotion")
  })
}

test "empty posts are given for each grade, and for each trial's worst month" {
  with_uneven_report(
    (edit trial, n) => {
      trial.freeze.grades[1].empty_months[Int(Wait.notice)] = 24 * n
      trial.freeze.months[1 + n].empty_posts = 18 * n
      trial.freeze.months[23].empty_posts = 6 * n
    },
    report => {
      expect rows_of(report.empty_posts()) == [
        "A 10 0.0 (0.0 to 0.0) 0.0 (0.0 to 0.0)",
        "B 2 0.0 (0.0 to 0.0) 5.0 (1.0 to 9.0)",
        "All grades 12 0.0 (0.0 to 0.0) 5.0 (1.0 to 9.0)",
        "All, in the worst month 12 0.0 (0.0 to 0.0) 90.0 (18.0 to 162.0)",
      ]
    },
  )
}

test "posts awaiting closure have a mean cost, and a range for each changed grade" {
  grades = [
    plain_grade("A", 10, 12_000),
    Grade { ..plain_grade("B", 2000, 24_000), position_changes: changes_of([(2, 5), (12, 1500)]) },
  ]

  plan = plan_of(grades, 0.0)
  results = eleven_trials(plan, (edit trial, n) => {
    trial.freeze.grades[1].awaiting_budget = cost_of(2000 * n * n)
    trial.freeze.grades[1].awaiting_at_end = 2 * n * n
  })

  with_report_of(plan, results, report => {
    expect gap_figures(report, "Budget, with every post filled") == ["7,220", "7,220"]
    expect gap_figures(report, "Posts awaiting closure") == ["0", "70"]
    expect rows_of(report.awaiting_closure()) == ["B 1,500 0.0 (0.0 to 0.0) 50.0 (2.0 to 162.0)"]
  })
}

// --- Time to promotion ---

test "promotions and chains, worked by hand" {
  with_report(two_rungs(), report => {
    expect rows_of(report.time_to_promotion()) == ["Clerk 0 3.0 (3.0 to 3.0) 2.8 (2.8 to 2.8)"]
    expect rows_of(report.filled_from_within()) == ["Lead 100.0 100.0 100.0"]
    expect rows_of(report.chains()) == ["Clerk 0.0 none 0 none none", "Lead 4.0 2.0 2 2.0 2.3"]
    expect gap_figures(report, "Empty: waiting for a promotion") == ["-16,000", "-16,000"]
    expect report.budget_gap().contains("make up 0 of the empty posts' pay, or 1,000 with")
  })
}

// The lead leaves after a month and the clerk then moves up, so each clerk serves just this long.
fn promotion_every(months: Int) -> Plan {
  var plan = two_rungs()
  plan.grades[1].months_to_promote = exactly(months - 1)
  plan
}

test "a clerk who is promoted every 251 months waits 251 months" {
  with_report(Plan { ..promotion_every(251), months: 24 }, report => {
    expect rows_of(report.time_to_promotion())
      == ["Clerk 0 251.0 (251.0 to 251.0) 251.0 (251.0 to 251.0)"]
  })
}

type Career = Int where 1 <= it <= 40 * 12

// However long the founders had served, none of that is left in the figure.
test "time to promotion is what the plan gives, for any wait of up to 40 years" (months: Career) {
  with_report(Plan { ..promotion_every(months), months }, report => {
    expect rows_of(report.time_to_promotion())[0]
      .starts_with("Clerk 0 {months}.0 ({months}.0 to {months}.0) ")
  })
}

test "a minimum that nobody reaches shows as no promotions" {
  var plan = two_rungs()
  plan.grades[0].min_months_in_grade = 1000
  with_report(plan, report => {
    expect rows_of(report.time_to_promotion()) == ["Clerk 1,000 none none"]
    expect rows_of(report.filled_from_within()) == ["Lead 100.0 0.0 0.0"]
  })
}

// The head leaves after a month. Six months later the lead moves up, and the clerk three months
// after that. So when the head's job is next due, the new lead has served only four months, and it
// goes to an outsider. The time after that, the lead has served 11.
test "a lead's minimum runs from their promotion, and not from when its chain began" {
  lead = Grade {
    ..plain_grade("Lead", 1, 24_000),
    min_months_in_grade: 6,
    percent_from_within: 100.0,
    months_to_promote: exactly(3),
  }

  head = Grade {
    ..plain_grade("Head", 1, 36_000),
    percent_from_within: 100.0,
    months_to_promote: exactly(6),
    leaving: leaving_at(100.0),
  }

  grades = [plain_grade("Clerk", 1, 12_000), lead, head]
  freeze = Freeze { first_month: 1, months: 1 }
  with_report(Plan { ..plan_of(grades, 0.0), months: 14, freeze }, report => {
    expect rows_of(report.time_to_promotion()) == [
      "Clerk 0 14.0 (14.0 to 14.0) 14.0 (14.0 to 14.0)",
      "Lead 6 11.0 (11.0 to 11.0) 11.0 (11.0 to 11.0)",
    ]
    expect rows_of(report.filled_from_within())
      == ["Lead 100.0 100.0 100.0", "Head 100.0 50.0 50.0"]
  })
}

test "time to promotion leaves out the trials in which nobody was promoted" {
  with_uneven_report(
    (edit trial, n) => {
      if n >= 5 {
        trial.no_freeze.grades[0].promoted_out = 2
        trial.no_freeze.grades[0].months_before_promotion = 2 * n
      }
    },
    report => {
      expect rows_of(report.time_to_promotion()) == ["A 0 7.5 (5.5 to 9.5) none"]
    },
  )
}

// --- Jobs filled from within ---

// The head leaves after a month, and five months later the clerk moves up if they've served six.
// That's in month 6. In month 12 the new clerk hasn't, and the offer to an outsider is due in 13.
fn clerk_and_head(months: Int, freeze: Freeze) -> Plan {
  clerk = Grade {
    ..plain_grade("Clerk", 1, 24_000),
    min_months_in_grade: 6,
    months_to_offer: exactly(1),
    months_to_start: exactly(1),
  }

  head = Grade {
    ..plain_grade("Head", 1, 48_000),
    percent_from_within: 100.0,
    months_to_promote: exactly(5),
    months_to_offer: exactly(1),
    months_to_start: exactly(1),
    leaving: leaving_at(100.0),
  }

  Plan { ..plan_of([clerk, head], 0.0), months, settling_years: 7, freeze }
}

test "an offer that's still blocked is an outside job, unless its post has closed" {
  var plan = clerk_and_head(14, Freeze { first_month: 13, months: 2 })
  with_report(plan, report => {
    expect rows_of(report.filled_from_within()) == ["Head 100.0 50.0 50.0"]
  })

  plan.grades[1].position_changes = changes_of([(14, 0)])
  with_report(plan, report => {
    expect rows_of(report.filled_from_within()) == ["Head 100.0 50.0 100.0"]
  })
}

// In month 12 the head's post is empty, and its outside offer isn't blocked until it's due.
test "a post that isn't due for an outside offer is no outside job" {
  with_report(clerk_and_head(12, Freeze { first_month: 12, months: 3 }), report => {
    expect rows_of(report.filled_from_within()) == ["Head 100.0 100.0 100.0"]
  })
}

// This lifts the freeze in the last month to see which jobs were meant for outsiders. It tries each
// month as the last, so the freeze ends before, with and after it.
test "a freeze hides no outside job from the share filled from within" (shape: PlanShape) {
  plan = Plan { ..shape.plan(), settling_years: 2 }
  var company = Company.invent(plan, 1, 0), happened = List<Event>()
  company.set_freeze(plan.freeze)
  for month in 1..=plan.months {
    blocked = if plan.freeze.covers(month) { offers_if_thawed(copy company) } else { [] }
    happened += company.advance()

    shorter = Plan { ..plan, months: month }
    shares =
      with_report_of(shorter, trials.run(shorter, 1, 1), report => report.filled_from_within())
    for below, row in rows_of(shares) {
      within = happened.count(event => event is :promoted(from, _) and from == below)
      outside = (happened + blocked).count(event => event is :offered(to, _, _) and to == below + 1)
      expect row.ends_with(" {tenths_or_none(ratio(100 * within, within + outside))}")
    }
  }
}

// In all there are 55 promotions and 385 outside offers. Grade B begins 55 chains.
test "shares and chains are pooled over the trials" {
  with_uneven_report(
    (edit trial, n) => {
      trial.no_freeze.grades[0].promoted_out = n
      trial.no_freeze.grades[1] = GradeTotals {
        outside_offers: n * n,
        chains: n,
        chain_jobs: n + n / 10 * 11,
        chain_months: n * n,
        longest_chain: 1 + n / 10,
      }
    },
    report => {
      expect rows_of(report.filled_from_within()) == ["B 0.0 12.5 none"]
      expect rows_of(report.chains())[1] == "B 5.0 1.2 2 7.0 none"
    },
  )
}

// --- Vacancy chains ---

// Returns the rows on chains, for a projection of this length and a freeze in these months.
fn chain_rows(plan: Plan, months: Int, frozen_from: Int, frozen_to: Int) -> List<Text> {
  freeze = Freeze { first_month: frozen_from, months: frozen_to - frozen_from + 1 }
  with_report(Plan { ..plan, months, freeze }, report => rows_of(report.chains()))
}

// The clerk who leaves in month 1 is replaced in month 4. The next leaves in month 5, and that
// offer is due in month 6. If it has to wait for month 13, the outsider starts in month 15.
test "a chain that's still blocked lasts until its outsider will start" {
  plan = revolving_door()
  expect chain_rows(plan, 12, 4, 12) == ["Clerk 3.0 1.0 1 3.0 6.5"]  // 3 months, and then 10
  expect chain_rows(plan, 13, 4, 12) == ["Clerk 3.0 1.0 1 3.0 6.5"]
  expect chain_rows(plan, 12, 4, 18) == ["Clerk 3.0 1.0 1 3.0 9.5"]  // 3, and then 16
  expect chain_rows(plan, 12, 1, 12) == ["Clerk 3.0 1.0 1 3.0 14.0"]
}

// The third clerk leaves in month 9, and that offer is due in month 10.
test "a chain in a freeze counts only once its offer is due" {
  expect chain_rows(revolving_door(), 9, 8, 13) == ["Clerk 2.0 1.0 1 3.0 3.0"]
  expect chain_rows(revolving_door(), 10, 8, 13) == ["Clerk 3.0 1.0 1 3.0 4.3"]  // 3, 3 and 7
}

// The lead who leaves in month 1 has a new clerk in month 4. The next leaves in month 4, and that
// clerk is offered in month 13 and starts in 14. The third lead's search isn't due until month 21.
test "a blocked chain counts under the grade whose departure began it" {
  var plan = two_rungs()
  plan.grades[0].months_to_start = exactly(1)
  plan.grades[1].months_to_offer = exactly(12)
  expect chain_rows(plan, 12, 6, 12) == ["Clerk 0.0 none 0 none none", "Lead 4.0 2.0 2 3.0 6.5"]
}

test "the table of chains says what it leaves out just if a post could close" (shape: PlanShape) {
  plan = shape.plan()
  with_report(plan, report => {
    lines = report.text().lines().map(line => "{line}")
    note_at = lines.find("Chains that end in a closed post are left out.")
    title_at = lines.find_where(line => line.starts_with("Vacancy chains"))
    if plan.grades.any(grade => grade.position_changes.size > 0) {
      expect note_at == title_at.map(at => at + 2 + plan.grades.size)
    } else {
      expect note_at is none
    }
  })
}

// --- The largest numbers ---

test "the largest pay, delays and minimums don't overflow" {
  most = 1_000_000_000
  var plan = two_rungs()
  plan.freeze.months = most
  for edit grade in plan.grades {
    grade.pay_steps = [0.01, 1_000_000_000_000]
    grade.months_per_step = each(1, most)
    grade.min_months_in_grade = most
    grade.months_to_offer = exactly(each(0, most))
    grade.months_to_start = exactly(most)
  }

  with_report(plan, report => { expect report.text().contains("months 4 to 1000000003") })
}

// A freeze of a billion months makes each blocked chain that long, and many trials have many
// chains.
test "the months of all the trials' chains don't overflow" {
  plan = revolving_door()
  var results = trials.run(plan, 1, 10)
  for edit trial in results {
    trial.freeze.grades[0].chains = 1_000_000_000
    trial.freeze.grades[0].chain_months = 1_000_000_000 * 1_000_000_000
  }

  expect with_report_of(plan, results, report => rows_of(report.chains()))
    == ["Clerk 3.0 1.0 1 3.0 1,000,000,000.0"]
}

import ./luck { Draw }
import ./plan { Delay, Freeze, PaySteps }
import ./roster { Post }
import ./samples {
  PlanShape, changes_of, exactly, leaving_at, pay_by_hand, plain_grade, plan_of, planned_by_hand,
  rises_of, small, term_of, yearly_pay_by_hand,
}

// Returns a company at the end of month 0, with every post held by a founder.
fn unsettled(plan: Plan, trial: Int = 0) -> Company {
  Company.invent(Plan { ..plan, settling_years: 0 }, 1, trial)
}

// Returns the company after running this many months, with no settling and no freeze.
fn after_months(plan: Plan, months: Int, trial: Int = 0) -> Company {
  var company = unsettled(plan, trial)
  for _ in 0..months { _ = company.advance() }
  company
}

fn Grade.changing(self, changes: [(Int, Int)]) -> Grade {
  Grade { ..self, position_changes: changes_of(changes) }
}

// Maps each person's id to the person and their grade.
fn people(posts: [Post]) -> Map<Int, (Person, Size)> {
  var found = Map<Int, (Person, Size)>()
  for post in posts {
    :held(person) = post.status else continue
    expect not found.has(person.id)
    found[person.id] = (person, post.grade)
  }

  found
}

// Returns the posts that aren't closed.
fn Company.by_number(self) -> Map<Int, Post> {
  var found = Map<Int, Post>()
  for at, post in @roster.posts {
    if post.status is :closed { continue }
    expect not found.has(@luck.post_numbers[at])
    found[@luck.post_numbers[at]] = post
  }

  found
}

// Runs a month. Returns whoever left the company, by the number of their post.
fn Company.advance_to_leavers(edit self) -> Map<Int, Person> {
  was = @by_number()
  _ = @advance()
  staying = people(@roster.posts)
  var leavers = Map<Int, Person>()
  for number, post in was {
    if post.status is :held(person) and not staying.has(person.id) { leavers[number] = person }
  }

  leavers
}

// --- Leaving and filling posts ---

// Five grades of one post each, always filled from within. Only the top one's holder leaves.
fn ladder(months_to_promote: Int, min_months_in_grade: Int) -> Plan {
  var grades = List.filled_by(5, index => Grade {
    ..plain_grade("G{index}", 1, 1000),
    percent_from_within: if index == 0 { 0.0 } else { 100.0 },
    months_to_promote: exactly(months_to_promote),
    min_months_in_grade,
  })

  grades[4].leaving = leaving_at(100.0)
  plan_of(grades, 0.0)
}

fn open_grades(company: Company) -> List<Size> {
  company.roster.posts.filter(post => post.status is :open(_, _)).map(post => post.grade)
}

test "one senior departure opens five jobs" {
  var company = unsettled(ladder(0, 0))
  expect company.advance() is [
    :departed(4),
    :promoted(3, _),
    :promoted(2, _),
    :promoted(1, _),
    :promoted(0, _),
    :offered(0, Chain { grade: 4, began: 1 }, 1),
  ]
}

test "with a delay, the jobs open in turn" {
  var company = unsettled(ladder(2, 0))
  for expected in [[4], [4], [3]] {
    _ = company.advance()
    expect open_grades(company) == expected
  }
}

test "a post goes outside if nobody below has served the minimum" {
  var company = unsettled(ladder(0, 1000))
  expect company.advance() == [:departed(4), :offered(4, Chain { grade: 4, began: 1 }, 1)]
}

// Says whether the values from `low` to `high` are about equally common, and there are no others.
fn is_spread_evenly(values: [Int], low: Int, high: Int) -> Bool {
  expected = F64(values.size) / F64(high - low + 1)
  values.all(value => low <= value <= high) and every value in low..=high {
    (F64(values.count(each => each == value)) / expected - 1.0).abs() < 0.2
  }
}

// A lower grade that nobody leaves, and an upper one that everyone leaves after a month.
fn two_grades(lower: Grade, upper: Grade) -> Plan {
  plan_of([lower, Grade { ..upper, leaving: leaving_at(100.0) }], 0.0)
}

// Returns the months in which a grade's searches by this route are due.
fn due_months(company: Company, grade: Size, route: roster.Route) -> List<Int> {
  company.roster.posts.filter_map(post => {
    :open(search, _) = post.status else return none
    if post.grade == grade and search.route == route { search.due } else { none }
  })
}

test "each length of a delay is equally likely, and comes from the open post's grade" {
  lower = Grade {
    ..plain_grade("A", 3000, 1000),
    months_to_offer: Delay { min: 11, max: 12 },
    months_to_start: exactly(30),
  }

  upper = Grade {
    ..plain_grade("B", 3000, 1000),
    percent_from_within: 50.0,
    months_to_promote: Delay { min: 2, max: 4 },
    months_to_offer: Delay { min: 5, max: 8 },
    months_to_start: Delay { min: 20, max: 24 },
  }

  var company = unsettled(two_grades(lower, upper))
  _ = company.advance()  // In month 1, everyone in the upper grade leaves.
  expect is_spread_evenly(due_months(company, 1, :within), 1 + 2, 1 + 4)
  expect is_spread_evenly(due_months(company, 1, :outside), 1 + 5, 1 + 8)

  var notices = List<Int>()
  for month in 2..=9 {
    for event in company.advance() {
      if event is :offered(1, _, start) { notices.push(start - month) }
    }

    if month == 3 {
      expect is_spread_evenly(due_months(company, 0, :outside), 3 + 11, 3 + 12)
    }
  }

  expect is_spread_evenly(notices, 20, 24)
}

// Neither the order of the posts nor length of service gives anyone a better chance.
test "promotion is by lot" {
  upper = Grade { ..plain_grade("B", 1, 1000), percent_from_within: 100.0 }
  plan = two_grades(plain_grade("A", 4, 1000), upper)
  var posts = List<Int>(), seniorities = List<Int>()
  for trial in 0..1000 {
    var company = unsettled(plan, trial)
    lower = people(company.roster.posts[..4]).values().map(((person, _)) => person)
    _ = company.advance()
    :held(promoted) = company.roster.posts[4].status else panic("there's no delay")
    posts.push(promoted.id)
    seniorities.push(lower.count(person => person.hired < promoted.hired))
  }

  expect is_spread_evenly(posts, 0, 3)
  expect is_spread_evenly(seniorities, 0, 3)
}

// Whoever has served the lower grade's minimum earns 2,000.
test "a promotion is to the lowest step that's a raise, or to the top step if none is" {
  (steps, expected) =
    each<(PaySteps, Int)>(([2500, 3000], 0), ([1500, 2000, 2500, 3000], 2), ([1500, 2000], 1))

  lower = Grade { ..plain_grade("A", 1, 1000), pay_steps: [1000, 2000], min_months_in_grade: 12 }
  upper = Grade { ..plain_grade("B", 1, 1000), pay_steps: steps, percent_from_within: 100.0 }
  var company = unsettled(two_grades(lower, upper))
  expect company.advance() is [:departed(1), :promoted(0, _), _]
  expect company.roster.posts[1].status is :held(person) and person.first_step == expected
}

// The promotion is in month 2, from 2,000 before any rise.
test "a promotion's step goes by that month's pay and that month's steps" {
  (lower_from, upper_from, expected) = each((3, 3, 1), (2, 3, 2), (3, 2, 0), (1, 2, 1))
  lower = Grade { ..plain_grade("A", 1, 2000), pay_rises: rises_of([(lower_from, 25)]) }
  upper = Grade {
    ..plain_grade("B", 1, 1000),
    pay_steps: [2000, 2500, 3000],
    pay_rises: rises_of([(upper_from, 25)]),
    percent_from_within: 100.0,
    months_to_promote: exactly(1),
  }

  company = after_months(two_grades(lower, upper), 2)
  expect company.roster.posts[1].status is :held(person) and person.first_step == expected
}

test "in a freeze, promotions go on at the plan's share and the other posts stay empty" {
  upper = Grade { ..plain_grade("B", 2000, 1000), percent_from_within: 30.0 }
  var company = unsettled(two_grades(plain_grade("A", 3000, 1000), upper))
  company.set_freeze(Freeze { first_month: 1, months: 3 })
  promotions = company.advance().count(event => event is :promoted(_, _))
  expect 540 <= promotions <= 660

  // Those searches stay as they are, until every offer goes out in the month after the freeze.
  for _ in 2..=3 {
    _ = company.advance()
    expect due_months(company, 1, :outside).count(due => due == 1) == 2000 - promotions
  }

  _ = company.advance()
  expect open_grades(company) == []
}

// Nobody leaves in their first two years, and everyone does after one more month.
test "leaving goes by time in the company, which a promotion doesn't restart" {
  var company = Company.invent(Plan { ..small(), leaving: term_of(2) }, 1, 0), promoted_leavers = 0
  for month in 1..=60 {
    for _, person in company.advance_to_leavers() {
      expect month - person.hired == 25
      if person.entered_grade > person.hired { promoted_leavers += 1 }
    }

    expect people(company.roster.posts).all((_, (person, _)) => month - person.hired < 25)
  }

  expect promoted_leavers > 0
}

// This follows people by their ids from one month to the next, and works out for itself what
// happened. It checks that against the rules, and against the events that the report is made from.
// Each date is checked in the month when it's set and in every month after, so it can be relied on.
test "an audit of each month agrees with the rules and the events" (shape: PlanShape, seed: u8) {
  plan = shape.maybe_rising(Plan { ..shape.plan(), settling_years: each(0, 1, 40) })
  var company = Company.invent(plan, seed, 0)
  company.set_freeze(plan.freeze)
  for month in 1..=plan.months {
    was = copy company.roster
    events = company.advance()
    now = company.roster
    before = people(was.posts)
    after = people(now.posts)
    is_frozen = plan.freeze.first_month <= month < plan.freeze.first_month + plan.freeze.months

    var expected = List<Event>()
    for id, (person, grade) in before {
      (moved, new_grade) = after.get(id) else {
        expected.push(:departed(grade))
        continue
      }

      if new_grade == grade {
        expect moved == person
        continue
      }

      expect new_grade == grade + 1 and moved.hired == person.hired and moved.entered_grade == month
      expect month - person.entered_grade >= plan.grades[grade].min_months_in_grade
      old_pay = yearly_pay_by_hand(plan.grades[grade], person, month)
      expect yearly_pay_by_hand(plan.grades[new_grade], moved, month) >= old_pay
      steps =
        plan.grades[new_grade].pay_steps.map(pay => pay_by_hand(plan.grades[new_grade], pay, month))
      expect moved.first_step == min(steps.count(pay => pay <= old_pay), steps.size - 1)
      expected.push(:promoted(grade, month - person.entered_grade))
    }

    for id, (person, _) in after {
      if not before.has(id) {
        expect person.hired == month and person.entered_grade == month
      }
    }

    // Someone who starts and is promoted on the same day wasn't there before.
    for event in events {
      if event is :promoted(grade, 0) {
        expect plan.grades[grade].min_months_in_grade == 0
        expected.push(event)
      }
    }

    offers = events.count(event => event is :offered(_, _, _))
    expect events.size == expected.size + offers
    for event in expected {
      expect events.count(e => e == event) == expected.count(e => e == event)
    }

    if is_frozen { expect offers == 0 }

    hires = after.count((id, _) => not before.has(id))
    expect hires
      == was.posts.count(post => post.status is :accepted(start, _) and start == month)
        + events.count(event => event is :offered(_, _, start) and start == month)
    expect now.hires - was.hires == hires
    expect now.departures - was.departures == events.count(event => event is :departed(_))

    // Only a freeze keeps a post open past its due month.
    for post in now.posts {
      if post.status is :open(search, _) and search.due <= month {
        expect is_frozen and search.route == :outside
      }
    }
  }
}

// --- Adding and cutting positions ---

// Everyone leaves in month 1. By month 2, about half of the posts have an accepted offer.
test "a cut closes the open posts, and the rest await closure until their holders go" {
  grade = Grade {
    ..plain_grade("A", 100, 1000).changing([(2, 10)]),
    months_to_offer: Delay { min: 0, max: 1 },
    months_to_start: exactly(2),
  }

  var company = after_months(plan_of([grade], 100.0), 1)
  accepted = company.roster.starts_in(3)
  expect 30 < accepted < 70
  expect company.advance() == [] and company.roster.awaiting == [accepted - 10]
  expect company.advance() == [] and company.roster.hires == accepted
  _ = company.advance()
  expect company.roster.awaiting == [0]
    and open_grades(company).size == 10 - company.roster.starts_in(6)
}

fn Roster.starts_in(self, month: Int) -> Int {
  @posts.count(post => post.status is :accepted(start, _) and start == month)
}

test "a cut comes after the month's departures, and closes their posts by lot" {
  grade = Grade { ..plain_grade("A", 4, 1000).changing([(1, 3)]), months_to_offer: exactly(5) }
  closed = List.filled_by(1000, trial => {
    posts = after_months(plan_of([grade], 100.0), 1, trial).roster.posts
    posts.find_where(post => post.status is :closed) else panic("one is cut")
  })

  expect is_spread_evenly(closed, 0, 3)
}

// The head's departure in month 1 opens a lead's post in month 4. The other lead leaves in month 2,
// and that post turns to an outside search in month 5, as the clerk is never eligible.
test "a cut goes by when a post opened, and not by its chain or its latest search" {
  clerk = Grade { ..plain_grade("Clerk", 1, 1000), min_months_in_grade: 1000 }
  lead = Grade {
    ..plain_grade("Lead", 2, 1000).changing([(6, 1)]),
    percent_from_within: 100.0,
    months_to_promote: exactly(3),
    months_to_offer: exactly(9),
  }

  head = Grade { ..lead, name: "Head", positions: 1, position_changes: [] }
  plan = plan_of([clerk, lead, Grade { ..head, leaving: leaving_at(100.0) }], 0.0)
  var company = after_months(plan, 2)
  leaver = each(1, 2)
  company.roster.depart(leaver, company.new_search(leaver))
  for _ in 3..=6 { _ = company.advance() }
  expect company.roster.posts[3 - leaver].status is :closed
  expect company.roster.posts[leaver].status
    == :open(Search { route: :outside, opened: 2, due: 14 }, Chain { grade: 1, began: 2 })
}

test "a new post begins a chain, and a freeze blocks only its outside offer" {
  head = Grade { ..plain_grade("B", 1, 1000).changing([(4, 2)]), percent_from_within: 100.0 }
  plan = plan_of([plain_grade("A", 1, 1000), head], 0.0)
  var company = after_months(plan, 3)
  company.set_freeze(plan.freeze)
  expect company.advance() is [:promoted(0, _)]
  for _ in 5..=6 { expect company.advance() == [] }
  expect company.advance() == [:offered(0, Chain { grade: 1, began: 4 }, 7)]
}

test "a rise takes back posts awaiting closure, and only the rest are new" {
  plan = plan_of([plain_grade("A", 5, 1000).changing([(1, 1), (2, 3), (3, 7)])], 0.0)
  for (months, awaiting, hires) in [(1, 4, 0), (2, 2, 0), (3, 0, 2)] {
    roster = after_months(plan, months).roster
    expect roster.awaiting == [awaiting] and roster.hires == hires
  }
}

test "posts that come and go need no more room than the most there are at once" {
  changes = List.filled_by(200, at => (at + 1, if at % 2 == 0 { 0 } else { 10 }))
  roster = after_months(plan_of([plain_grade("A", 3, 1000).changing(changes)], 100.0), 200).roster
  expect roster.hires == 100 * 10 and roster.posts.size == 3 + 10
}

test "people leave added posts at the plan's rate, and those are filled by the grade's share" {
  upper = Grade {
    ..plain_grade("B", 1, 1000).changing([(1, 4001)]),
    percent_from_within: 30.0,
    leaving: leaving_at(50.0),
  }

  var company = after_months(plan_of([plain_grade("A", 3000, 1000), upper], 0.0), 0)
  expect 1110 <= company.advance().count(event => event is :promoted(_, _)) <= 1290
  first = people(company.roster.posts[3000..])
  for _ in 0..12 { _ = company.advance() }
  expect 1900 <= people(company.roster.posts).count((id, _) => first.has(id)) <= 2100
}

// This works out from README.md's rules how many of each grade's posts close and open, given who
// left and who was promoted. It follows posts by their numbers to see which ones did.
test "an audit of each month's posts agrees with the plan's changes" (shape: PlanShape, seed: u8) {
  plan = Plan { ..shape.plan_with(has_changes: true), settling_years: each(0, 1, 40) }
  var company = Company.invent(plan, seed, 0)
  if each(false, true) { company.set_freeze(plan.freeze) }
  var ever_seen = Set.of(company.by_number().keys())
  for month in 1..=plan.months {
    was = company.by_number()
    events = company.advance()
    now = company.by_number()
    staff = people(company.roster.posts)
    for index, grade in plan.grades {
      before = was.filter_map((number, post) => if post.grade == index { number } else { none })
      after = now.filter_map((number, post) => if post.grade == index { number } else { none })
      leavers = before.filter(n => was[n].status is :held(person) and not staff.has(person.id))
      was_open = before.filter(n => was[n].status is :open(_, _))

      closed_by_leaving = min(before.size - planned_by_hand(grade, month - 1), leavers.size)
      planned = planned_by_hand(grade, month)
      above = max(before.size - closed_by_leaving - planned, 0)
      awaiting = max(above - (was_open.size + leavers.size - closed_by_leaving), 0)
      promoted_out = events.count(event => event is :promoted(from, _) and from == index)
      expect company.roster.awaiting[index] == max(awaiting - promoted_out, 0)
      expect after.size == planned + company.roster.awaiting[index]
      expect after.count(n => not ever_seen.has(n)) == after.count(n => not was.has(n))
      expect after.count(n => not was.has(n)) == max(planned - before.size + closed_by_leaving, 0)

      // A grade that still has too many, once the grade above has taken its people, fills nothing.
      if awaiting > promoted_out {
        expect not events.any(event => event is :offered(to, _, _) and to == index)
        expect not events.any(event => event is :promoted(from, _) and from == index - 1)
      }

      // No post is cut while one that opened later is kept.
      for cut in was_open.filter(n => not now.has(n)) {
        expect not leavers.any(n => now.has(n))
        expect was_open.all(n => not now.has(n) or opened(was[n]) <= opened(was[cut]))
      }
    }

    for number, post in now {
      ever_seen.add(number)
      :open(search, _) = post.status else continue
      expect search.opened
        == if was.get(number) is some(Post { status: :open(earlier, _), .. }) {
          earlier.opened
        } else {
          month
        }
    }

    for number, post in was {
      :accepted(start, _) = post.status else continue
      if start > month { expect now.get(number) == post }
    }
  }
}

fn opened(post: Post) -> Int {
  :open(search, _) = post.status else panic("the post is open")
  search.opened
}

test "until its first change, a plan goes as it would with none" (shape: PlanShape, seed: u8) {
  plan = shape.plan_with(has_changes: true)
  var changing = Company.invent(plan, seed, 0)
  var fixed = Company.invent(shape.plan_with(has_changes: false), seed, 0)
  if each(false, true) {
    changing.set_freeze(plan.freeze)
    fixed.set_freeze(plan.freeze)
  }

  expect changing.by_number() == fixed.by_number()
  for month in 1..=plan.months {
    if plan.grades.any(grade => planned_by_hand(grade, month) != grade.positions) { break }
    expect changing.advance() == fixed.advance()
    expect changing.by_number() == fixed.by_number()
  }
}

// --- Luck ---

test "no two trials, months, posts or choices draw the same random numbers" {
  var seen = Set<u64>()
  for trial in 0..5 {
    var company = Company.found(small(), 7, trial)
    for month in -10..10 {
      for at in 0..5 {
        seen.add(company.luck.leaving_rng.next())
        for draw in Draw.all {
          var rng = company.luck.rng(draw, at, month)
          seen.extend([rng.next(), rng.next()])
        }
      }
    }
  }

  expect seen.size == 5 * 20 * 5 * (1 + 2 * Draw.all.size)
}

// Each grade has all its posts replaced by new ones in every other month.
test "nor do added posts, even in the same place, or the draws that changes need" {
  changes = List.filled_by(10, at => (at + 1, at % 2 * 3))
  grades = ["A", "B"].map(name => plain_grade(name, 2, 1000).changing(changes))
  var company = after_months(plan_of(grades, 100.0), 0), numbers = Set<Int>(), draws = List<F64>()
  for month in 1..=10 {
    _ = company.advance()
    for at, post in company.roster.posts {
      if post.status is :closed { continue }
      numbers.add(company.luck.post_numbers[at])
      draws += Draw.all.map(draw => company.luck.fraction(draw, at, month))
    }
  }

  expect numbers.size == 5 * 2 * 3 and numbers.all(number => number >= 4)
  expect Set.of(draws.map(draw => draw.bits())).size == draws.size
}

// With one rate for all, it doesn't matter who holds a post, so only its luck decides.
test "a post has the same luck with a freeze as without" (shape: PlanShape, seed: u8) {
  var plan = shape.plan()
  for edit grade in plan.grades { grade.leaving = none }
  var unfrozen = Company.invent(plan, seed, 0)
  var frozen = copy unfrozen
  frozen.set_freeze(plan.freeze)
  for _ in 0..plan.months {
    others = stages(unfrozen)
    held_in_both = stages(frozen).filter_map((number, stage) => {
      if stage is :held and others.get(number) is some(:held) { number } else { none }
    })

    with_freeze = frozen.advance_to_leavers()
    without = unfrozen.advance_to_leavers()
    expect held_in_both.filter(number => with_freeze.has(number))
      == held_in_both.filter(number => without.has(number))
  }
}

// Where a post stands, whoever holds it and whichever chain it's in.
type Stage = held | searching(roster.Route, due: Int) | starting(Int)

fn stages(company: Company) -> Map<Int, Stage> {
  Map.of_pairs(company.by_number().map((number, post) => {
    stage = match post.status {
      :held(_) => Stage.held
      :open(search, _) => :searching(search.route, search.due)
      :accepted(start, _) => :starting(start)
      :closed => panic("those are left out")
    }

    (number, stage)
  }))
}

// The scenarios may differ in whether a post is held or closed. But if it stood alike in both, or
// is new in both, and is now empty in both, only a blocked offer can tell them apart.
test "a post is filled with the same luck with a freeze as without" (shape: PlanShape, seed: u8) {
  plan = shape.plan()
  var unfrozen = Company.invent(plan, seed, 0)
  var frozen = copy unfrozen
  frozen.set_freeze(plan.freeze)
  for month in 1..=plan.months {
    (was_frozen, was_unfrozen) = (stages(frozen), stages(unfrozen))
    _ = frozen.advance()
    _ = unfrozen.advance()
    without = stages(unfrozen)
    for number, stage in stages(frozen) {
      other = without.get(number) else continue
      if was_frozen.get(number) != was_unfrozen.get(number) { continue }
      if stage is :held or other is :held { continue }
      is_blocked = stage is :searching(_, due) and due <= month
      expect is_blocked or stage == other
    }
  }
}

// Nobody leaves. One run fills three posts that the other can't, as if for a freeze. So month 3's
// cut closes them only in the other, and month 8's rise adds 17 posts in one and 20 in the other.
test "a rise's new posts have the same luck, though one scenario has more of them" {
  slow = Grade { ..plain_grade("A", 1, 1000), months_to_offer: Delay { min: 1, max: 1000 } }
  lower = slow.changing([(1, 4), (3, 1), (8, 21)])
  upper = Grade { ..slow.changing([(8, 5), (9, 10)]), name: "B" }
  plan = plan_of([lower, upper], 0.0)
  var unfrozen = after_months(plan, 1)
  var frozen = copy unfrozen
  for at in 1..4 { expect unfrozen.roster.offer(at, 0) }
  for _ in 2..=9 {
    _ = frozen.advance()
    _ = unfrozen.advance()
  }

  (with_freeze, without) = (stages(frozen), stages(unfrozen))
  new_in_both = without.filter_map((number, _) => if number >= 2 + 3 { number } else { none })
  expect new_in_both.size == 17 + 9 and with_freeze.size == 2 + 20 + 9
  for number in new_in_both {
    expect with_freeze.get(number) == without.get(number)
    expect frozen.draws_of(number) == unfrozen.draws_of(number)
  }
}

fn Company.draws_of(self, number: Int) -> List<F64> {
  at = @luck.post_numbers.find(number) else panic("the post is there")
  Draw.all.map(draw => @luck.fraction(draw, at, @roster.month))
}

// --- Pay rises ---

// A promotion's step is money, so it may differ.
fn posts_without_steps(company: Company) -> List<Post> {
  company.roster.posts.map(post => {
    :held(person) = post.status else return post
    Post { ..post, status: :held(Person { ..person, first_step: 0 }) }
  })
}

test "the same people come, go and move up with rises as without" (shape: PlanShape, seed: u8) {
  plan = shape.plan()
  var rising = Company.invent(shape.with_rises(plan), seed, 0)
  var flat = Company.invent(plan, seed, 0)
  expect rising.roster.posts == flat.roster.posts
  if each(false, true) {
    rising.set_freeze(plan.freeze)
    flat.set_freeze(plan.freeze)
  }

  for _ in 1..=plan.months {
    expect rising.advance() == flat.advance()
    expect posts_without_steps(rising) == posts_without_steps(flat)
  }
}

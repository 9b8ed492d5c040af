import ./plan { LeavingRate }
import ./roster { Person, Post }
import ./samples { PlanShape, exactly, leaving_at, plain_grade, plan_of, small }

// Five grades of one post each, always filled from within. Only the top one's holder leaves.
fn ladder(months_to_promote: Int, min_months_in_grade: Int) -> Plan {
  var grades = List.filled_by(5, index => Grade {
    ..plain_grade("G{index}", 1, 1000),
    percent_from_within: if index == 0 { 0.0 } else { 100.0 },
    months_to_promote: exactly(months_to_promote),
    min_months_in_grade,
  })

  grades[4].leaving = leaving_at(100.0)
  plan_of(grades, 0.0)
}

fn open_grades(company: Company) -> List<Size> {
  company.roster.posts.filter(post => post.status is :open(_, _)).map(post => post.grade)
}

test "one senior departure opens five jobs" {
  var company = Company.found(ladder(0, 0), 1, 0, 0)
  expect company.advance() is [
    :departed(4),
    :promoted(3, _),
    :promoted(2, _),
    :promoted(1, _),
    :promoted(0, _),
    :offered(0, Chain { grade: 4, began: 1 }, 1),
  ]
}

test "with a delay, the jobs open in turn" {
  var company = Company.found(ladder(2, 0), 1, 0, 0)
  for expected in [[4], [4], [3]] {
    _ = company.advance()
    expect open_grades(company) == expected
  }
}

test "a post goes outside if nobody below has served the minimum" {
  var company = Company.found(ladder(0, 1000), 1, 0, 0)
  expect company.advance() == [:departed(4), :offered(4, Chain { grade: 4, began: 1 }, 1)]
}

test "an invented workforce depends on the seed and the trial, and nothing else" {
  posts = Company.invent(small(), 7, 3).roster.posts
  expect Company.invent(small(), 7, 3).roster.posts == posts
  expect Company.invent(small(), 7, 4).roster.posts != posts
  expect Company.invent(small(), 8, 3).roster.posts != posts
  expect Company.invent(small(), 7, 3).roster.month == 0
}

test "no two trials draw the same random numbers, and nor do leaving and filling" {
  var seen = Set<u64>()
  for trial in 0..5 {
    var company = Company.found(small(), 7, trial, 0)
    for _ in 0..100 {
      seen.extend([company.leaving_rng.next(), company.filling_rng.next()])
    }
  }

  expect seen.size == 5 * 100 * 2
}

// The founder leaves in the first month, and the search outlasts the invented past.
test "a workforce settles for 20 years before month 1" {
  grade = Grade { ..plain_grade("A", 1, 1000), months_to_offer: exactly(1000) }
  company = Company.invent(plan_of([grade], 100.0), 1, 0)
  expect company.roster.posts[0].status is :open(_, Chain { began: -239, .. })
}

// Maps each person's id to the person and their grade.
fn people(posts: [Post]) -> Map<Int, (Person, Size)> {
  var found = Map<Int, (Person, Size)>()
  for post in posts {
    :held(person) = post.status else continue
    expect not found.has(person.id)
    found[person.id] = (person, post.grade)
  }

  found
}

// Runs a month. Returns the posts whose holders left the company, as they were before it.
fn Company.advance_to_leavers(edit self) -> Map<Size, Person> {
  was = copy @roster.posts
  _ = @advance()
  staying = people(@roster.posts)
  var leavers = Map<Size, Person>()
  for at, post in was {
    if post.status is :held(person) and not staying.has(person.id) { leavers[at] = person }
  }

  leavers
}

// Nobody leaves in their first two years, and everyone does after one more month.
test "leaving goes by time in the company, which a promotion doesn't restart" {
  leaving = leaving_at(0.0) + [LeavingRate { from_year: 2, percent: 100.0 }]
  var company = Company.invent(Plan { ..small(), leaving }, 1, 0), promoted_leavers = 0
  for month in 1..=60 {
    for _, person in company.advance_to_leavers() {
      expect month - person.hired == 25
      if person.entered_grade > person.hired { promoted_leavers += 1 }
    }

    expect people(company.roster.posts).all((_, (person, _)) => month - person.hired < 25)
  }

  expect promoted_leavers > 0
}

// With one rate for all, it doesn't matter who holds a post, so only its luck decides.
test "a post has the same luck with a freeze as without" (shape: PlanShape, seed: u8) {
  var plan = shape.plan()
  for edit grade in plan.grades { grade.leaving = none }
  var unfrozen = Company.invent(plan, seed, 0)
  var frozen = copy unfrozen
  frozen.set_freeze(plan.freeze)
  for _ in 0..plan.months {
    var held_in_both = List<Size>()
    for at, post in frozen.roster.posts {
      if post.status is :held(_) and unfrozen.roster.posts[at].status is :held(_) {
        held_in_both.push(at)
      }
    }

    with_freeze = frozen.advance_to_leavers()
    without = unfrozen.advance_to_leavers()
    expect held_in_both.filter(at => with_freeze.has(at))
      == held_in_both.filter(at => without.has(at))
  }
}

// This follows people by their ids from one month to the next, and works out for itself what
// happened. It checks that against the rules, and against the events that the report is made from.
test "an audit of each month agrees with the rules and the events" (shape: PlanShape, seed: u8) {
  plan = shape.plan()
  var company = Company.invent(plan, seed, 0)
  company.set_freeze(plan.freeze)
  for month in 1..=plan.months {
    was = copy company.roster
    events = company.advance()
    now = company.roster
    before = people(was.posts)
    after = people(now.posts)
    is_frozen = plan.freeze.first_month <= month < plan.freeze.first_month + plan.freeze.months

    var expected = List<Event>()
    for id, (person, grade) in before {
      (moved, new_grade) = after.get(id) else {
        expected.push(:departed(grade))
        continue
      }

      if new_grade == grade { continue }
      expect new_grade == grade + 1 and moved.hired == person.hired
      expect month - person.entered_grade >= plan.grades[grade].min_months_in_grade
      expect pay.current(plan.grades[new_grade], moved, month)
        >= pay.current(plan.grades[grade], person, month)
      expected.push(:promoted(grade, month - person.entered_grade))
    }

    // Someone who starts and is promoted on the same day wasn't there before.
    for event in events {
      if event is :promoted(grade, 0) {
        expect plan.grades[grade].min_months_in_grade == 0
        expected.push(event)
      }
    }

    offers = events.count(event => event is :offered(_, _, _))
    expect events.size == expected.size + offers
    for event in expected {
      expect events.count(e => e == event) == expected.count(e => e == event)
    }

    if is_frozen { expect offers == 0 }

    hires = after.count((id, _) => not before.has(id))
    expect hires
      == was.posts.count(post => post.status is :accepted(start, _) and start == month)
        + events.count(event => event is :offered(_, _, start) and start == month)
    expect now.hires - was.hires == hires
    expect now.departures - was.departures == events.count(event => event is :departed(_))

    // Only a freeze keeps a post open past its due month.
    for post in now.posts {
      if post.status is :open(search, _) and search.due <= month {
        expect is_frozen and search.route == :outside
      }
    }
  }
}

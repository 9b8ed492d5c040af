import ./samples { exactly, leaving_at, plain_grade, plan_of, term_of }

// Draws this many posts of the top grade, in a plan that's one ladder.
fn phases(plan: Plan, count: Size) -> List<Phase> {
  top = plan.grades.size - 1
  cycle = balance(plan, plan.grades)[top]
  var rng = random.new(1)
  List.filled_by(count, _ => cycle.draw(edit rng))
}

fn is_about(count: Int, expected: F64) -> Bool {
  (F64(count) - expected).abs() <= 4.0 * expected.sqrt()
}

// A cycle has 13 months of service, 2 of search and 1 of notice on average. Of the searches, two in
// three reach a second month, and one in three a third.
test "each month of the cycle has its share of the posts" {
  grade = Grade {
    ..plain_grade("A", 1, 1000),
    months_to_offer: Delay { min: 1, max: 3 },
    months_to_start: Delay { min: 0, max: 2 },
    leaving: term_of(1),
  }

  drawn = phases(plan_of([grade], 0.0), 48_000)
  for served in 0..=13 {
    count = drawn.count(phase => phase == :held(served, served))
    expect is_about(count, if served <= 12 { 3000.0 } else { 0.0 })
  }

  for left, share in [0.0, 3000.0, 2000.0, 1000.0, 0.0] {
    expect is_about(drawn.count(phase => phase is :open(_, _, due_in) and due_in == left), share)
  }

  for left, share in [0.0, 2000.0, 1000.0, 0.0] {
    expect is_about(drawn.count(phase => phase is :accepted(_, start) and start == left), share)
  }

  expect drawn.all(phase => {
    if phase is :open(route, gone, left) { route is :outside and gone + left <= 3 } else { true }
  })
}

test "a term of over 40 years is spread over its whole length, up to 1,000" {
  (years, most) = each((50, 600), (1000, 12_000), (1_000_000_000, 12_000))
  grade = Grade { ..plain_grade("A", 1, 1000), leaving: term_of(years) }
  served = phases(plan_of([grade], 0.0), 200_000).filter_map(phase => {
    if phase is :held(months, _) { months } else { none }
  })

  expect served.max() == most
  expect is_about(served.count(months => months > most / 2), 100_000.0)
}

// There are too few trainees, so each moves up after just 6 months, and 10 do in a month. They have
// 7 months left, and each opening first waits 2. So they take up 90 posts, and the other 150 have
// 10 outsiders a month, who stay 13 months after that wait.
test "a grade that's filled from within has the rest of its people's terms, worked by hand" {
  trainee = Grade { ..plain_grade("A", 60, 1000), min_months_in_grade: 6 }
  fellow = Grade {
    ..plain_grade("B", 240, 1000),
    percent_from_within: 100.0,
    months_to_promote: exactly(2),
  }

  drawn = phases(Plan { ..plan_of([trainee, fellow], 0.0), leaving: term_of(1) }, 24_000)
  expect is_about(drawn.count(phase => phase is :open(:within, _, _)), 4000.0)
  for (earlier, share) in [(0, 13_000.0), (6, 7000.0)] {
    count = drawn.count(phase => phase is :held(served, in_grade) and served - in_grade == earlier)
    expect is_about(count, share)
  }
}

test "the largest and smallest terms, delays and minimums can be drawn from" {
  most = 1_000_000_000
  delay = each(exactly(0), exactly(most), Delay { min: 0, max: most })
  lower = Grade {
    ..plain_grade("A", each(1, 5_000_000), 1000),
    min_months_in_grade: each(0, most),
    months_to_promote: delay,
    months_to_offer: delay,
    months_to_start: delay,
    leaving: term_of(each(1, most)),
  }

  upper = Grade {
    ..lower,
    positions: 5_000_000,
    percent_from_within: 100.0,
    leaving: leaving_at(each(0.0, 100.0)),
  }

  expect phases(plan_of([lower, upper], 0.0), 100).size == 100
}

import ./samples { PlanShape, exactly, plain_grade, plan_of, rates_of, small, term_of }

test "an invented workforce depends on the seed and the trial, and nothing else" {
  posts = Company.invent(small(), 7, 3).roster.posts
  expect Company.invent(small(), 7, 3).roster.posts == posts
  expect Company.invent(small(), 7, 4).roster.posts != posts
  expect Company.invent(small(), 8, 3).roster.posts != posts
  expect Company.invent(small(), 7, 3).roster.month == 0
}

// The founder leaves in the first month, and the search outlasts the invented past.
test "a workforce settles for the plan's number of years before month 1" {
  (settling_years, first_month) = each((1, -11), (20, -239), (40, -479), (1000, -11_999))
  grade = Grade { ..plain_grade("A", 1, 1000), months_to_offer: exactly(20_000) }
  company = Company.invent(Plan { ..plan_of([grade], 100.0), settling_years }, 1, 0)
  expect company.roster.posts[0].status is :open(_, chain) and chain.began == first_month
}

test "with no settling, every post is held by a founder" (shape: PlanShape, seed: u8) {
  plan = Plan { ..shape.plan(), settling_years: 0 }
  company = Company.invent(plan, seed, 0)
  expect company.roster.month == 0 and company.by_number().size == plan.positions()
  for _, post in company.by_number() {
    expect post.status is :held(person)
      and person.entered_grade == person.hired
      and -40 * 12 <= person.hired <= 0
  }
}

fn spread_grades(plan: Plan) -> List<Bool> {
  foundings_of(plan).map(founding => founding is :spread(_))
}

test "a grade has a fixed term if its rate first reaches 100% after year 0" {
  for (leaving, is_fixed) in [
    (term_of(1), true),
    (rates_of([(0, 20.0), (3, 100.0), (4, 5.0)]), true),
    (rates_of([(0, 0.0), (3, 99.99)]), false),
    (rates_of([(0, 100.0), (1, 0.0), (3, 100.0)]), false),
  ] {
    grade = plain_grade("A", 1, 1000)
    expect spread_grades(Plan { ..plan_of([grade], 0.0), leaving }) == [is_fixed]

    own = plan_of([Grade { ..grade, leaving }], 0.0)
    expect spread_grades(Plan { ..own, leaving: term_of(2) }) == [is_fixed]
  }
}

test "only the grades that promotions join to a fixed term are spread with it" {
  grades = [0.0, 50.0, 0.0, 50.0, 50.0, 0.0].map(percent_from_within => Grade {
    ..plain_grade("A", 5, 1000),
    percent_from_within,
  })

  var plan = plan_of(grades, 10.0)
  plan.grades[each(2, 3, 4)].leaving = term_of(3)
  expect spread_grades(plan) == [false, false, true, true, true, false]
}

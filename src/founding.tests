import ./plan { Delay, LeavingRate }
import ./samples { PlanShape, exactly, leaving_at, plain_grade, plan_of, rates_of, small, term_of }

test "an invented workforce depends on the seed and the trial, and nothing else" {
  posts = Company.invent(small(), 7, 3).roster.posts
  expect Company.invent(small(), 7, 3).roster.posts == posts
  expect Company.invent(small(), 7, 4).roster.posts != posts
  expect Company.invent(small(), 8, 3).roster.posts != posts
  expect Company.invent(small(), 7, 3).roster.month == 0
}

// The founder leaves in the first month, and the search outlasts the invented past.
test "a workforce settles for the plan's number of years before month 1" {
  (settling_years, first_month) = each((1, -11), (20, -239), (40, -479), (1000, -11_999))
  grade = Grade { ..plain_grade("A", 1, 1000), months_to_offer: exactly(20_000) }
  company = Company.invent(Plan { ..plan_of([grade], 100.0), settling_years }, 1, 0)
  expect company.roster.posts[0].status is :open(_, chain) and chain.began == first_month
}

test "with no settling, every post is held by a founder" (shape: PlanShape, seed: u8) {
  plan = Plan { ..shape.plan(), settling_years: 0 }
  company = Company.invent(plan, seed, 0)
  expect company.roster.month == 0 and company.by_number().size == plan.positions()
  for _, post in company.by_number() {
    expect post.status is :held(person)
      and person.entered_grade == person.hired
      and -40 * 12 <= person.hired <= 0
  }
}

fn spread_grades(plan: Plan) -> List<Bool> {
  foundings_of(plan).map(founding => founding is :spread(_))
}

test "a grade has a fixed term if its rate first reaches 100% after year 0" {
  for (leaving, is_fixed) in [
    (term_of(1), true),
    (rates_of([(0, 20.0), (3, 100.0), (4, 5.0)]), true),
    (rates_of([(0, 0.0), (3, 99.99)]), false),
    (rates_of([(0, 100.0), (1, 0.0), (3, 100.0)]), false),
  ] {
    grade = plain_grade("A", 1, 1000)
    expect spread_grades(Plan { ..plan_of([grade], 0.0), leaving }) == [is_fixed]

    own = plan_of([Grade { ..grade, leaving }], 0.0)
    expect spread_grades(Plan { ..own, leaving: term_of(2) }) == [is_fixed]
  }
}

test "only the grades that promotions join to a fixed term are spread with it" {
  grades = [0.0, 50.0, 0.0, 50.0, 50.0, 0.0].map(percent_from_within => Grade {
    ..plain_grade("A", 5, 1000),
    percent_from_within,
  })

  var plan = plan_of(grades, 10.0)
  plan.grades[each(2, 3, 4)].leaving = term_of(3)
  expect spread_grades(plan) == [false, false, true, true, true, false]
}

type Term = Int where 1 <= it <= 3
type Short = Int where 0 <= it <= 4
type Tenths = Int where 0 <= it <= 10

// What a test generates to get a large grade, with or without a fixed term.
data CrowdShape {
  term: Term?,
  leaving: Short,  // before that
  size: Term,
  min_half_years: Short,
  within: Tenths,
  delays: [(Short, Short); 3],
}

fn CrowdShape.grade(self, index: Int) -> Grade {
  delays = @delays.map(((least, extra)) => Delay { min: least, max: least + extra / 2 })
  var leaving = leaving_at(F64(5 * @leaving))
  if @term is some(from_year) { leaving += [LeavingRate { from_year, percent: 100.0 }] }
  Grade {
    ..plain_grade("G{index}", 1000 * @size, 1000),
    min_months_in_grade: 6 * @min_half_years,
    percent_from_within: if index == 0 { 0.0 } else { F64(10 * @within) },
    months_to_promote: delays[0],
    months_to_offer: delays[1],
    months_to_start: delays[2],
    leaving,
  }
}

// Runs a month. Counts each grade's posts that wait for a promotion, that search outside, and that
// have an offer accepted, and then its departures.
fn Company.advance_to_counts(edit self) -> List<[Int; 4]> {
  var counts = List.filled(@levels.size, [0; 4])
  for event in @advance() {
    if event is :departed(grade) { counts[grade][3] += 1 }
  }

  for post in @roster.posts {
    match post.status {
      :open(search, _) => counts[post.grade][Int(search.route)] += 1
      :accepted(_, _) => counts[post.grade][2] += 1
      :held(_) | :closed => {}
    }
  }

  counts
}

fn mean_of(counts: [Int]) -> F64 { F64(counts.sum()) / F64(counts.size) }

// Each month has a count from each trial. Says whether the months' means are as near to each other
// as the spread between trials allows, at six standard errors.
fn is_level(months: [List<Int>]) -> Bool {
  trials = F64(months[0].size)
  squares = months.sum(counts => counts.sum(count => (F64(count) - mean_of(counts)).powi(2)))
  standard_error = (squares / F64(months.size) / (trials - 1.0) / trials).sqrt()
  overall = months.sum(counts => mean_of(counts)) / F64(months.size)
  months.all(counts => (mean_of(counts) - overall).abs() <= 6.0 * standard_error + 1.0)
}

// If a grade's posts weren't spread evenly through their cycle, a wave would pass through these.
test "with a fixed term, no month has more departures or empty posts than another" (
  lowest: CrowdShape,
  higher: [CrowdShape?; 2],
  settling_years: Term,
) {
  shapes = [lowest] + higher.filter_map(shape => shape)
  grades = List.filled_by(shapes.size, index => shapes[index].grade(index))
  trials = List.filled_by(8, trial => {
    var company = Company.invent(Plan { ..plan_of(grades, 0.0), settling_years }, 1, trial)
    List.filled_by(50, _ => company.advance_to_counts())
  })

  for index, shape in shapes {
    if shape.term is none { continue }
    for measure in 0..4 {
      expect is_level(List.filled_by(50, at => trials.map(months => months[at][index][measure])))
    }
  }
}

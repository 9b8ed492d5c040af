// Invents a trial's workforce: founds a company in the past, and lets it settle until month 0.
part of company

// Returns a workforce at the end of month 0. Each trial of each seed has its own.
pub fn Company.invent(plan: Plan, seed: Int, trial: Int) -> Company {
  claim result.follows(plan)
  claim result.roster.month == 0 and result.roster.freeze is none

  // One workforce runs for just the plan's years, and no freeze applies in any of them.
  claim Roster.new.calls.size == 1
  claim Company.advance.calls.size == 12 * plan.settling_years
  claim before Company.advance(settling) { settling.roster.freeze is none }

  var company = Company.found(plan, seed, trial)
  for _ in 0..12 * plan.settling_years { _ = company.advance() }
  company
}

// How a grade's posts begin.
type Founding =
  | all_held(Leaving)  // by people who were hired straight into it
  | spread(Cycle)      // through their cycle, so some are empty

// Returns each grade's way of founding. Settling alone wouldn't even out a fixed term, so a plan
// that settles has that grade spread, along with those that promotions join to it.
fn foundings_of(plan: Plan) -> List<Founding> {
  var foundings = List<Founding>()
  for ladder in plan.ladders() {
    if plan.settling_years > 0 and ladder.any(grade => plan.fixed_term(grade) is not none) {
      for cycle in cycles.balance(plan, ladder) { foundings.push(:spread(cycle)) }
    } else {
      for grade in ladder {
        foundings.push(:all_held(Leaving.new(plan.leaving_in(grade))))
      }
    }
  }

  foundings
}

// Returns the company as it is before it settles.
fn Company.found(plan: Plan, seed: Int, trial: Int) -> Company {
  claim result.follows(plan)
  claim result.roster.month == -12 * plan.settling_years and result.roster.freeze is none

  var rng = founding_rng(seed, trial)
  foundings = foundings_of(plan)
  var levels = List<Level>(), places = List<Place>()
  for index, grade in plan.grades {
    invariant levels.size == index
    invariant every i, level in levels {
      identical(level.grade, plan.grades[i])
        and level.first_added - level.first_post == level.grade.positions
        and level.first_added <= level.end_post <= places.size
        and every at in level.first_post..level.end_post { places[at].grade == i }
    }

    invariant every at, place in places {
      place.grade < index and levels[place.grade].first_post <= at < levels[place.grade].end_post
    }

    invariant every i, each in plan.grades {
      posts_in(places, i) == if i < index { each.positions } else { 0 }
    }

    first_post = places.size
    places += foundings[index].places(grade, index, edit rng)
    first_added = first_post + grade.positions
    scales = PayScales.new(grade)
    leaving = Leaving.new(plan.leaving_in(grade))
    levels.push(Level { grade, scales, first_post, first_added, end_post: places.size, leaving })
  }

  month = -12 * plan.settling_years
  roster = Roster.new(month, plan.grades.map(grade => grade.min_months_in_grade), places)
  Company { levels, roster, luck: Luck.new(seed, trial, places, edit rng) }
}

// Returns a place for each of the grade's positions, and then room for the posts that it adds.
fn Founding.places(self, grade: Grade, index: Size, edit rng: Rng) -> List<Place> {
  claim result.size >= grade.positions and result.all(place => place.grade == index)
  claim every i: Int {
    posts_in(result, i) == if i == index { grade.positions } else { 0 }
  }

  var places = match self {
    :all_held(leaving) => {
      tenures = leaving.draw_tenures(grade.positions, edit rng)
      tenures.map(served => Place { grade: index, phase: :held(served, served) })
    }
    :spread(cycle) =>
      List.filled_by(grade.positions, _ => Place { grade: index, phase: cycle.draw(edit rng) })
  }

  places.grow_by(grade.most_added(), Place { grade: index, phase: :closed })
  places
}

// Spreads posts evenly through their cycle of service, search and notice, as they'd be in the long
// run. With a fixed term, settling can't do that, since posts that begin in step stay in step.
//
// This works with averages, by the rules that src/company.stet follows post by post. It takes a
// ladder, whose grades are each filled from the one before, through these steps:
// 1. `Careers.follow` finds how long the people who come into a grade stay there.
// 2. `Careers.flow` finds how many promotions and hires a month that takes, and who is in post.
// 3. `balance` repeats those until the grades agree on their promotions, and makes their Cycles.
// 4. `Cycle.draw` puts one post at a random point of its grade's cycle.
import random { Rng }
import ./leaving { Leaving, longest_career }
import ./plan { Count, Delay, Grade, Months, Plan }
import ./roster { Phase }

// No founder has served longer than a plan can settle for, even if the term is longer.
const longest_term = 1000 * 12

// `balance` usually needs a few dozen rounds. If it runs out, it's near enough to settle from.
const most_rounds = 500

// It stops once each chance of moving up is within one part in this many of what's needed.
const tolerance_parts = 10_000.0

// A grade's chances. The lists go by months in the company.
type Careers {
  leaving: List<F64>,     // at the end of the month
  minimum: Size,          // the months in the grade before a promotion, and at least 1
  qualifying: List<F64>,  // of staying for that many more
  moving_up: F64 = 0.0,   // in a month, for each who is eligible
}

fn Careers.new(plan: Plan, grade: Grade, most_served: Size) -> Careers {
  rates = Leaving.new(plan.leaving_in(grade))
  leaving = List.filled_by(most_served + 1, served => rates.chance(served + 1))
  minimum = max(grade.min_months_in_grade, 1)
  qualifying = List.filled_by(max(leaving.size - minimum, 0), served => {
    var staying = 1.0
    for chance in leaving[served..served + minimum] { staying *= 1.0 - chance }
    staying
  })

  Careers { leaving, minimum, qualifying }
}

// A grade's people who have the same months in the company. Those who are `eligible` are counted
// before the month's promotions out of it, and those `in_post` afterward.
data Cohort { arrived: F64, eligible: F64, in_post: F64 }

fn Cohort.times(self, factor: F64) -> Cohort {
  Cohort { arrived: @arrived * factor, eligible: @eligible * factor, in_post: @in_post * factor }
}

fn Cohort.plus(self, other: Cohort) -> Cohort {
  Cohort {
    arrived: @arrived + other.arrived,
    eligible: @eligible + other.eligible,
    in_post: @in_post + other.in_post,
  }
}

// What becomes of the people who come into a grade by one route.
data Stay {
  mean_months: F64,
  staff_per_arrival: List<Cohort>,  // who is there if one comes and one goes in each month
}

// Follows people who come into the grade in these proportions, by months in the company. The share
// `at_once` are eligible on their first day.
fn Careers.follow(self, arriving: [F64], at_once: F64) -> Stay {
  var staff = List<Cohort>(), in_post = 0.0, eligible = 0.0, losses = 0.0
  for served, arrived in arriving {
    eligible += arrived * at_once
    if served >= @minimum {
      eligible += arriving[served - @minimum] * (1.0 - at_once) * @qualifying[served - @minimum]
    }

    promoted = eligible * @moving_up
    in_post = max(in_post + arrived - promoted, 0.0)  // Rounding could take it below zero.
    staff.push(Cohort { arrived, eligible, in_post })
    losses += promoted + in_post * @leaving[served]
    in_post *= 1.0 - @leaving[served]
    eligible = (eligible - promoted) * (1.0 - @leaving[served])
  }

  // Where nobody ever goes, this gives a stay that's as good as endless.
  factor = 1.0 / max(losses, 1e-30)
  staff_per_arrival = staff.map(cohort => cohort.times(factor))

  // With one arrival a month, there are as many in post as the months that each stays.
  Stay { mean_months: staff_per_arrival.sum(cohort => cohort.in_post), staff_per_arrival }
}

// An outsider starts before the month's promotions, unless their offer has no delay.
fn share_eligible_at_once(grade: Grade) -> F64 {
  if grade.min_months_in_grade > 0 { return 0.0 }
  notice = grade.months_to_start
  if notice.min > 0 { 1.0 } else { F64(notice.max) / F64(notice.max + 1) }
}

// A grade in which as many posts are filled in a month as open. The first two are those numbers.
data Flow { promotions: F64, hires: F64, staff: List<Cohort> }

// Fills the grade's posts from those who are eligible below it, and from outside.
fn Careers.flow(self, grade: Grade, candidates: [F64]) -> Flow {
  promoted = @follow(candidates, 0.0)
  outsiders = List.filled_by(candidates.size, served => if served == 0 { 1.0 } else { 0.0 })
  hired = @follow(outsiders, share_eligible_at_once(grade))

  // These are the months from one opening of a post to the next, by how it's filled. A post waits
  // for its promotion even if there's then nobody to promote.
  share = grade.percent_from_within / 100.0
  wait = share * grade.months_to_promote.mean()
  recruiting = grade.months_to_offer.mean() + grade.months_to_start.mean()
  if_promoted = wait + promoted.mean_months
  if_hired = wait + recruiting + hired.mean_months

  posts = F64(grade.positions)
  openings = posts / (share * if_promoted + (1.0 - share) * if_hired)
  promotions = min(share * openings, candidates.sum())
  hires = max(posts - promotions * if_promoted, 0.0) / if_hired
  staff = List.filled_by(candidates.size, served => {
    from_outside = hired.staff_per_arrival[served].times(hires)
    from_outside.plus(promoted.staff_per_arrival[served].times(promotions))
  })

  Flow { promotions, hires, staff }
}

// The most months that a founder in these grades can have served.
fn longest_service(plan: Plan, ladder: [Grade]) -> Size {
  var most_served = longest_career
  for years in ladder.filter_map(grade => plan.fixed_term(grade)) {
    most_served = max(most_served, min(12 * years, longest_term))
  }

  most_served
}

fn is_out_of_balance(chance: F64, needed: F64) -> Bool {
  (needed - chance).abs() > needed / tolerance_parts
}

// Returns the cycles of grades that are each filled from the one before. The chance of moving up
// from one decides who is in the next, and so how many that one needs. So this goes round until
// each grade gives up just as many as the next one takes.
pub fn balance(plan: Plan, ladder: [Grade]) -> List<Cycle> {
  most_served = longest_service(plan, ladder)
  var careers = ladder.map(grade => Careers.new(plan, grade, most_served)), flows = List<Flow>()
  for _ in 0..most_rounds {
    flows = [careers[0].flow(ladder[0], List.filled(most_served + 1, 0.0))]
    var is_balanced = true
    for at in 1..ladder.size {
      candidates = flows[at - 1].staff.map(cohort => cohort.eligible)
      flows.push(careers[at].flow(ladder[at], candidates))
      needed = if flows[at].promotions > 0.0 {
        flows[at].promotions / candidates.sum()
      } else {
        0.0
      }

      // Going only halfway keeps it from swinging back and forth.
      edit chance = careers[at - 1].moving_up
      if is_out_of_balance(chance, needed) { is_balanced = false }
      chance = (chance + needed) / 2.0
    }

    if is_balanced { break }
  }

  List.filled_by(ladder.size, at => Cycle.new(ladder[at], careers[at], flows[at]))
}

type Stage = held | awaiting_promotion | searching | on_notice

// How many of a grade's posts are at each point of the cycle, on average.
pub type Cycle {
  grade: read Grade,
  careers: Careers,
  staff: List<Cohort>,
  held_up_to: List<F64>,  // the staff's running totals
  posts: [F64; 4],        // by Stage
}

fn Cycle.new(grade: Grade, careers: Careers, flow: Flow) -> Cycle {
  from grade

  var held_up_to = flow.staff.map(cohort => cohort.in_post)
  for at in 1..held_up_to.size { held_up_to[at] += held_up_to[at - 1] }
  meant_for_promotion = (flow.promotions + flow.hires) * grade.percent_from_within / 100.0

  var posts = [0.0; 4]
  for stage in Stage.all {
    posts[Int(stage)] = match stage {
      :held => held_up_to[held_up_to.size - 1]
      :awaiting_promotion => meant_for_promotion * grade.months_to_promote.mean()
      :searching => flow.hires * grade.months_to_offer.mean()
      :on_notice => flow.hires * grade.months_to_start.mean()
    }
  }

  Cycle { grade, careers, staff: flow.staff, held_up_to, posts }
}

fn Cycle.draw_stage(self, edit rng: Rng) -> Stage {
  drawn = rng.weighted(@posts) else panic("those add up to the grade's positions")
  Stage.all[drawn]
}

fn Cycle.draw_months_served(self, edit rng: Rng) -> Months {
  draw = rng.float() * @posts[Int(Stage.held)]
  @held_up_to.partition_point(sum => sum <= draw)
}

// Draws how much of someone's service was in this grade. Each month is as likely to be their first
// as the number who arrived then and are still here.
fn Cycle.draw_months_in_grade(self, served: Months, edit rng: Rng) -> Months {
  claim result <= served

  if not @grade.fills_from_within() { return served }
  var draw = rng.float() * @staff[served].in_post, staying = 1.0
  for months in 0..served {
    draw -= @staff[served - months].arrived * staying
    if draw < 0.0 { return months }
    staying *= 1.0 - @careers.leaving[served - months - 1]
    if months + 1 >= @careers.minimum { staying *= 1.0 - @careers.moving_up }
  }

  served
}

// Returns the months gone and the months left of a delay that's under way. A longer one is likelier
// to be, so each month of each length is equally likely.
fn draw_under_way(delay: Delay, edit rng: Rng) -> (Months, Count) {
  loop {
    length = rng.between(delay.min, delay.max)
    gone = rng.below(delay.max)
    if gone < length { return (gone, length - gone) }
  }
}

// Draws where one of the grade's posts is.
pub fn Cycle.draw(self, edit rng: Rng) -> Phase {
  claim result is not :closed

  match @draw_stage(edit rng) {
    :held => {
      served = @draw_months_served(edit rng)
      :held(served, @draw_months_in_grade(served, edit rng))
    }
    :awaiting_promotion => {
      (gone, left) = draw_under_way(@grade.months_to_promote, edit rng)
      :open(:within, gone, left)
    }
    :searching => {
      (gone, left) = draw_under_way(@grade.months_to_offer, edit rng)
      :open(:outside, gone, left)
    }
    :on_notice => {
      searched = rng.between(@grade.months_to_offer.min, @grade.months_to_offer.max)
      (gone, left) = draw_under_way(@grade.months_to_start, edit rng)
      :accepted(searched + gone, left)
    }
  }
}

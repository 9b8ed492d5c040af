// Advances a workforce a month at a time. src/founding.stet invents one, and src/luck.stet deals
// its random draws.
import random { Rng }
import ./cycles { Cycle }
import ./leaving { Leaving }
import ./luck { Luck, founding_rng }
import ./pay
import ./plan { Grade, Months, Plan }
import ./roster { Chain, Person, Place, Post, Roster, Search, posts_in, has_true_service }
import ./scales { PayScale, PayScales }

part founding

pub type Event =
  | departed(grade: Size)
  | promoted(from_grade: Size, months_in_grade: Int)
  | offered(grade: Size, chain: Chain, start: Int)

// A grade's posts are `first_post..end_post` in the roster. Those that it began with come first,
// and from `first_added` on there's room for new ones, which reuse each other's places.
type Level {
  grade: Grade,
  scales: PayScales,
  first_post: Size,
  first_added: Size,
  end_post: Size,
  leaving: Leaving,
}
  claim @scales.belong_to(@grade)

// A run with a freeze and one without get the same luck, post by post and month by month. So they
// differ only in what follows from the blocked offers.
pub type Company { levels: List<Level>, pub readonly roster: Roster, luck: Luck }
  // A level begins with its grade's number of posts, and has just the roster's places in that
  // grade. Its minimum is the one that the roster enforces.
  claim @levels.size == @roster.min_months_in_grade.size
  claim every index, level in @levels {
    level.grade.min_months_in_grade == @roster.min_months_in_grade[index]
      and level.first_added - level.first_post == level.grade.positions
      and level.first_added <= level.end_post <= @roster.posts.size
      and every at in level.first_post..level.end_post { @roster.posts[at].grade == index }
  }

  claim every at, post in @roster.posts {
    @levels[post.grade].first_post <= at < @levels[post.grade].end_post
  }

  claim every method { identical(@levels, old @levels) }
  claim every method { @roster.posts.size == old @roster.posts.size }
  claim every method except [set_freeze] { @roster.freeze == old @roster.freeze }
  claim every method except [advance] { @roster.month_start == old @roster.month_start }
  claim every method except [set_freeze, advance] { respects_offers(old @roster, @roster) }
  claim every method except [advance, change_positions, cut_positions, add_positions] {
    @roster.planned == old @roster.planned
  }

// Within a month, no accepted offer or hire is undone, and in a freeze none is added.
spec fn respects_offers(was: Roster, now: Roster) -> Bool {
  now.month == was.month
    and now.posts.size == was.posts.size
    and now.hires >= was.hires
    and (now.hires == was.hires or not was.is_frozen())
    and every at in 0..was.posts.size {
      if was.posts[at].status is :accepted(_, _) {
        now.posts[at] == was.posts[at]
      } else {
        not (now.posts[at].status is :accepted(_, _) and was.is_frozen())
      }
    }
}

// Says whether the roster goes by each grade's planned number for this month.
spec fn Company.is_on_plan(self) -> Bool {
  every index, level in @levels {
    @roster.planned.get(index) == level.grade.planned(@roster.month)
  }
}

// Says whether the company has just the plan's grades and this month's planned numbers. Its roster
// then has the plan's minimums.
pub spec fn Company.follows(self, plan: Plan) -> Bool {
  @levels.size == plan.grades.size
    and @is_on_plan()
    and every index, grade in plan.grades { identical(@levels[index].grade, grade) }
}

pub fn Company.set_freeze(edit self, freeze: plan.Freeze) { @roster.set_freeze(freeze) }

// Each grade's scale in the roster's month.
pub fn Company.pay_scales(self) -> List<read PayScale> {
  claim result.size == @levels.size
  claim every index, scale in result { scale.is_that_of(@levels[index].grade, @roster.month) }

  var scales = List<read PayScale>()
  for level in @levels { scales.push(level.scales.in_month(@roster.month)) }
  scales
}

// Runs the next month. Everything happens on its first day, so the roster afterward is who is paid.
//
// src/cycles.stet repeats these rules as averages: the order of a month's events, who can be
// promoted, and how and when a post is filled. If you change one here or in the methods below,
// change it there too, or grades with a fixed term will begin with a wave of empty posts.
pub fn Company.advance(edit self) -> List<Event> {
  claim @roster.month == old @roster.month + 1
  claim if (old self).is_on_plan() { @is_on_plan() }

  // The roster's own rules cover its methods. These cover the month, however it's carried out:
  // every accepted offer stands until its start, and a frozen month has no other offer or hire.
  claim every at, was in old @roster.posts {
    if was.status is :accepted(start, _) and start > @roster.month { @roster.posts[at] == was }
  }

  claim @roster.hires >= old @roster.hires + (old @roster).starts_due(@roster.month)
  claim if @roster.is_frozen() {
    @roster.hires == old @roster.hires + (old @roster).starts_due(@roster.month)
      and every at, post in @roster.posts {
        if post.status is :accepted(_, _) { (old @roster.posts)[at] == post }
      }
  }

  // Over the whole month, everyone gains just the time that they served.
  claim has_true_service((old @roster).snapshot(), @roster)

  // The freeze applies all through the month.
  claim before Roster.offer(roster, _, _) { roster.freeze == old @roster.freeze }

  // A grade with posts awaiting closure makes no offer, and takes nobody by promotion.
  claim before Roster.offer(roster, at, _) { roster.awaiting[roster.posts[at].grade] == 0 }
  claim before Roster.promote(roster, _, to, _, _) { roster.awaiting[roster.posts[to].grade] == 0 }

  // Whether someone leaves goes by their time in the company.
  claim before Roster.depart(roster, at, _) {
    roster.posts.get(at) is some(Post { status: :held(person), .. })
      and last Leaving.leaves(months_served: roster.month - person.hired) returned true
  }

  // A promotion comes after the minimum, and is to the lowest step of the next grade that's a
  // raise, by this month's scales. It cuts no pay if the plan's top steps allow that.
  claim before Roster.promote(roster, from, to, step, _) {
    roster.posts.get(from) is some(Post { grade, status: :held(person) })
      and roster.posts.get(to) is some(opening)
      and opening.grade == grade + 1
      and (old @levels).get(grade) is some(below)
      and (old @levels).get(grade + 1) is some(level)
      and roster.month - person.entered_grade >= below.grade.min_months_in_grade
      and pay.is_lowest_raise_or_top(
        level.scales.in_month(roster.month),
        step,
        pay.current(below.grade, below.scales.in_month(roster.month), person, roster.month),
      )
      and if level.grade.can_match(below.grade) {
        pay.is_no_cut(below.grade, level.grade, person, step, roster.month)
      }
  }

  var events = List<Event>()
  @roster.next_month()
  spec started = @roster
  for index in 0..@levels.size {
    invariant respects_offers(started, @roster)

    @take_departures(index, edit events)
  }

  for index in 0..@levels.size {
    invariant respects_offers(started, @roster)
    invariant every i, level in @levels {
      @roster.planned[i]
        == if i < index and level.grade.has_changes() {
          level.grade.planned(@roster.month)
        } else {
          started.planned[i]
        }
    }

    if @levels[index].grade.has_changes() { @change_positions(index) }
  }

  // From the top down, so that a chain with no delays runs its whole length in one month.
  for index in reverse 0..@levels.size {
    invariant respects_offers(started, @roster)

    if index > 0 and @levels[index].grade.fills_from_within() { @promote_into(index, edit events) }
    @make_offers(index, edit events)
  }

  events
}

fn Company.grade_of(self, at: Size) -> read Grade { @levels[@roster.posts[at].grade].grade }

// Returns the months from a post's outside offer until the outsider starts. It goes by when the
// offer was due, so it's the same however long a freeze holds that up.
pub fn Company.notice(self, at: Size, due: Int) -> Months {
  @luck.length_of(@grade_of(at).months_to_start, :months_to_start, at, due)
}

// This and `new_search` are inline, which saves about 5% where a plan adds many posts.
inline fn Company.outside_search(self, at: Size, opened: Int) -> Search {
  delay = @luck.length_of(@grade_of(at).months_to_offer, :months_to_offer, at, @roster.month)
  Search { route: :outside, opened, due: @roster.month + delay }
}

// Decides how a post that opens this month will be filled. Keep src/cycles.stet in step with it.
inline fn Company.new_search(self, at: Size) -> Search {
  grade = @grade_of(at)
  var rng = @luck.rng(:route, at, @roster.month)
  if not rng.chance(grade.percent_from_within / 100.0) { return @outside_search(at, @roster.month) }
  delay = @luck.length_of(grade.months_to_promote, :months_to_promote, at, @roster.month)
  Search { route: :within, opened: @roster.month, due: @roster.month + delay }
}

fn Company.take_departures(edit self, index: Size, edit events: List<Event>) {
  level = @levels[index]
  month = @roster.month
  var rng = @luck.leaving_rng  // A local one can stay in registers.
  for at in level.first_post..level.first_added {
    draw = rng.float()  // An empty post takes one too, so that it shifts no other's.
    :held(person) = @roster.posts[at].status else continue
    if level.leaving.leaves(month - person.hired, draw) {
      @roster.depart(at, @new_search(at))
      events.push(:departed(index))
    }
  }

  @luck.leaving_rng = rng

  // Added posts have their own draws. Choosing between the two in one loop slows every plan.
  for at in level.first_added..level.end_post {
    :held(person) = @roster.posts[at].status else continue
    if level.leaving.leaves(month - person.hired, @luck.fraction(:leaving_added_post, at, month)) {
      @roster.depart(at, @new_search(at))
      events.push(:departed(index))
    }
  }
}

// Only this grade's planned number has changed, and it cost nobody their job or their accepted
// offer.
spec fn replans(was: Roster, now: Roster, grade: Size, planned: Int) -> Bool {
  (every i, before in was.planned {
    now.planned.get(i) == if i == grade { planned } else { before }
  })
    and every at, post in was.posts {
      post.status is :open(_, _) | :closed or now.posts.get(at) == post
    }
}

// Brings the grade to this month's planned number.
fn Company.change_positions(edit self, index: Size) {
  claim replans(old @roster, @roster, index, @levels[index].grade.planned(@roster.month))

  change = @levels[index].grade.planned(@roster.month) - @roster.planned[index]
  if change < 0 { @cut_positions(index, -change) }
  if change > 0 { @add_positions(index, change) }
}

data Opening { at: Size, month: Int }

// Returns the grade's open posts, the most recently opened first and with ties by lot.
fn Company.closing_order(self, index: Size) -> List<Opening> {
  claim every opening in result {
    @roster.posts.get(opening.at) is some(Post { grade, status: :open(search, _) })
      and grade == index
      and search.opened == opening.month
  }

  claim every at, post in @roster.posts {
    if post.grade == index and post.status is :open(_, _) {
      result.any(opening => opening.at == at)
    }
  }

  claim every i in 0..result.size {
    every j in i..result.size { result[i].month >= result[j].month }
  }

  level = @levels[index]
  var open = List<Opening>()
  for at in level.first_post..level.end_post {
    invariant every opening in open {
      level.first_post <= opening.at < at
        and @roster.posts[opening.at].status is :open(search, _)
        and search.opened == opening.month
    }

    :open(search, _) = @roster.posts[at].status else continue
    open.push(Opening { at, month: search.opened })
  }

  open.sort_by(opening => @luck.fraction(:closing_order, opening.at, @roster.month))
  open.sort_by(opening => -opening.month)  // This is stable, so ties stay in the lot's order.
  open
}

// Closes open posts. If there aren't enough, the rest of the cut awaits closure.
fn Company.cut_positions(edit self, index: Size, count: Size) {
  claim replans(old @roster, @roster, index, (old @roster).planned[index] - count)

  // No post is closed while one of its grade that opened later is kept.
  claim every at, was in old @roster.posts {
    if was.status is :open(closed, _) and @roster.posts[at].status is :closed {
      every kept in @roster.posts {
        if kept.grade == was.grade and kept.status is :open(search, _) {
          search.opened <= closed.opened
        }
      }
    }
  }

  open = @closing_order(index)
  for nth in 0..min(count, open.size) {
    invariant replans(old @roster, @roster, index, (old @roster).planned[index] - nth)
    invariant every earlier in 0..nth { @roster.posts[open[earlier].at].status is :closed }
    invariant every at, was in old @roster.posts {
      @roster.posts[at] == was or any earlier in 0..nth { open[earlier].at == at }
    }

    @roster.close(open[nth].at)
  }

  if count > open.size { @roster.await_closure(index, count - open.size) }
}

// Takes back posts that await closure, and adds new ones for the rest.
fn Company.add_positions(edit self, index: Size, count: Size) {
  claim replans(old @roster, @roster, index, (old @roster).planned[index] + count)

  level = @levels[index]
  taken_back = min(count, @roster.awaiting[index])
  @roster.take_back(index, taken_back)

  first_number = @luck.reserve_numbers(count)
  var at = level.first_added
  for nth in 0..count - taken_back {
    invariant level.first_post <= at
    invariant replans(old @roster, @roster, index, (old @roster).planned[index] + taken_back + nth)

    at += @roster.posts[at..level.end_post].find_where(post => post.status is :closed)
      else panic("there's room for all that the plan adds")
    @luck.number_post(at, first_number + nth)
    @roster.add(at, @new_search(at))
  }
}

// Each of these posts is listed once, and its holder has served the minimum.
spec fn are_candidates(roster: Roster, posts: [Size]) -> Bool {
  every i, at in posts {
    roster.has_served_minimum(at) and every j in 0..i { posts[j] != at }
  }
}

// Returns the step for someone who moves up to this level in this month.
fn Level.step_for(self, below: Level, person: Person, month: Int) -> Size {
  claim pay.is_lowest_raise_or_top(
    @scales.in_month(month),
    result,
    pay.current(below.grade, below.scales.in_month(month), person, month),
  )
  claim if @grade.fills_from_within() and @grade.can_match(below.grade) {
    pay.is_no_cut(below.grade, @grade, person, result, month)
  }

  old_pay = pay.current(below.grade, below.scales.in_month(month), person, month)
  pay.step_on_promotion(@scales.in_month(month), old_pay)
}

// Fills the posts whose promotion is due, by lot. If there's no candidate, the search turns
// outside. Keep src/cycles.stet in step with it.
fn Company.promote_into(edit self, index: Size, edit events: List<Event>) {
  level = @levels[index]
  below = @levels[index - 1]
  month = @roster.month
  var candidates = List<Size>()
  for at in below.first_post..below.end_post {
    invariant every candidate in candidates { candidate < at }

    if @roster.is_eligible(at) { candidates.push(at) }
  }

  for to in level.first_post..level.end_post {
    invariant are_candidates(@roster, candidates)

    :open(Search { route: :within, opened, due }, _) = @roster.posts[to].status else continue
    if due > month { continue }
    if candidates.is_empty() {
      @roster.search_again(to, @outside_search(to, opened))
      continue
    }

    var lot = @luck.rng(:who_is_promoted, to, month)
    from = candidates.swap_remove(lot.below(candidates.size))
    prove are_candidates(@roster, candidates) and candidates.all(at => at != from and at != to)

    :held(person) = @roster.posts[from].status else panic("a candidate holds a post")
    step = level.step_for(below, person, month)
    events.push(:promoted(index - 1, month - person.entered_grade))
    @roster.promote(from, to, step, @new_search(from))
  }
}

// Makes the outside offers that are due. Keep src/cycles.stet in step with it.
fn Company.make_offers(edit self, index: Size, edit events: List<Event>) {
  level = @levels[index]
  month = @roster.month
  for at in level.first_post..level.end_post {
    :open(Search { route: :outside, due, .. }, chain) = @roster.posts[at].status else continue
    if due > month { continue }
    notice = @notice(at, due)
    if @roster.offer(at, notice) { events.push(:offered(index, chain, month + notice)) }
  }
}

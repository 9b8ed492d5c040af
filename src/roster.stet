// Who holds each post. A roster changes only through the methods here, so the claims on its type
// cover every trial, whatever the simulation chooses to do. Make any new change a method too, since
// `claim every method` doesn't cover a plain function.
//
// src/cycles.stet repeats the rules for who is eligible and when an outsider starts, so a change to
// those has to go there too.
import ./plan { Count, Freeze, Months }

// The projection begins in month 1, and earlier months are the invented past.
pub data Person { id: Int, hired: Int, entered_grade: Int, first_step: Size }

// The departure or new post that a vacancy goes back to, through any number of promotions.
pub data Chain { grade: Size, began: Int }

pub type Route = within | outside

// The post was vacated or added in the month `opened`, and `due` is the first month in which the
// promotion or the offer can be made.
pub data Search { route: Route, opened: Int, due: Int }

// A closed post isn't empty, and costs nothing. It only leaves room for a new one.
pub type Status = held(Person) | open(Search, Chain) | accepted(start: Int, Chain) | closed
pub data Post { grade: Size, status: Status }

// Who was where at some point. Anyone who joins later has an id from `next_id` on.
pub spec data Snapshot { month: Int, next_id: Int, posts: List<Post> }

pub type Roster {
  pub readonly month: Int,
  pub readonly posts: List<Post>,
  pub readonly min_months_in_grade: List<Months>,
  pub readonly planned: List<Int>,   // each grade's planned number of posts
  pub readonly awaiting: List<Int>,  // how many more than that it has, which await closure
  pub readonly freeze: Freeze? = none,
  pub readonly opening_headcount: Int,
  pub readonly hires: Int = 0,
  pub readonly departures: Int = 0,
  pub readonly month_start: ProofOnly<Snapshot>,  // only `next_month` may take a new one
}
  // Nobody has time that they haven't served, or has lost any that they have. Every function has to
  // keep this true, even a plain one.
  claim has_true_service(@month_start, self)
  claim @month == @month_start.month and @month_start.next_id <= @opening_headcount + @hires

  // Headcount changes by exactly hires minus departures.
  claim @posts.count(post => post.status is :held(_)) == @opening_headcount + @hires - @departures

  // Nobody holds two posts. Ids are given out in order, so none is used again.
  claim every i in 0..@posts.size {
    if @posts[i].status is :held(person) {
      person.id < @opening_headcount + @hires
        and every j in 0..@posts.size { i == j or not is_held_by(@posts[j], person.id) }
    }
  }

  claim every post in @posts { post.grade < @min_months_in_grade.size }

  // A grade's held and empty posts add up to its planned number plus those awaiting closure.
  claim @planned.size == @min_months_in_grade.size and @awaiting.size == @planned.size
  claim every grade in 0..@planned.size {
    @awaiting[grade] >= 0
      and @posts.count(post => post.grade == grade and post.status is not :closed)
        == @planned[grade] + @awaiting[grade]
  }

  claim @posts.count(post => post.status is not :closed) == @planned.sum() + @awaiting.sum()

  // No post awaits closure in a grade that has an open one to close.
  claim every post in @posts {
    if post.status is :open(_, _) { @awaiting[post.grade] == 0 }
  }

  // No start date passes without the hire.
  claim every post in @posts {
    if post.status is :accepted(start, _) { start > @month }
  }

  claim every method { keeps_the_posts(old self, self) }
  claim every method { counts_real_hires(old self, self) }
  claim every method { counts_real_departures(old self, self) }
  claim every method { starts_newcomers_afresh(old self, self) }
  claim every method { promotes_only_after_minimum(old self, self) }
  claim every method { makes_no_offer_in_freeze(old self, self) }
  claim every method { honors_accepted_offers(old self, self) }
  claim every method { fills_nothing_while_awaiting(old self, self) }

  // Nobody loses their job, except by leaving.
  claim every method except [depart] { @departures == old @departures }

  // No change can get around those rules by lifting the freeze or moving the date.
  claim every method except [set_freeze] { @freeze == old @freeze }
  claim every method except [next_month] { @month == old @month }
  claim every method except [next_month] { @month_start == old @month_start }

pub spec fn Roster.snapshot(self) -> Snapshot {
  Snapshot { month: @month, next_id: @opening_headcount + @hires, posts: @posts }
}

pub spec fn Roster.headcount(self) -> Int { @posts.count(post => post.status is :held(_)) }

// Counts the accepted offers whose agreed start is this month.
pub spec fn Roster.starts_due(self, month: Int) -> Int {
  @posts.count(post => post.status is :accepted(start, _) and start == month)
}

spec fn is_held_by(post: Post, id: Int) -> Bool { post.status is :held(person) and person.id == id }

spec fn keeps_the_posts(was: Roster, now: Roster) -> Bool {
  now.posts.size == was.posts.size
    and now.opening_headcount == was.opening_headcount
    and now.min_months_in_grade == was.min_months_in_grade
    and every i in 0..was.posts.size { now.posts[i].grade == was.posts[i].grade }
}

spec fn Roster.employs(self, id: Int) -> Bool {
  any post in @posts { is_held_by(post, id) }
}

// Counts the people in this roster who aren't in the other.
spec fn Roster.count_not_in(self, other: Roster) -> Int {
  @posts.count(post => post.status is :held(person) and not other.employs(person.id))
}

spec fn counts_real_hires(was: Roster, now: Roster) -> Bool {
  now.hires - was.hires == now.count_not_in(was)
}

spec fn counts_real_departures(was: Roster, now: Roster) -> Bool {
  now.departures - was.departures == was.count_not_in(now)
}

// Whoever wasn't there before has a new id, no time in the company or the grade, and the lowest
// step.
spec fn starts_newcomers_afresh(was: Roster, now: Roster) -> Bool {
  every post in now.posts {
    if post.status is :held(person) and not was.employs(person.id) {
      person.id >= was.opening_headcount + was.hires
        and person.hired == now.month
        and person.entered_grade == now.month
        and person.first_step == 0
    }
  }
}

// Whoever is there both before and after has either stayed just as they were, or has served the
// minimum and gone up one grade, where their time in grade begins again.
spec fn promotes_only_after_minimum(was: Roster, now: Roster) -> Bool {
  every i, from in was.posts {
    every j, to in now.posts {
      if from.status is :held(before) and to.status is :held(after) and before.id == after.id {
        (i == j and after == before)
          or (to.grade == from.grade + 1
            and after.hired == before.hired
            and after.entered_grade == now.month
            and was.min_months_in_grade.get(from.grade) is some(minimum)
            and now.month - before.entered_grade >= minimum)
      }
    }
  }
}

// Says whether everyone's dates are true, given that they were in `was`, and that whatever has
// happened since happened this month. A newcomer has no time yet, and whoever stayed in a grade is
// just as they were. Whoever moved up had served the minimum, and keeps only their time in the
// company.
pub spec fn has_true_service(was: Snapshot, now: Roster) -> Bool {
  every to in now.posts {
    if to.status is :held(after) {
      if after.id >= was.next_id {
        after.hired == now.month and after.entered_grade == now.month
      } else {
        any from in was.posts {
          from.status is :held(before)
            and before.id == after.id
            and if to.grade == from.grade {
              after == before
            } else {
              to.grade > from.grade
                and after.hired == before.hired
                and after.entered_grade == now.month
                and now.min_months_in_grade.get(from.grade) is some(minimum)
                and now.month - before.entered_grade >= minimum
            }
        }
      }
    }
  }
}

// In a frozen month, every accepted offer and every newcomer goes back to an earlier offer.
spec fn makes_no_offer_in_freeze(was: Roster, now: Roster) -> Bool {
  if now.freeze is some(freeze) and 0 <= now.month - freeze.first_month < freeze.months {
    every i, post in now.posts {
      is_from_outside = match post.status {
        :accepted(_, _) => true
        :held(person) => person.id >= was.opening_headcount + was.hires
        :open(_, _) | :closed => false
      }

      not is_from_outside or (was.posts.get(i) is some(before) and before.status is :accepted(_, _))
    }
  } else {
    true
  }
}

spec fn honors_accepted_offers(was: Roster, now: Roster) -> Bool {
  every i, before in was.posts {
    if before.status is :accepted(start, _) {
      now.posts.get(i) is some(after)
        and if now.month < start {
          after == before
        } else {
          after.status is :held(person)
            and person.hired == start
            and person.id >= was.opening_headcount + was.hires
        }
    }
  }
}

// In a grade with posts awaiting closure, each post stays as it was, or closes, or gets whoever had
// already accepted it.
spec fn fills_nothing_while_awaiting(was: Roster, now: Roster) -> Bool {
  every i, before in was.posts {
    if was.awaiting.get(before.grade) is some(awaiting) and awaiting > 0 {
      now.posts.get(i) is some(after)
        and (after == before or after.status is :closed or before.status is :accepted(_, _))
    }
  }
}

fn Person.new(id: Int, hired: Int) -> Person {
  Person { id, hired, entered_grade: hired, first_step: 0 }
}

// Where a post is in a new roster. An empty one began its own chain, and a closed one is room for a
// post that's added later.
pub type Phase =
  | held(months_served: Months, months_in_grade: Months)
  | open(Route, months_empty: Months, due_in: Count)
  | accepted(months_empty: Size, starts_in: Count)
  | closed

pub data Place { grade: Size, phase: Phase }

pub spec fn posts_in(places: [Place], grade: Int) -> Int {
  places.count(place => place.grade == grade and place.phase is not :closed)
}

// A founder gets this id.
fn Place.status(self, month: Int, id: Int) -> Status {
  match @phase {
    :held(served, in_grade) =>
      :held(Person { id, hired: month - served, entered_grade: month - in_grade, first_step: 0 })
    :open(route, months_empty, due_in) => {
      opened = month - months_empty
      :open(Search { route, opened, due: month + due_in }, Chain { grade: @grade, began: opened })
    }
    :accepted(months_empty, starts_in) =>
      :accepted(month + starts_in, Chain { grade: @grade, began: month - months_empty })
    :closed => :closed
  }
}

pub fn Roster.new(month: Int, min_months_in_grade: [Months], places: [Place]) -> Roster {
  require places.all(place => place.grade < min_months_in_grade.size)

  claim result.posts.size == places.size
  claim every grade, planned in result.planned { planned == posts_in(places, grade) }
  claim every at, place in places {
    status = result.posts[at].status
    result.posts[at].grade == place.grade and match place.phase {
      :held(months_served, months_in_grade) => status is :held(person)
        and person.hired == month - months_served
        and person.entered_grade == month - months_in_grade
      :open(_, _, _) => status is :open(_, _)
      :accepted(_, _) => status is :accepted(_, _)
      :closed => status is :closed
    }
  }

  var posts = List<Post>(), planned = List.filled(min_months_in_grade.size, 0), headcount = 0
  for place in places {
    posts.push(Post { grade: place.grade, status: place.status(month, headcount) })
    if place.phase is not :closed { planned[place.grade] += 1 }
    if place.phase is :held(_, _) { headcount += 1 }
  }

  Roster {
    month,
    posts,
    min_months_in_grade,
    planned,
    awaiting: List.filled(min_months_in_grade.size, 0),
    opening_headcount: headcount,
    month_start: proof_only(Snapshot { month, next_id: headcount, posts }),
  }
}

pub fn Roster.is_frozen(self) -> Bool {
  claim result == (@freeze is some(freeze) and 0 <= @month - freeze.first_month < freeze.months)

  @freeze is some(freeze) and freeze.covers(@month)
}

pub spec fn Roster.has_served_minimum(self, at: Size) -> Bool {
  @posts.get(at) is some(post)
    and post.status is :held(person)
    and @min_months_in_grade.get(post.grade) is some(minimum)
    and @month - person.entered_grade >= minimum
}

// Says whether the post has a holder who has served the minimum time in its grade.
pub fn Roster.is_eligible(self, at: Size) -> Bool {
  claim result == @has_served_minimum(at)

  post = @posts[at]
  post.status is :held(person) and @month - person.entered_grade >= @min_months_in_grade[post.grade]
}

pub fn Roster.set_freeze(edit self, freeze: Freeze) { @freeze = freeze }

// Moves on a month, and starts everyone who agreed to start in it. They're in its snapshot.
pub fn Roster.next_month(edit self) {
  claim @month == old @month + 1
  claim @hires == old @hires + (old self).starts_due(@month)
  claim @month_start == @snapshot() and has_true_service((old self).snapshot(), self)

  @month += 1
  for at in 0..@posts.size {
    if @posts[at].status is :accepted(start, _) and start == @month {
      @posts[at].status = :held(Person.new(@opening_headcount + @hires, @month))
      @hires += 1
    }
  }

  @month_start =
    proof_only(Snapshot { month: @month, next_id: @opening_headcount + @hires, posts: @posts })

  prove every post in old @posts {
    if post.status is :held(person) { @employs(person.id) }
  }
}

// Returns what becomes of a post whose holder has gone. It closes if its grade has any `awaiting`
// closure, and then there's one fewer.
fn vacate(edit awaiting: Int, search: Search, chain: Chain) -> Status {
  if awaiting == 0 { return :open(search, chain) }
  awaiting -= 1
  :closed
}

// The holder leaves the company, which begins a chain unless the post closes.
pub fn Roster.depart(edit self, at: Size, search: Search) {
  require @posts[at].status is :held(_)

  grade = @posts[at].grade
  @posts[at].status = vacate(edit @awaiting[grade], search, Chain { grade, began: @month })
  @departures += 1
}

// Moves someone up into an open post. The chain moves down to the post that they leave, unless that
// closes.
pub fn Roster.promote(edit self, from: Size, to: Size, first_step: Size, search: Search) {
  proved require @has_served_minimum(from)
  require @posts[to].grade == @posts[from].grade + 1

  claim @posts[to].status is :held(moved) and moved.first_step == first_step

  :held(person) = @posts[from].status else panic("an eligible post is held")
  :open(_, chain) = @posts[to].status else panic("a promotion is into an open post")
  @posts[to].status = :held(Person { ..person, entered_grade: @month, first_step })
  grade = @posts[from].grade
  @posts[from].status = vacate(edit @awaiting[grade], search, chain)
}

pub fn Roster.search_again(edit self, at: Size, search: Search) {
  :open(_, chain) = @posts[at].status else panic("a search is for an open post")
  @posts[at].status = :open(search, chain)
}

// Cuts one post by closing it now. It has no holder and no accepted offer.
pub fn Roster.close(edit self, at: Size) {
  require @posts[at].status is :open(_, _)

  @posts[at].status = :closed
  @planned[@posts[at].grade] -= 1
}

// Cuts this many posts from a grade that has no open one left to close.
pub fn Roster.await_closure(edit self, grade: Size, count: Size) {
  proved require @posts.all(post => post.grade != grade or post.status is not :open(_, _))

  @planned[grade] -= count
  @awaiting[grade] += count
}

// Plans for this many of a grade's posts again, which were awaiting closure.
pub fn Roster.take_back(edit self, grade: Size, count: Size) {
  require count <= @awaiting[grade]

  @planned[grade] += count
  @awaiting[grade] -= count
}

// Opens a new post in a closed one's place, which begins a chain.
pub fn Roster.add(edit self, at: Size, search: Search) {
  require @posts[at].status is :closed and @awaiting[@posts[at].grade] == 0

  grade = @posts[at].grade
  @posts[at].status = :open(search, Chain { grade, began: @month })
  @planned[grade] += 1
}

spec fn Post.starts_in(self, month: Int) -> Bool {
  match @status {
    :held(person) => person.hired == month
    :accepted(start, _) => start == month
    :open(_, _) | :closed => false
  }
}

// Offers an open post to an outsider, who accepts. Returns false if a freeze blocks the offer.
pub fn Roster.offer(edit self, at: Size, months_to_start: Months) -> Bool {
  claim result == not @is_frozen()
  claim if result { @posts[at].starts_in(@month + months_to_start) } else { @posts == old @posts }

  :open(_, chain) = @posts[at].status else panic("an offer is for an open post")
  if @is_frozen() { return false }
  if months_to_start == 0 {
    @posts[at].status = :held(Person.new(@opening_headcount + @hires, @month))
    @hires += 1
  } else {
    @posts[at].status = :accepted(@month + months_to_start, chain)
  }

  true
}

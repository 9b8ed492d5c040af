const search = Search { route: :outside, opened: 0, due: 0 }

// In month 0, posts 0 and 1 are in the lower grade, whose minimum is a year, and post 2 is above.
fn three_posts() -> Roster {
  Roster.new(
    0,
    [12, 0],
    [
      Place { grade: 0, phase: :held(11, 11) },
      Place { grade: 0, phase: :held(12, 12) },
      Place { grade: 1, phase: :held(50, 50) },
    ],
  )
}

test "someone is eligible from the month in which they reach the minimum" {
  var roster = three_posts()
  expect not roster.is_eligible(0) and roster.is_eligible(1)
  roster.next_month()
  expect roster.is_eligible(0)
}

test "a promotion passes the chain down, and keeps the person's hiring date" {
  var roster = three_posts()
  roster.depart(2, search)
  roster.next_month()
  roster.promote(1, 2, 3, search)
  expect roster.posts[2].status
    == :held(Person { id: 1, hired: -12, entered_grade: 1, first_step: 3 })
  expect roster.posts[1].status == :open(search, Chain { grade: 1, began: 0 })
  expect roster.departures == 1 and roster.hires == 0
}

test "a freeze blocks a new offer, and honors one that was accepted" {
  var roster = three_posts()
  roster.set_freeze(Freeze { first_month: 1, months: 2 })
  roster.depart(0, search)
  roster.depart(1, search)
  expect roster.offer(0, 2)

  roster.next_month()
  expect not roster.offer(1, 0)
  expect roster.posts[0].status is :accepted(2, _)

  roster.next_month()
  expect not roster.offer(1, 0)
  expect roster.posts[0].status == :held(Person.new(3, 2))

  roster.next_month()
  expect roster.offer(1, 0)
  expect roster.posts[1].status == :held(Person.new(4, 3))
  expect roster.hires == 2 and roster.departures == 2
}

test "an outsider's time in grade runs from the start, and not from the offer" {
  notice = each(0, 3)
  var roster = three_posts()
  roster.depart(0, search)
  expect roster.offer(0, notice)
  for _ in 0..notice + 11 { roster.next_month() }
  expect roster.posts[0].status
    == :held(Person { id: 3, hired: notice, entered_grade: notice, first_step: 0 })
  expect not roster.is_eligible(0)
  roster.next_month()
  expect roster.is_eligible(0)
}

test "a cut closes an open post at once" {
  var roster = three_posts()
  roster.depart(0, search)
  roster.close(0)
  expect roster.posts[0].status is :closed
  expect roster.planned == [1, 1] and roster.awaiting == [0, 0]
}

test "posts close as they're vacated, by departure or promotion, until none awaits closure" {
  var roster = three_posts()
  roster.await_closure(0, 1)
  expect roster.planned == [1, 1] and roster.awaiting == [1, 0]
  roster.depart(2, search)
  if each(false, true) { roster.depart(1, search) } else { roster.promote(1, 2, 0, search) }
  expect roster.posts[1].status is :closed and roster.awaiting == [0, 0]
  roster.depart(0, search)
  expect roster.posts[0].status is :open(_, _)
}

test "an accepted offer stands in a grade that's cut to nothing" {
  var roster = three_posts()
  roster.depart(2, search)
  expect roster.offer(2, 1)
  roster.await_closure(1, 1)
  roster.next_month()
  expect roster.posts[2].status == :held(Person.new(3, 1)) and roster.awaiting == [0, 1]
}

test "a post that's taken back opens as usual" {
  var roster = three_posts()
  roster.await_closure(1, 1)
  roster.take_back(1, 1)
  roster.depart(2, search)
  expect roster.posts[2].status is :open(_, _) and roster.planned == [2, 1]
}

test "a new post begins a chain in its own grade" {
  places = [Place { grade: 0, phase: :held(5, 5) }, Place { grade: 1, phase: :closed }]
  var roster = Roster.new(0, [0, 0], places)
  expect roster.planned == [1, 0] and roster.opening_headcount == 1
  roster.next_month()
  roster.add(1, search)
  expect roster.posts[1].status == :open(search, Chain { grade: 1, began: 1 })
  expect roster.planned == [1, 1]
}

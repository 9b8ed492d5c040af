// Where each of a trial's random draws comes from, and why none shifts another.
//
// A freeze or a change of positions alters which draws are made. If they all came from one
// generator, that would shift every later draw, and two runs would differ by chance. So there are
// three sources:
// - Founding has a generator of its own, for where each post begins. It's finished before any run
//   can differ from another, and its next number then seeds the posts' draws.
// - The leaving generator gives one number a month to each post that the company began with, in
//   order, whether it's held, empty or closed. So every month uses just as many.
// - Anything else is a Draw, which gets a new generator that goes only by the month, the post's
//   number and the kind of draw.
import random { Rng }
import ./plan { Delay, Months }
import ./roster { Place }

// Each trial has these streams of the seed to itself, so no trial depends on another.
type TrialStream = founding | leaving

fn TrialStream.rng(self, seed: Int, trial: Int) -> Rng {
  random.stream(seed, trial * TrialStream.all.size + Int(self))
}

pub fn founding_rng(seed: Int, trial: Int) -> Rng { TrialStream.founding.rng(seed, trial) }

// Each month has a seed for each group, and each post has this many of that seed's streams. Adding
// a slot would change every seed's figures, so put a new kind of draw in a new group at the end.
pub table Group | slots: Int {
  filling       | 5
  changes       | 2
}

// What's drawn for a post. Each comes up at most once for a post and a month.
pub table Draw       | group: Group | slot: Int {
  route              | :filling     | 0
  months_to_promote  | :filling     | 1
  who_is_promoted    | :filling     | 2
  months_to_offer    | :filling     | 3
  months_to_start    | :filling     | 4
  closing_order      | :changes     | 0
  leaving_added_post | :changes     | 1
}

// Each kind of draw has a slot to itself.
claim every draw: Draw {
  0 <= draw.slot < draw.group.slots and every other: Draw {
    other == draw or other.group != draw.group or other.slot != draw.slot
  }
}

// One trial's luck, from founding on. Each scenario runs with a copy.
pub type Luck {
  pub leaving_rng: Rng,
  posts_seed: u64,
  // A post's number is the same in both scenarios, though its place in the roster may not be.
  pub readonly post_numbers: List<Int>,
  next_number: Int,
}

// `founding` is the generator that has just drawn these places.
pub fn Luck.new(seed: Int, trial: Int, places: [Place], edit founding: Rng) -> Luck {
  // The first posts are numbered in order. The others get their numbers when they're added.
  var post_numbers = List.filled(places.size, -1), next_number = 0
  for at, place in places {
    if place.phase is :closed { continue }
    post_numbers[at] = next_number
    next_number += 1
  }

  Luck {
    leaving_rng: TrialStream.leaving.rng(seed, trial),
    posts_seed: founding.next(),
    post_numbers,
    next_number,
  }
}

// Sets aside numbers for an increase in positions, and returns the first. One scenario may take
// back more posts than the other and so add fewer, but both use up the whole increase.
pub fn Luck.reserve_numbers(edit self, increase: Size) -> Int {
  first = @next_number
  @next_number += increase
  first
}

pub fn Luck.number_post(edit self, at: Size, number: Int) { @post_numbers[at] = number }

// Returns the generator for this one draw. It and its callers here are inline, so that the tables
// are looked up when the program is built.
pub inline fn Luck.rng(self, draw: Draw, at: Size, month: Int) -> Rng {
  var month_rng = random.stream(@posts_seed, month)
  group_seeds = [month_rng.next(), month_rng.next()]  // by Group
  random.stream(group_seeds[Int(draw.group)], @post_numbers[at] * draw.group.slots + draw.slot)
}

// Draws a number from 0 up to 1.
pub inline fn Luck.fraction(self, draw: Draw, at: Size, month: Int) -> F64 {
  var rng = @rng(draw, at, month)
  rng.float()
}

pub inline fn Luck.length_of(self, delay: Delay, draw: Draw, at: Size, month: Int) -> Months {
  var rng = @rng(draw, at, month)
  rng.between(delay.min, delay.max)
}

// Turns a plan's yearly leaving rates into chances for each month.
import random { Rng }
import ./plan { LeavingRates, Months }

// Without a fixed term, no founder has served longer than this, even if the plan says that nobody
// leaves.
pub const longest_career = 40 * 12

data Band { from_month: Int, chance: F64 }

pub type Leaving { bands: List<Band>, highest_chance: F64 }

pub fn Leaving.new(rates: LeavingRates) -> Leaving {
  // Twelve monthly chances compound to the yearly rate.
  bands = rates.map(rate => Band {
    from_month: rate.from_year * 12,
    chance: 1.0 - (1.0 - rate.percent / 100.0).pow(1.0 / 12.0),
  })

  highest_chance = bands.map(band => band.chance).max() else panic("there's at least one rate")
  Leaving { bands, highest_chance }
}

// The chance of leaving at the end of someone's nth month of service.
pub fn Leaving.chance(self, nth_month: Int) -> F64 {
  band = @bands.last_where(band => band.from_month < nth_month) else return 0.0
  band.chance
}

// Says whether someone leaves after this many months of service, given a draw from 0 up to 1.
// Nobody leaves before they've worked a month.
pub fn Leaving.leaves(self, months_served: Int, draw: F64) -> Bool {
  // The first test settles nearly every call, without a search for the band.
  draw < @highest_chance and draw < @chance(months_served)
}

// Draws lengths of service as they'd be after many years of steady hiring: each is as common as
// staying that long is likely.
pub fn Leaving.draw_tenures(self, count: Size, edit rng: Rng) -> List<Months> {
  var running_totals = List<F64>(), total = 0.0, still_here = 1.0
  for months_served in 0..=longest_career {
    still_here *= 1.0 - @chance(months_served)
    total += still_here
    running_totals.push(total)
  }

  List.filled_by(count, _ => {
    draw = rng.float() * total
    running_totals.partition_point(sum => sum <= draw)
  })
}

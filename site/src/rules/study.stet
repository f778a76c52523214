// The neighborhood group's study. The same drivers come to two downtowns: the one that the user
// changes, and one that's left alone. So a difference between them is down to the user, and not to
// the time of day.
import ./clock { Tick }
import ./demand { Demand }
import ./downtown { Downtown, keeps_gardens }
import ./meters { Meter }

pub type Study {
  pub readonly now: Tick,
  pub yours: Downtown,
  pub readonly untouched: Downtown,
  demand: Demand,
}
  claim is_left_alone(@untouched)

// Every block is free, and there are no gardens.
spec fn is_left_alone(downtown: Downtown) -> Bool {
  downtown.meters.blocks.all(meter => meter == Meter { price: 0, is_automatic: false })
    and downtown.town.spots.all(spot => not spot.is_garden)
}

// The streets are empty at this time on the first day.
pub const dawn = 7 * clock.ticks_per_hour

// This makes up the page's drivers, both in the running town and when a plan is tried.
pub const page_seed = 1

// Runs the first morning up to `start`. The two downtowns are alike until then, so one will do.
pub fn Study.new(seed: Int, start: Tick = dawn) -> Study {
  var downtown = Downtown(), demand = Demand(seed)
  for now in dawn..=start { downtown.step(now, demand.arrivals(now)) }
  Study { now: start, yours: downtown, untouched: downtown, demand }
}

pub fn Study.step(edit self) {
  claim @now == old @now + 1
  claim meters.keeps_settings(old @yours.meters, @yours.meters)
  claim meters.respects_lowest_price(old @yours.meters, @yours.meters)
  claim keeps_gardens(old @yours.town, @yours.town)

  // The same number of errands come to each.
  claim @yours.errands - old @yours.errands == @untouched.errands - old @untouched.errands

  @now += 1
  arrivals = @demand.arrivals(@now)
  @yours.step(@now, arrivals)
  @untouched.step(@now, arrivals)
}

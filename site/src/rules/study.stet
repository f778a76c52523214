// The neighborhood group's study: a downtown, the people who come to it, and the time.
import ./clock { Tick }
import ./demand { Demand }
import ./downtown { Downtown }

pub type Study { pub readonly now: Tick, pub yours: Downtown, demand: Demand }

// The streets are empty at first, so a study begins early in the morning.
pub fn Study.new(seed: Int) -> Study {
  Study { now: 7 * clock.ticks_per_hour, yours: Downtown(), demand: Demand(seed) }
}

pub fn Study.step(edit self) {
  @now += 1
  @yours.step(@now, @demand.arrivals(@now))
}

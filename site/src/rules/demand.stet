// Makes up the drivers. It knows nothing of prices, so the same people come whatever is painted.
import random { Rng }
import ./clock { Tick }
import ./districts
import ./driver { Driver, Errand, Minutes }
import ./streets { Block, Lane }

pub type Demand { rng: Rng, next_number: Int = 0 }

pub fn Demand.new(seed: Int) -> Demand { Demand { rng: random.new(seed) } }

// Returns the drivers who reach the edge of downtown in this tick.
pub fn Demand.arrivals(edit self, now: Tick) -> List<Driver> {
  hour = clock.hour(now)
  visits = List.filled_by(streets.block_count, block => districts.use_of(block).visits_at(hour))

  var drivers = List<Driver>()
  if @happens(visits.sum()) and @rng.weighted(visits) is some(block) {
    drivers.push(@visitor(block))
  }

  if @happens(districts.through_cars_at(hour)) { drivers.push(@passer_by()) }
  drivers
}

fn Demand.happens(edit self, times_an_hour: F64) -> Bool {
  @rng.chance(times_an_hour / F64(clock.ticks_per_hour))
}

// Most people come in on their own side of town, and they all go home the way that they came.
fn Demand.visitor(edit self, block: Block) -> Driver {
  errand = @errand(block)
  door = streets.point_of(errand.door)
  (one, other) = (@any_entrance(), @any_entrance())
  is_nearer = streets.distance(one.middle(), door) < streets.distance(other.middle(), door)
  entrance = if is_nearer { one } else { other }
  Driver { number: @take_number(), entrance, exit: entrance.opposite(), errand }
}

fn Demand.passer_by(edit self) -> Driver {
  entrance = @any_entrance()
  across = streets.entrances.filter(lane => lane.heading == entrance.opposite().heading)
  exit = across[@rng.below(across.size)].opposite()
  Driver { number: @take_number(), entrance, exit }
}

fn Demand.errand(edit self, block: Block) -> Errand {
  stay = districts.use_of(block).stay
  minutes: Minutes = @rng.between(stay / 2, stay * 3 / 2) / 5 * 5

  // Many people can spare a dollar or two an hour, and a few hardly mind what it costs.
  cents_an_hour = 50 + (-300.0 * (1.0 - @rng.float()).ln()).to_int_clamped(0, 1500)
  Errand {
    door: block * streets.spaces_per_block + @rng.below(streets.spaces_per_block),
    minutes,
    budget: (cents_an_hour * minutes / 60).ceil_div(25) * 25,
    tolerance: @rng.between(7, 18) * 100,
    patience: @rng.between(22, 40),
  }
}

fn Demand.any_entrance(edit self) -> Lane { streets.entrances[@rng.below(streets.entrances.size)] }

fn Demand.take_number(edit self) -> Int {
  @next_number += 1
  @next_number
}

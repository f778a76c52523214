// A driver who is put off by the prices goes back for a space that they know of.
import ./choices
import ./clock { Tick }
import ./downtown { Downtown, park_a_car }
import ./driver { Driver, Errand }
import ./helpers { market, story_of, thrifty, visitor }
import ./noon { Change, NoonTick, apply, from_noon }
import ./streets { Lane }
import ./tally { Outcomes }
import ./town { Car }

// This driver is bound for the middle of the Market's north curb, with $1 for an hour.
const market_errand = Errand {
  ..thrifty,
  door: streets.space_at(market, :east, 3),
  tolerance: 1800,
}

const around_market: [streets.Block; 5] = [18, 24, market, 26, 32]

fn dear_market() -> Downtown {
  var downtown = Downtown()
  for block in around_market { downtown.meters.paint(block, 300) }
  downtown
}

// The driver is past their door, and their last 14 real spaces all cost too much.
pub fn is_put_off(car: Car, errand: Errand) -> Bool {
  door = streets.lane_of(errand.door)
  prices = car.trip.sightings.filter_map(seen => seen.look.price()).reversed()
  is_too_dear =
    prices.size >= 14 and prices[..14].all(price => price * errand.minutes > errand.budget * 60)
  is_too_dear and (car.trip.route.has(door) or car.trip.route.has(door.opposite()))
}

// Returns the curb of each space that would have done when the driver last passed it.
pub fn curbs_in_mind(car: Car, errand: Errand) -> List<Lane> {
  latest = Map.of(car.trip.sightings, seen => (seen.space, seen.look))
  usable = latest.filter(
    (space, look) => look is :empty(price)
      and price * errand.minutes <= errand.budget * 60
      and errand.walk_from(space) <= errand.tolerance
  )
  usable.keys().map(streets.lane_of)
}

test "a driver who passed a free space on the way to a dear Market goes back, and parks for nothing" {
  set_time_limit(2m)
  var went_back = 0
  for entrance in streets.entrances {
    for number in 0..4 {
      var downtown = dear_market()
      story = story_of(edit downtown, Driver { ..visitor(market_errand, number: number), entrance })

      // This is the end of the first block at which the prices could send them home.
      first_put_off = story.first_where(
        car => car.trip.signal is not none and is_put_off(car, market_errand)
      ) else panic("everyone finds the prices too high")

      passed_one = first_put_off.trip.sightings.any(
        seen => seen.look == :empty(0) and market_errand.walk_from(seen.space) <= 1800
      )

      if passed_one {
        expect downtown.outcomes == Outcomes { found_space: 1, walked: downtown.outcomes.walked }
        expect downtown.outcomes.walked <= 1800
        went_back += 1
      } else {
        expect first_put_off.stage == :driving(:priced_out)
        expect downtown.outcomes == Outcomes { priced_out: 1 }
      }
    }
  }

  expect 56 < went_back < 112
}

// Sends a driver from the west, along the door's street, as far as the end of the Market's curb.
fn reach_market(edit downtown: Downtown, errand: Errand) -> Tick {
  entrance = Lane { from: streets.Junction { column: -1, row: 3 }, heading: :east }
  downtown.step(0, [Driver { ..visitor(errand), entrance }])
  var now = 0
  while downtown.town.cars[0].stage is :driving(:arriving) {
    now += 1
    downtown.step(now, [])
  }

  now
}

type Loss = painted | planted | taken

test "a driver goes back for a space that has gone, and is priced out only when they've seen that" {
  loss = each(Loss.all)
  var downtown = dear_market()
  var now = reach_market(edit downtown, market_errand)
  expect downtown.town.cars[0].stage == :driving(:circling)
  expect downtown.town.cars[0].trip.leg() == 5

  // Only block 23's north curb is free and within their walk.
  for block in 0..streets.block_count {
    if loss is :painted { downtown.meters.paint(block, 300) }
    if loss is :planted and not around_market.has(block) { apply(edit downtown, :plant(block)) }
    if loss is :taken and block != 23 { downtown.meters.paint(block, 300) }
  }

  if loss is :taken {
    apply(edit downtown, :plant(23))
    for space in 23 * 28..23 * 28 + 7 {
      downtown.set_garden(space, false)
      park_a_car(edit downtown, space, now)
    }
  }

  while downtown.town.cars[0].is_searching() {
    now += 1
    downtown.step(now, [])
  }

  // Since nobody makes a U-turn, that curb is six blocks on.
  car = downtown.town.cars[0]
  expect car.trip.route[11] == streets.lane_around(23, :east)
  expect car.stage == :driving(:priced_out) and car.paid == 0
  expect downtown.outcomes == Outcomes { priced_out: 1 }

  // A full curb that's free is no reason to leave, so the search goes on from there.
  expect (car.trip.leg() == 11) == (loss is not :taken)
}

test "a driver whose patience runs out while they know of a space has given up" {
  patience = each(5, 6)
  var downtown = dear_market()
  var now = reach_market(edit downtown, Errand { ..market_errand, patience })
  while downtown.town.cars[0].is_searching() {
    now += 1
    downtown.step(now, [])
  }

  expect downtown.town.cars[0].trip.leg() == patience
  expect downtown.outcomes == Outcomes { gave_up: 1 }
}

// Tries every way on from this lane, a block at a time, until one comes to one of the curbs.
fn fewest_blocks(from: Lane, curbs: [Lane]) -> Int {
  var lanes = [from].list(), blocks = 0
  while not lanes.any(lane => curbs.has(lane)) {
    onward = lanes.flat_map(lane => lane.onward().filter(next => next.to().is_downtown()))
    lanes = Set.of(onward).keys()
    blocks += 1
  }

  blocks
}

// This leaves a driver the patience for 4 to 22 blocks, so that it can run out in a short test.
fn in_a_hurry(driver: Driver) -> Driver {
  Driver {
    ..driver,
    errand: driver.errand.map(own => Errand { ..own, patience: own.patience - 18 }),
  }
}

test "at the end of each block, a driver who's put off by the prices goes back or home as they should" (
  changes: List<Change>,
  seed: u8,
) {
  set_time_limit(2m)
  var downtown = dear_market(), turns_back = 0
  for tick in from_noon(45, changes, seed) {
    deciding = downtown.town.cars.map(car => car.is_searching() and car.trip.signal is none)
    NoonTick { ..tick, arrivals: tick.arrivals.map(in_a_hurry) }.play(edit downtown)
    for id, was_deciding in deciding {
      car = downtown.town.cars[id]
      if not was_deciding { continue }
      heading = car.trip.signal else continue
      errand = car.driver.errand else panic("only visitors search")
      (lane, curbs) = (car.trip.lane(), curbs_in_mind(car, errand))
      if is_put_off(car, errand) and curbs.is_empty() {
        expect car.stage == :driving(:priced_out)
      } else if car.trip.leg() >= errand.patience {
        expect car.stage == :driving(:giving_up)
      } else if is_put_off(car, errand) {
        expect car.stage == :driving(:circling)
        expect fewest_blocks(lane.turn(heading), curbs) == fewest_blocks(lane, curbs) - 1
        turns_back += 1
      } else if car.stage is :driving(:circling) {
        expect heading == choices.turn_to_circle(errand, car.trip).heading
      } else {
        expect car.stage == :driving(:arriving)
      }
    }
  }

  if changes.is_empty() { expect turns_back > 0 }
}

// When the prices send a driver home, and that gardens have no part in it.
import ./clock { ticks_per_hour }
import ./downtown { Downtown, park_a_car, town_of }
import ./driver { Errand }
import ./helpers { garden_town, market, story_of, thrifty, visitor }
import ./meters
import ./noon { Change, apply, from_noon }
import ./streets
import ./tally { Outcomes }
import ./town { Car }

test "a visitor to a town of $8 gardens gives up looking, and is priced out if it's paved over" {
  is_paved = each(false, true)
  var downtown = garden_town()
  for block in 0..streets.block_count {
    downtown.meters.paint(block, 800)
    if is_paved { apply(edit downtown, :pave(block)) }
  }

  story = story_of(edit downtown, visitor(thrifty))
  if is_paved {
    expect downtown.outcomes == Outcomes { priced_out: 1 }
  } else {
    expect downtown.outcomes == Outcomes { gave_up: 1 }
    expect story.last_where(Car.is_searching)?.trip.leg() == thrifty.patience
  }
}

// A curb's first few spaces may be gardens. If it's full, those have their last cars in them.
type GardenCount = Int where 0 <= it <= 7
data Curb { price: meters.Price, is_full: Bool = false, gardens: GardenCount = 0 }

// Steers a thrifty driver east along these curbs, which start at block 14, and returns the one at
// whose end they're priced out. The space at their door is taken, and they won't walk from another.
fn curb_that_prices_out(curbs: [Curb], door_curb: Int) -> Int? {
  door = streets.space_at(14 + door_curb, :east, 3)
  var downtown = Downtown()
  id = town_of(edit downtown).admit(visitor(Errand { ..thrifty, door, tolerance: 0 }))
  for k, curb in curbs {
    downtown.meters.paint(14 + k, curb.price)
    for slot in 0..7 {
      space = streets.space_at(14 + k, :east, slot)
      if curb.is_full or space == door { park_a_car(edit downtown, space, 0) }

      downtown.set_garden(space, slot < curb.gardens)
    }
  }

  for now in 0..ticks_per_hour {
    downtown.step(now, [])
    trip = downtown.town.cars[id].trip
    if trip.signal is none { continue }
    if downtown.outcomes.priced_out == 1 { return trip.leg() - 1 }
    if trip.leg() == curbs.size { return none }
    town_of(edit downtown).signal(id, :east)
  }

  panic("it takes less than an hour to cross town")
}

test "gardens neither count toward being priced out, nor start the count again" {
  (free, dear) = (Curb { price: 0, is_full: true }, Curb { price: 300 })
  gardens = Curb { price: 300, gardens: 7, is_full: each(false, true) }
  expect curb_that_prices_out([free, dear, gardens], 0) is none
  expect curb_that_prices_out([free, dear, gardens, dear], 0) == 3
}

// This many cents an hour is just what a thrifty driver can pay, or a little more.
type NearLimit = Int where 100 <= it <= 103

test "a driver past their door is priced out once the last 14 real spaces all cost too much" (
  drawn: [(NearLimit, Bool, GardenCount); 7],
) {
  curbs = drawn.map(((price, is_full, gardens)) => Curb { price, is_full, gardens })
  door_curb = each(0, 4)
  var dear_in_a_row = 0, expected: Int? = none
  for k, curb in curbs {
    for _ in curb.gardens..7 {
      dear_in_a_row = if curb.price > 100 { dear_in_a_row + 1 } else { 0 }
    }

    if expected is none and k >= door_curb and dear_in_a_row >= 14 { expected = k }
  }

  expect curb_that_prices_out(curbs, door_curb) == expected
}

// Returns the cars and the outcomes of half an hour at noon, in which these blocks are all gardens.
// The changes to other blocks are made along the way.
fn noon_with_gardens(
  planted: [streets.Block],
  price: meters.Price,
  changes: [Change],
  seed: Int,
) -> (List<Car>, Outcomes) {
  replanting = planted.flat_map(block => [Change.plant(block), :paint(block, price)])
  var downtown = Downtown(), ticks = from_noon(30, changes, seed)
  for edit tick in ticks {
    if tick.now % clock.ticks_per_minute == 0 { tick.changes.extend(replanting) }
    tick.play(edit downtown)
  }

  (downtown.town.cars, downtown.outcomes)
}

test "the price on blocks that were always gardens changes no driver's route or outcome" (
  others: List<streets.Block>,
  price: meters.Price,
  changes: List<Change>,
  seed: u8,
) {
  set_time_limit(2m)

  // The Market is always one of them, since that's where most people are going.
  planted = others + [market]
  (free_cars, free_outcomes) = noon_with_gardens(planted, 0, changes, seed)
  (cars, outcomes) = noon_with_gardens(planted, price, changes, seed)
  expect cars.map(car => car.trip.route) == free_cars.map(car => car.trip.route)
  expect outcomes == free_outcomes
}

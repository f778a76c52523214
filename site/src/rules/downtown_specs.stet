// The terms in which downtown.stet's claims are written. They're kept apart from the code that they
// judge, and are never run.
part of downtown

// ## What a tick may do

// A parked car is left just as it is until its stay is over, and a new stay begins now.
spec fn keeps_stays(before: Town, after: Town, now: Tick) -> Bool {
  before.cars.size <= after.cars.size
    and every id, car in before.cars {
      if car.stage is :parked(stay) and now < stay.until { after.cars[id] == car }
    }
    and every id, car in after.cars {
      if car.stage is :parked(stay) and stay.since != now {
        id < before.cars.size and before.cars[id] == car
      }
    }
}

// No total ever goes down, and the meters take nothing unless someone parks.
spec fn keeps_totals(before: Outcomes, after: Outcomes) -> Bool {
  after.found_space >= before.found_space
    and after.gave_up >= before.gave_up
    and after.priced_out >= before.priced_out
    and after.walked >= before.walked
    and after.takings >= before.takings
    and (after.found_space > before.found_space or after.takings == before.takings)
}

// The count of those who found a space goes up by just the cars that have parked in this tick.
spec fn counts_parkings(before: Downtown, after: Downtown, now: Tick) -> Bool {
  after.outcomes.found_space - before.outcomes.found_space
    == after.town.cars.count(car => car.has_just_parked(now))
      - before.town.cars.count(car => car.has_just_parked(now))
}

// Only the user plants or paves.
pub spec fn keeps_gardens(before: Town, after: Town) -> Bool {
  every space in 0..streets.space_count {
    after.spots[space].is_garden == before.spots[space].is_garden
  }
}

spec fn may_rise(meters: Meters, town: Town, block: streets.Block) -> Bool {
  occupancy = town.occupancy(block)
  meters.blocks[block].is_automatic and occupancy.taken * 100 > meters.target * occupancy.spaces
}

spec fn is_reviewed(before: Meters, town: Town, after: Meters) -> Bool {
  every block in 0..streets.block_count {
    after.price(block) == reviewed_price(
      before.blocks[block],
      before.target,
      before.lowest_price,
      town.occupancy(block),
    )
  }
}

// ## What one car's move may do

spec fn is_fair_move(before: Downtown, after: Downtown, id: CarId, now: Tick) -> Bool {
  opaque

  require id < before.town.cars.size

  if not moves_only(before, after, id) { return false }
  (was, car) = (before.town.cars[id], after.town.cars[id])
  car.driver == was.driver
    and (if was.stage is :parked(stay) and now < stay.until { car == was })
    and (if car.stage is :parked(stay) { stay.since == now or car == was })
    and is_noted(was, car, before.meters, before.town)
    and is_charged(was, car, before.meters, before.town)
    and is_counted(was, car, before.outcomes, after.outcomes)
}

spec fn moves_only(before: Downtown, after: Downtown, id: CarId) -> Bool {
  after.meters == before.meters
    and after.errands == before.errands
    and keeps_gardens(before.town, after.town)
    and after.town.cars.size == before.town.cars.size
    and every other, car in after.town.cars { other == id or car == before.town.cars[other] }
}

// A driver who is on the road forgets nothing, and learns at most one space, as it really is.
spec fn is_noted(before: Car, after: Car, meters: Meters, town: Town) -> Bool {
  (known, now) = (before.trip.sightings, after.trip.sightings)
  if now == known or (before.is_parked() and now.is_empty()) { return true }
  seen = now.last() else return false
  now == known + [seen]
    and seen.look == town.spots[seen.space].look(meters.price(streets.block_of(seen.space)))
}

// A driver pays only as they park, and then at the posted price, for a space that stood empty.
spec fn is_charged(before: Car, after: Car, meters: Meters, town: Town) -> Bool {
  if before.is_parked() { return after.paid == before.paid }
  space = after.space() else return after.paid == before.paid
  errand = before.driver.errand else return false
  town.spots[space].is_empty()
    and after.paid == before.paid + errand.fee(meters.price(streets.block_of(space)))
}

// A search is counted as it ends, under the way that it really ended.
spec fn is_counted(before: Car, after: Car, was: Outcomes, now: Outcomes) -> Bool {
  if not before.is_searching() or after.is_searching() { return now == was }
  errand = before.driver.errand else return false
  added =
    (now.found_space - was.found_space, now.gave_up - was.gave_up, now.priced_out - was.priced_out)
  if after.space() is some(space) {
    return added == (1, 0, 0)
      and now.takings == was.takings + after.paid
      and now.walked == was.walked + walk(errand, space)
  }

  now.takings == was.takings and now.walked == was.walked and match after.stage {
    :driving(:giving_up) => added == (0, 1, 0) and before.trip.leg() >= errand.patience
    :driving(:priced_out) =>
      added == (0, 0, 1) and choices.finds_prices_too_high(errand, before.trip)
    else => false
  }
}

// The proofs of a move needn't know how a walk is measured, and are too slow if they look.
spec fn walk(errand: Errand, space: streets.Space) -> Int {
  opaque

  errand.walk_from(space)
}

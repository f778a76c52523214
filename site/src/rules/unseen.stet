// Proves that drivers know only the spaces that they've passed, and no garden's price. It moves the
// same driver in two downtowns, whose prices, gardens and parked cars may differ in any way.
// Nothing here is ever run.
part of downtown

// The driver does just the same in both, unless they come up to a space that looks different.
pub fn moves_alike(one: Downtown, other: Downtown, id: CarId, now: Tick) {
  proved require is_same_driver(one, other, id)

  claim is_same_driver(after_move(one, id, now), after_move(other, id, now), id)
    or has_seen_difference(one, other, after_move(one, id, now), id)

  _ = (after_move(one, id, now), after_move(other, id, now))
  if one.town.cars[id].is_driving() { drives_alike(one, other, id, now) }
}

// A garden has no price. Unless a driver comes up to a real space, the town and all that its
// drivers know end up the same whatever the meters say. `moves_alike` compares only the one car, at
// the speed that the traffic allows it, and this compares the whole town, for any distance.
pub fn gardens_hide_prices(
  town: Town,
  id: CarId,
  distance: Size,
  one: Meters,
  other: Meters,
) -> Bool {
  require id < town.cars.size and town.cars[id].is_driving()

  claim result

  var with_one = town, with_other = town
  seen = with_one.drive(id, distance, one)
  _ = with_other.drive(id, distance, other)
  (seen is some(space) and not town.spots[space].is_garden) or with_one == with_other
}

// The driver, the traffic around them and their luck are the same in both.
spec fn is_same_driver(one: Downtown, other: Downtown, id: CarId) -> Bool {
  id < one.town.cars.size
    and id < other.town.cars.size
    and identical(one.town.cars[id], other.town.cars[id])
    and identical(one.road, other.road)
    and identical(one.rng, other.rng)
}

spec fn looks_alike(one: Downtown, other: Downtown, space: streets.Space) -> Bool {
  (spot, twin, block) = (one.town.spots[space], other.town.spots[space], streets.block_of(space))
  spot.is_garden == twin.is_garden
    and (spot.is_garden
      or ((spot.car is none) == (twin.car is none)
        and one.meters.price(block) == other.meters.price(block)))
}

// Since `one`, the driver has come up to a space that doesn't look as it does in `other`.
spec fn has_seen_difference(one: Downtown, other: Downtown, later: Downtown, id: CarId) -> Bool {
  require id < one.town.cars.size and id < later.town.cars.size

  sightings = later.town.cars[id].trip.sightings
  sightings.size > one.town.cars[id].trip.sightings.size
    and not looks_alike(one, other, sightings[sightings.size - 1].space)
}

// ## The same, for each part of a move
//
// These are plain functions and not lemmas, so that each covers the calls that return.

fn drives_alike(one: Downtown, other: Downtown, id: CarId, now: Tick) {
  proved require is_same_driver(one, other, id)

  claim is_same_driver(after_drive(one, id, now), after_drive(other, id, now), id)
    or has_seen_difference(one, other, after_drive(one, id, now), id)

  _ = (after_drive(one, id, now), after_drive(other, id, now))
  trip = one.town.cars[id].trip
  if trip.along < turning_point {
    moves_on_alike(one, other, id, now)
  } else if trip.lane().to().is_downtown() {
    chooses_turn_alike(one, other, id)
    moves_on_alike(after_choosing_turn(one, id), after_choosing_turn(other, id), id, now)
  }
}

fn moves_on_alike(one: Downtown, other: Downtown, id: CarId, now: Tick) {
  proved require is_same_driver(one, other, id)

  claim is_same_driver(after_moving_on(one, id, now), after_moving_on(other, id, now), id)
    or has_seen_difference(one, other, after_moving_on(one, id, now), id)

  _ = (after_moving_on(one, id, now), after_moving_on(other, id, now))
}

fn chooses_turn_alike(one: Downtown, other: Downtown, id: CarId) {
  proved require is_same_driver(one, other, id)

  claim is_same_driver(after_choosing_turn(one, id), after_choosing_turn(other, id), id)

  _ = (after_choosing_turn(one, id), after_choosing_turn(other, id))
  trip = one.town.cars[id].trip
  if trip.signal is none {
    reconsiders_alike(one, other, id)
  } else if trip.along == pitch {
    dodges_alike(one, other, id)
  }
}

fn reconsiders_alike(one: Downtown, other: Downtown, id: CarId) {
  proved require is_same_driver(one, other, id)

  claim is_same_driver(after_reconsidering(one, id), after_reconsidering(other, id), id)

  _ = (after_reconsidering(one, id), after_reconsidering(other, id))
}

fn dodges_alike(one: Downtown, other: Downtown, id: CarId) {
  proved require is_same_driver(one, other, id)

  claim is_same_driver(after_dodging(one, id), after_dodging(other, id), id)

  _ = (after_dodging(one, id), after_dodging(other, id))
}

// ## Each part of a move, as a value that a claim can name

fn after_move(downtown: Downtown, id: CarId, now: Tick) -> Downtown {
  var later = downtown
  later.move_car(id, now)
  later
}

fn after_drive(downtown: Downtown, id: CarId, now: Tick) -> Downtown {
  var later = downtown
  later.drive(id, now)
  later
}

fn after_moving_on(downtown: Downtown, id: CarId, now: Tick) -> Downtown {
  var later = downtown
  later.move_on(id, now)
  later
}

fn after_choosing_turn(downtown: Downtown, id: CarId) -> Downtown {
  var later = downtown
  later.choose_turn(id)
  later
}

fn after_reconsidering(downtown: Downtown, id: CarId) -> Downtown {
  var later = downtown
  later.reconsider_search(id)
  later
}

fn after_dodging(downtown: Downtown, id: CarId) -> Downtown {
  var later = downtown
  later.dodge_jam(id)
  later
}

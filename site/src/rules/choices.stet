// How drivers make up their minds. These functions are given a driver's own errand and trip, and
// never the town, so nobody can act on a space that they haven't passed.
import ./driver { Driver, Errand }
import ./meters { Price }
import ./streets { Lane, Point, Space, pitch }
import ./trip { Sighting, Trip }

// ## Taking a space

// What a driver makes of a space that they come up to.
pub type Verdict = unavailable | too_far | too_dear | hoping_for_closer | good_enough

pub fn judge(errand: Errand, trip: Trip, seen: Sighting) -> Verdict {
  // However long they've looked, nobody settles for more than they can pay or walk.
  claim if result is :good_enough {
    seen.look is :empty(price)
      and price * errand.minutes <= errand.budget * 60
      and errand.walk_from(seen.space) <= errand.tolerance
  }

  // A space that would do is passed up only in the hope of a closer one.
  claim match result {
    :unavailable => seen.look is not :empty(_)
    :too_far => errand.walk_from(seen.space) > errand.tolerance
    :too_dear => seen.look is :empty(price) and price * errand.minutes > errand.budget * 60
    :hoping_for_closer | :good_enough => true
  }

  :empty(price) = seen.look else return :unavailable
  walk = errand.walk_from(seen.space)
  if walk > errand.tolerance { return :too_far }
  if not errand.can_afford(price) { return :too_dear }

  // A closer space would save about half of the walk. Missing out would mean more driving, which
  // looks worse the longer that the driver has been at it.
  chance = chance_of_closer(errand, trip, walk, price)
  dread = F64(pitch) * (1.0 + F64(trip.leg()) / 4.0)
  if chance * F64(walk) / 2.0 > (1.0 - chance) * dread { :hoping_for_closer } else { :good_enough }
}

// Returns the chance, as the driver sees it, that one of the spaces nearer the door will do.
fn chance_of_closer(errand: Errand, trip: Trip, walk: Int, price: Price) -> F64 {
  closer_spaces = F64(walk * streets.spaces_per_curb / pitch)
  chance_of_room = 1.0 - (1.0 - share_usable(errand, trip)).pow(closer_spaces)

  // Once the door is behind them, a closer space means another lap, and someone else may get it
  // first.
  is_past_door = trip.route[..trip.leg()].any(lane => is_door_street(errand, lane))
  chance_in_time = chance_of_room * (if is_past_door { 0.8 } else { 1.0 })

  // Prices tend to climb toward a busy door, so a driver who is near their limit is less hopeful.
  chance_in_time * (1.0 - (F64(errand.fee(price)) / F64(errand.budget + 1)).powi(2))
}

// Drivers judge their chances by this many of the latest spaces, which is two curbs.
const spaces_judged_by = 14

fn recent(trip: Trip) -> [Sighting] {
  trip.sightings[max(trip.sightings.size - spaces_judged_by, 0)..]
}

// A driver who has seen nothing yet supposes that one space in four is free.
fn share_usable(errand: Errand, trip: Trip) -> F64 {
  usable = recent(trip).count(seen => seen.look is :empty(price) and errand.can_afford(price))
  F64(usable + 1) / F64(recent(trip).size + 4)
}

// ## Knowing of a space

// The last time that the driver passed this space, it was empty, within their budget and within
// their walk.
spec fn knows_of(errand: Errand, sightings: [Sighting], space: Space) -> Bool {
  sightings.last_where(seen => seen.space == space) is some(latest)
    and latest.look is :empty(price)
    and price * errand.minutes <= errand.budget * 60
    and errand.walk_from(space) <= errand.tolerance
}

pub spec fn knows_of_a_space(errand: Errand, sightings: [Sighting]) -> Bool {
  opaque

  any space in 0..streets.space_count { knows_of(errand, sightings, space) }
}

fn known_spaces(errand: Errand, trip: Trip) -> Set<Space> {
  claim every space in 0..streets.space_count {
    result.has(space) == knows_of(errand, trip.sightings, space)
  }

  claim (result.size > 0) == knows_of_a_space(errand, trip.sightings)

  var known = Set<Space>()
  for at, seen in trip.sightings {
    invariant every space in 0..streets.space_count {
      known.has(space) == knows_of(errand, trip.sightings[..at], space)
    }

    if seen.look is :empty(price)
        and errand.can_afford(price)
        and errand.walk_from(seen.space) <= errand.tolerance {
      known.add(seen.space)
    } else {
      _ = known.swap_remove(seen.space)
    }
  }

  prove if known.keys().first() is some(space) { knows_of(errand, trip.sightings, space) }
  known
}

// A circling driver who is put off by the prices goes back for a space, if they know of one.
pub fn is_going_back(errand: Errand, trip: Trip) -> Bool {
  claim result == (finds_prices_too_high(errand, trip) and knows_of_a_space(errand, trip.sightings))

  finds_prices_too_high(errand, trip) and known_spaces(errand, trip).size > 0
}

// ## Giving up

pub fn is_out_of_patience(errand: Errand, trip: Trip) -> Bool { trip.leg() >= errand.patience }

pub fn is_priced_out(errand: Errand, trip: Trip) -> Bool {
  claim result
    == (finds_prices_too_high(errand, trip) and not knows_of_a_space(errand, trip.sightings))

  finds_prices_too_high(errand, trip) and known_spaces(errand, trip).size == 0
}

// This many spaces in a row that cost too much, which is two curbs, tell a driver that this part of
// town isn't for them.
const dear_spaces_to_put_off = 14

// Gardens neither count toward the spaces that cost too much, nor start the count again.
pub fn finds_prices_too_high(errand: Errand, trip: Trip) -> Bool {
  spec prices = trip.sightings.filter_map(seen => seen.look.price())

  claim result
    == (prices.size >= 14
      and every price in prices[prices.size - 14..] { price * errand.minutes > errand.budget * 60 })

  var too_dear = 0
  for at, seen in reverse trip.sightings {
    invariant too_dear == trip.sightings[at..].filter_map(later => later.look.price()).size
    invariant too_dear < 14 and too_dear <= prices.size
    invariant every price in prices[prices.size - too_dear..] { not errand.can_afford(price) }

    price = seen.look.price() else continue
    if errand.can_afford(price) { return false }
    too_dear += 1
    if too_dear == dear_spaces_to_put_off { return true }
  }

  false
}

// ## Turning

// Whether this lane goes by the door, on either side of its street.
pub fn is_door_street(errand: Errand, lane: Lane) -> Bool {
  lane.middle() == streets.lane_of(errand.door).middle()
}

pub fn turn_toward_door(driver: Driver, errand: Errand, trip: Trip) -> Lane {
  goal = streets.lane_of(errand.door).middle()
  best_turn(trip, none, lane => detour(driver, trip, lane, goal))
}

pub fn turn_toward_exit(driver: Driver, trip: Trip) -> Lane {
  best_turn(trip, driver.exit, lane => detour(driver, trip, lane, driver.exit.middle()))
}

// A driver who is going back takes a shortest way to the nearest curb where they know of a space.
pub fn turn_back(errand: Errand, trip: Trip) -> Lane {
  curbs = known_spaces(errand, trip).keys().map(streets.lane_of)
  best_turn(trip, none, lane => lane.blocks_to_nearest(curbs))
}

// A circling driver stays by the door's block and likes right turns, which go around the block.
// They tire of a curb a little each time that they've tried it, so their loops widen.
pub fn turn_to_circle(errand: Errand, trip: Trip) -> Lane {
  (door, block) = (streets.point_of(errand.door), streets.block_of(errand.door))
  best_turn(trip, none, lane => {
    habit = if lane.heading == trip.lane().heading.right() { 450 } else { 0 }
    loyalty = if lane.block() == block or lane.opposite().block() == block { 200 } else { 0 }
    tries = trip.route.count(driven => driven == lane)
    streets.distance(lane.middle(), door)
      + tries * 500
      - habit
      - loyalty
      - promise(errand, trip, lane)
  })
}

// Returns how far out of their way a driver would go for this lane, by what they remember of it.
fn promise(errand: Errand, trip: Trip, lane: Lane) -> Int {
  block = lane.block() else return -pitch
  latest = trip.sightings.last_where(
    seen => streets.block_of(seen.space) == block and seen.look is not :garden
  )
  price = latest?.look.price() else return 0
  if not errand.can_afford(price) { return -2 * pitch }

  leg = trip.route.find_last_where(driven => driven == lane)
  had_room = trip.sightings.any(
    seen => seen.leg == leg and seen.is_empty() and errand.walk_from(seen.space) <= errand.tolerance
  )

  if had_room { pitch } else { 0 }
}

// Many ways across a grid are equally short. Drivers differ in which they take, so traffic spreads.
fn detour(driver: Driver, trip: Trip, lane: Lane, goal: Point) -> Int {
  whim = (driver.number * 7 + trip.leg() / 3 * 5 + Int(lane.heading) * 3) % 4
  streets.distance(lane.middle(), goal) + whim
}

// Returns the cheapest lane to take next, of those that stay downtown or are the `exit`.
fn best_turn(trip: Trip, exit: Lane?, cost: fn(Lane) -> Int) -> Lane {
  lanes = trip.lane().onward().filter(lane => lane.to().is_downtown() or lane == exit)
  lanes.min_by(lane => cost(lane)) else panic("every junction has a way on")
}

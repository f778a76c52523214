// One downtown in motion. Each tick, it asks every driver what they want, and has the town do it.
import random { Rng }
import ./choices
import ./clock { Tick }
import ./driver { Driver, Errand }
import ./history { History, Reading }
import ./meters { Meters, keeps_settings, respects_lowest_price, reviewed_price }
import ./road { Road }
import ./streets { Lane, pitch }
import ./tally { Census, Outcomes }
import ./town { Car, CarId, Town, only_adds_cars }

part downtown_specs, unseen

// Speeds are in decimeters a tick. Anyone who is looking for a space holds up the cars behind.
const cruising_speed = 17
const searching_speed = 14
const acceleration = 3

// A driver picks their turn here, which is just after they've seen a curb's last space.
const turning_point = pitch - 100

// This is the chance, in each tick, that a driver who is stuck at a junction tries another way.
const restlessness = 0.02

// Once this many are waiting to come into a jammed downtown, any more turn back.
const most_waiting = 60

pub const ticks_per_review = 10 * clock.ticks_per_minute

// `waiting` has the drivers who can't come in yet, because their street is backed up. `errands`
// counts all who have reached the edge of town with one.
pub type Downtown {
  pub readonly town: Town,
  pub meters: Meters,
  pub readonly outcomes: Outcomes = Outcomes {},
  pub readonly waiting: List<Driver> = [],
  pub readonly errands: Int = 0,
  pub readonly history: History,
  road: Road,
  rng: Rng,
}
  // Each errand is either still under way, or has been counted as ending in exactly one way.
  claim @errands
    == @waiting.count(Driver.has_errand)
      + @town.searching()
      + @outcomes.found_space
      + @outcomes.gave_up
      + @outcomes.priced_out

pub fn Downtown.new() -> Downtown {
  Downtown { town: Town(), meters: Meters(), history: History(), road: Road(), rng: random.new(1) }
}

pub fn Downtown.set_garden(edit self, space: streets.Space, is_garden: Bool) {
  @town.set_garden(space, is_garden)
}

// ## A tick

pub fn Downtown.step(edit self, now: Tick, arrivals: [Driver]) {
  // Whatever else happens in a tick, a price rises only on an automatic block that's fuller than
  // the target.
  claim every block in 0..streets.block_count {
    @meters.price(block) <= (old @meters).price(block) or may_rise(old @meters, old @town, block)
  }

  claim respects_lowest_price(old @meters, @meters)
  claim keeps_settings(old @meters, @meters)

  // Every ten minutes, and at no other time, each automatic price takes one step.
  claim if now % (10 * clock.ticks_per_minute) == 0 {
    is_reviewed(old @meters, old @town, @meters)
  } else {
    @meters == old @meters
  }

  claim keeps_stays(old @town, @town, now)
  claim keeps_gardens(old @town, @town)
  claim @errands == old @errands + arrivals.count(Driver.has_errand)
  claim keeps_totals(old @outcomes, @outcomes)
  claim counts_parkings(old self, self, now)

  if now % ticks_per_review == 0 { review_prices(edit @meters, @town) }
  @move_cars(now, arrivals)
  if now % history.ticks_per_reading == 0 {
    @history.add(Reading { census: Census.of(@town), outcomes: @outcomes })
  }
}

fn review_prices(edit meters: Meters, town: Town) {
  claim is_reviewed(old meters, town, meters) and keeps_settings(old meters, meters)

  for block in 0..streets.block_count { meters.review(block, town.occupancy(block)) }
}

fn Downtown.move_cars(edit self, now: Tick, arrivals: [Driver]) {
  claim @meters == old @meters
  claim keeps_stays(old @town, @town, now)
  claim keeps_gardens(old @town, @town)
  claim @errands == old @errands + arrivals.count(Driver.has_errand)
  claim keeps_totals(old @outcomes, @outcomes)
  claim counts_parkings(old self, self, now)

  @road.survey(@town.cars)
  @let_in(arrivals)
  for id in 0..@town.cars.size { @move_car(id, now) }
}

fn Downtown.move_car(edit self, id: CarId, now: Tick) {
  require id < @town.cars.size

  claim is_fair_move(old self, self, id, now)
  claim keeps_totals(old @outcomes, @outcomes)
  claim counts_parkings(old self, self, now)

  match @town.cars[id].stage {
    :driving(_) => @drive(id, now)
    :parked(stay) if stay.until <= now => @try_to_pull_out(id, stay.space, now)
    :parked(_) | :gone => {}
  }
}

fn Downtown.let_in(edit self, arrivals: [Driver]) {
  claim only_adds_cars(old @town.cars, @town.cars)
  claim @errands == old @errands + arrivals.count(Driver.has_errand)

  // Those who are turned back count as having given up, and only a full queue turns anyone back.
  claim @outcomes == Outcomes { ..old @outcomes, gave_up: @outcomes.gave_up }
  claim @outcomes == old @outcomes or @waiting.size == 60

  @errands += arrivals.count(Driver.has_errand)
  @waiting.extend(arrivals)
  queue = replace(edit @waiting, [])
  for at, driver in queue {
    invariant @waiting.size <= 60 and (@outcomes == old @outcomes or @waiting.size == 60)

    // Each errand that's been dealt with is waiting again, searching or counted as given up.
    invariant @waiting.count(Driver.has_errand) + @town.searching() + @outcomes.gave_up
      == (old @town).searching() + old @outcomes.gave_up + queue[..at].count(Driver.has_errand)

    if @road.can_admit(driver.entrance) {
      id = @town.admit(driver)
      @road.add(@town.cars[id].trip)
    } else if @waiting.size < most_waiting {
      @waiting.push(driver)
    } else if driver.errand is not none {
      @outcomes.gave_up += 1
    }
  }
}

fn Downtown.try_to_pull_out(edit self, id: CarId, space: streets.Space, now: Tick) {
  proved require id < @town.cars.size
    and @town.cars[id].stage is :parked(stay)
    and stay.until <= now

  if not @road.can_pull_out(streets.lane_of(space), streets.along_of(space)) { return }
  @town.pull_out(id, now)
  @road.add(@town.cars[id].trip)
}

// ## Driving

fn Downtown.drive(edit self, id: CarId, now: Tick) {
  require id < @town.cars.size

  claim is_fair_move(old self, self, id, now)

  if @town.cars[id].trip.along >= turning_point {
    if not @town.cars[id].trip.lane().to().is_downtown() {
      @town.depart(id)
      return
    }

    @choose_turn(id)
  }

  @move_on(id, now)
}

fn Downtown.move_on(edit self, id: CarId, now: Tick) {
  require id < @town.cars.size

  claim is_fair_move(old self, self, id, now)

  // Between one turn and the next, a search can only end in a space.
  claim @town.cars[id].stage == (old @town.cars)[id].stage
    or ((old @town.cars)[id].is_searching() and @town.cars[id].is_parked())

  leg = @town.cars[id].trip.leg()
  speed = next_speed(@town.cars[id], @road.room_ahead(@town.cars[id].trip, now))
  seen = @town.drive(id, speed, @meters)
  if @town.cars[id].trip.leg() > leg { @road.add(@town.cars[id].trip) }
  if seen is not none { @consider_parking(id, now) }
}

// A car slows down as its room runs out, so that it comes gently to a stop.
fn next_speed(car: Car, room: Int) -> Size {
  top_speed = if car.stage is :driving(:circling) { searching_speed } else { cruising_speed }
  min(min(car.speed + acceleration, top_speed), room.ceil_div(2))
}

fn Downtown.choose_turn(edit self, id: CarId) {
  require id < @town.cars.size

  claim moves_only(old self, self, id)
  claim identical(@town.cars[id].driver, (old @town.cars)[id].driver)
  claim if @town.cars[id].is_searching() { identical(@outcomes, old @outcomes) }
  claim is_counted((old @town.cars)[id], @town.cars[id], old @outcomes, @outcomes)

  trip = @town.cars[id].trip
  if trip.signal is none {
    @reconsider_search(id)
    @town.signal(id, preferred_turn(@town.cars[id]).heading)
  } else if trip.along == pitch {
    @dodge_jam(id)
  }
}

fn preferred_turn(car: Car) -> Lane {
  match (car.stage, car.driver.errand) {
    (:driving(:arriving), some(errand)) => choices.turn_toward_door(car.driver, errand, car.trip)
    (:driving(:circling), some(errand)) if choices.is_going_back(errand, car.trip) =>
      choices.turn_back(errand, car.trip)
    (:driving(:circling), some(errand)) => choices.turn_to_circle(errand, car.trip)
    else => choices.turn_toward_exit(car.driver, car.trip)
  }
}

// Without this, four full lanes around a block could wait for each other forever.
fn Downtown.dodge_jam(edit self, id: CarId) {
  if not @rng.chance(restlessness) { return }
  car = @town.cars[id]
  heading = car.trip.signal else return
  if not @road.is_full(car.trip.lane().turn(heading)) { return }
  open = car.trip.lane()
    .onward()
    .filter(lane => not @road.is_full(lane) and (lane.to().is_downtown() or not car.is_searching()))

  if @rng.choice(open) is some(lane) { @town.signal(id, lane.heading) }
}

// ## Searching

fn Downtown.consider_parking(edit self, id: CarId, now: Tick) {
  proved require id < @town.cars.size
    and @town.cars[id].is_searching()
    and @town.cars[id].trip.sightings.last() is some(last)
    and @town.cars[id].trip.is_past(last.space)

  claim is_counted((old @town.cars)[id], @town.cars[id], old @outcomes, @outcomes)

  car = @town.cars[id]
  errand = car.driver.errand else return
  seen = car.trip.sightings.last() else return
  if choices.judge(errand, car.trip, seen) is not :good_enough { return }

  if @town.park(id, seen.space, @meters, now) {
    @outcomes.found_space += 1
    @outcomes.walked += errand.walk_from(seen.space)
    @outcomes.takings += @town.cars[id].paid
  }
}

// At the end of each block, a driver who is still looking decides whether to go on.
fn Downtown.reconsider_search(edit self, id: CarId) {
  car = @town.cars[id]
  errand = car.driver.errand else return
  if not car.is_searching() { return }

  is_past_door = car.stage is :driving(:circling) or choices.is_door_street(errand, car.trip.lane())
  if is_past_door and choices.is_priced_out(errand, car.trip) {
    @outcomes.priced_out += 1
    @town.set_purpose(id, :priced_out)
  } else if choices.is_out_of_patience(errand, car.trip) {
    @outcomes.gave_up += 1
    @town.set_purpose(id, :giving_up)
  } else if is_past_door {
    @town.set_purpose(id, :circling)
  }
}

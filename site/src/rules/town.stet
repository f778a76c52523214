// Every car and every space. Other modules decide what the drivers do, but can only do it through
// these methods, so the rules here hold whatever they decide.
import ./choices { knows_of_a_space }
import ./clock { Tick }
import ./driver { Driver }
import ./meters { Meters, Occupancy, Price }
import ./streets { Block, Heading, Space, space_count, spaces_per_block }
import ./trip { Look, Sighting, Trip }

// A car's place in `Town.cars`. Once it has gone, a later car may take that place.
pub type CarId = Size

// A driver is arriving until they've gone by their door, and is circling from then on.
pub type Purpose = through | arriving | circling | leaving | giving_up | priced_out

pub data Stay { space: Space, since: Tick, until: Tick }

// Every car is driving, parked or gone.
pub type Stage = driving(Purpose) | parked(Stay) | gone

// `speed` is how far the car went in the last tick, and `paid` is all that its driver has paid.
pub data Car { driver: Driver, trip: Trip, stage: Stage, speed: Size = 0, paid: Size = 0 }

// A space that's marked as a garden is planted as soon as its last car has left.
pub data Spot { car: CarId? = none, is_garden: Bool = false }

pub type Town {
  pub readonly cars: List<Car> = [],
  pub readonly spots: List<Spot>,
  pub readonly arrived: Int = 0,
  pub readonly departed: Int = 0,
} where spots.size == space_count
  // A space holds one car: each parked car is the very one that its space names.
  claim every id, car in @cars {
    if car.space() is some(space) { @spots[space].car == id }
  }
  // No space is held by a car that isn't in it.
  claim every space, spot in @spots {
    if spot.car is some(id) { id < @cars.size and @cars[id].space() == space }
  }
  // No car is lost or made up.
  claim @arrived == @cars.count(Car.is_driving) + @cars.count(Car.is_parked) + @departed
  // Nobody pays beyond their budget.
  claim every car in @cars { car.paid <= car.driver.budget() }
  claim every car in @cars {
    if car.stage is :parked(stay) { is_fair_stay(car, stay) }
  }
  // Nobody drives out of town while they're still searching.
  claim every car in @cars {
    if car.is_searching() { car.driver.has_errand() and stays_downtown(car.trip) }
  }
  // Nobody is priced out while they know of a space.
  claim every car in @cars {
    if car.stage is :driving(:priced_out) { knows_of_no_space(car) }
  }
  // A search that has ended never starts again.
  claim every method except [admit] {
    @cars.size == (old @cars).size and every id, car in @cars {
      if car.is_searching() { (old @cars)[id].is_searching() }
    }
  }

spec fn stays_downtown(trip: Trip) -> Bool {
  trip.lane().to().is_downtown()
    and if trip.signal is some(heading) { trip.lane().turn(heading).to().is_downtown() }
}

spec fn knows_of_no_space(car: Car) -> Bool {
  car.driver.errand is some(errand) and not knows_of_a_space(errand, car.trip.sightings)
}

// A car is parked only in the last space that its driver came up to, which they saw empty and can
// walk from, and its stay is as long as their errand.
spec fn is_fair_stay(car: Car, stay: Stay) -> Bool {
  may_take(car, stay.space)
    and car.driver.errand is some(errand)
    and stay.until == stay.since + errand.minutes * clock.ticks_per_minute
}

spec fn may_take(car: Car, space: Space) -> Bool {
  car.trip.is_past(space)
    and car.trip.sightings.last() is some(seen)
    and seen.space == space
    and seen.look is :empty(_)
    and car.driver.errand is some(errand)
    and errand.walk_from(space) <= errand.tolerance
}

pub fn Car.is_driving(self) -> Bool { @stage is :driving(_) }

pub fn Car.is_parked(self) -> Bool { @stage is :parked(_) }

pub fn Car.space(self) -> Space? {
  if @stage is :parked(stay) { stay.space } else { none }
}

pub fn Car.has_just_parked(self, now: Tick) -> Bool {
  @stage is :parked(stay) and stay.since == now
}

pub fn Car.is_searching(self) -> Bool { @stage is :driving(:arriving | :circling) }

pub fn Car.is_pulling_out(self) -> Bool {
  @stage is :driving(:leaving) and @trip.leg() == 0 and @trip.along < @trip.start + streets.merging
}

pub fn Spot.is_empty(self) -> Bool { @car is none and not @is_garden }

// A space is a garden from the moment that it's marked, even while its last car is in it.
pub fn Spot.look(self, price: Price) -> Look {
  claim (result is :garden) == @is_garden
  claim (result is :empty(_)) == (@car is none and not @is_garden)
  claim if @is_garden { result.price() is none } else { result.price() == price }

  if @is_garden { :garden } else if @car is none { :empty(price) } else { :taken(price) }
}

pub fn Town.new() -> Town { Town { spots: List.filled(space_count, Spot {}) } }

pub fn Town.searching(self) -> Int { @cars.count(Car.is_searching) }

// ## Driving

pub fn Town.admit(edit self, driver: Driver) -> ignorable CarId {
  claim result < @cars.size and @cars[result].is_driving() and @cars[result].driver == driver
  claim @cars[result].trip.sightings.is_empty()
  claim @arrived == old @arrived + 1 and @departed == old @departed
  claim only_adds_cars(old @cars, @cars)
  claim @searching() == old @searching() + Int(driver.has_errand())

  purpose: Purpose = if driver.errand is none { :through } else { :arriving }
  car = Car { driver, trip: Trip(driver.entrance, 0), stage: :driving(purpose) }
  @arrived += 1
  if @cars.find_where(other => other.stage is :gone) is some(id) {
    @cars[id] = car
    return id
  }

  @cars.push(car)
  @cars.size - 1
}

// No car that's in town is touched, and any new one is driving.
pub spec fn only_adds_cars(before: [Car], after: [Car]) -> Bool {
  before.size <= after.size and every id, car in after {
    (id < before.size and car == before[id])
      or (car.is_driving() and (id >= before.size or before[id].stage is :gone))
  }
}

// Moves a car on. If its driver is searching and comes up to a space, they note how it is, and that
// space is returned.
pub fn Town.drive(edit self, id: CarId, distance: Size, meters: Meters) -> Space? {
  require id < @cars.size and @cars[id].is_driving()
  spec known = (old @cars)[id].trip.sightings

  // A driver learns of nothing but the space that they've come up to, and sees it as it is.
  claim if result is some(space) {
    @cars[id].trip.is_past(space)
      and @cars[id].trip.sightings
        == known + [
          Sighting {
            space,
            leg: @cars[id].trip.leg(),
            look: @spots[space].look(meters.price(streets.block_of(space))),
          },
        ]
  } else {
    @cars[id].trip.sightings == known
  }

  edit car = @cars[id]
  car.speed = distance
  space = try car.trip.roll(distance)
  if not car.is_searching() { return none }
  car.trip.note(space, @spots[space].look(meters.price(streets.block_of(space))))
  space
}

pub fn Town.signal(edit self, id: CarId, heading: Heading) {
  proved require id < @cars.size
    and if @cars[id].is_searching() { @cars[id].trip.lane().turn(heading).to().is_downtown() }

  @cars[id].trip.signal = heading
}

pub fn Town.set_purpose(edit self, id: CarId, purpose: Purpose) {
  require id < @cars.size and @cars[id].is_driving()
  proved require @cars[id].is_searching()
  proved require if purpose is :priced_out { knows_of_no_space(@cars[id]) }

  @cars[id].stage = :driving(purpose)
}

pub fn Town.depart(edit self, id: CarId) {
  require id < @cars.size and @cars[id].is_driving()
  proved require not @cars[id].is_searching()

  @cars[id].stage = :gone
  @departed += 1
}

// ## Parking

// Parks a car and charges its driver. Returns false if the space isn't empty, or costs too much.
pub fn Town.park(edit self, id: CarId, space: Space, meters: Meters, now: Tick) -> Bool {
  require id < @cars.size and @cars[id].is_driving()
  proved require may_take(@cars[id], space)
  spec before = (old @cars)[id]
  spec spot = (old @spots)[space]
  spec price = meters.price(streets.block_of(space))

  claim if before.driver.errand is some(errand) {
    result
        == (spot.car is none
          and not spot.is_garden
          and before.paid + errand.fee(price) <= errand.budget)
      and (not result or @cars[id].paid == before.paid + errand.fee(price))
  } else {
    not result
  }

  claim if result { @cars[id].space() == space } else { identical(self, old self) }
  claim if result { @cars[id].stage is :parked(stay) and stay.since == now }

  errand = @cars[id].driver.errand else return false
  fee = errand.fee(meters.price(streets.block_of(space)))
  if not @spots[space].is_empty() or fee > errand.budget - @cars[id].paid { return false }

  until = now + errand.minutes * clock.ticks_per_minute
  @spots[space].car = id
  @cars[id].stage = :parked(Stay { space, since: now, until })
  @cars[id].paid += fee
  true
}

// Puts a parked car back in the lane beside its space, to drive home.
pub fn Town.pull_out(edit self, id: CarId, now: Tick) {
  proved require id < @cars.size and @cars[id].stage is :parked(stay) and stay.until <= now

  space = @cars[id].space() else panic("only a parked car can pull out")
  @spots[space].car = none
  edit car = @cars[id]
  car.trip = Trip(streets.lane_of(space), streets.along_of(space))
  (car.stage, car.speed) = (:driving(:leaving), 0)
}

pub fn Town.set_garden(edit self, space: Space, is_garden: Bool) {
  // No car is towed to make a garden.
  claim @cars == old @cars and @spots[space].is_garden == is_garden
  claim every other, spot in @spots { other == space or spot == (old @spots)[other] }

  @spots[space].is_garden = is_garden
}

pub fn Town.occupancy(self, block: Block) -> Occupancy {
  spec own = range_list(0, spaces_per_block).map(k => @spots[block * spaces_per_block + k])

  claim result.spaces == own.count(spot => not spot.is_garden)
  claim result.taken == own.count(spot => not spot.is_garden and not spot.is_empty())

  spots = @spots[block * spaces_per_block..(block + 1) * spaces_per_block]
  Occupancy {
    taken: spots.count(spot => not spot.is_garden and spot.car is not none),
    spaces: spots.count(spot => not spot.is_garden),
  }
}

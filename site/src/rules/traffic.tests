// How cars share crowded streets.
import ./clock { Tick }
import ./downtown { Downtown, park_a_car, town_of }
import ./driver { Driver, Errand }
import ./helpers { come_up_to, garden_town, shopping, visitor }
import ./meters { Meters }
import ./noon { from_noon }
import ./road
import ./streets { pitch }
import ./town { Car }

// Sends a shopper to every entrance.
fn rush(now: Tick) -> List<Driver> {
  List.filled_by(28, k => Driver {
    ..visitor(Errand { ..shopping, patience: 40 }, number: 100_000 + now * 28 + k),
    entrance: streets.entrances[k],
  })
}

test "newcomers wait outside while 700 cars are on the streets" {
  set_time_limit(2m)
  var downtown = garden_town(), most = 0
  for now in 0..600 {
    downtown.step(now, if downtown.waiting.is_empty() or now % 10 == 0 { rush(now) } else { [] })
    most = max(most, downtown.town.cars.count(Car.is_driving))
  }

  expect most == 700
  expect downtown.waiting.size == 60
}

test "nobody parks in a space while its last car is stuck partway out of it" {
  var downtown = Downtown()
  space = streets.space_at(17, :east, 2)
  leaver = park_a_car(edit downtown, space, 0)
  next = come_up_to(edit town_of(edit downtown), space - 1)

  // These queue at a light that's red until tick 1848, and leave 2 meters to pull out into.
  for k in 0..4 {
    id = town_of(edit downtown).admit(Driver { ..visitor(none), entrance: streets.lane_of(space) })
    _ = town_of(edit downtown).drive(id, pitch - k * road.gap, Meters())
    town_of(edit downtown).signal(id, :east)
  }

  for now in 1800..1848 { downtown.step(now, []) }
  expect downtown.town.cars[leaver].trip.along == streets.along_of(space) + 20
  expect downtown.town.cars[next].is_searching()
  for now in 1848..1880 { downtown.step(now, []) }
  expect downtown.town.cars[next].space() == space
}

test "in heavy traffic no car runs a red light, closes up on the one ahead or misses a space" {
  set_time_limit(2m)
  var downtown = Downtown(), crossings = 0, stops = 0
  for tick in from_noon(30, [], each(1, 2)) {
    now = tick.now
    before = copy downtown.town.cars
    downtown.step(now, tick.arrivals + if now % 100 == 0 { rush(now) } else { [] })
    for id, was in before {
      car = downtown.town.cars[id]
      if not was.is_driving() or not car.is_driving() { continue }
      if car.speed == 0 {
        expect (car.trip.leg(), car.trip.along) == (was.trip.leg(), was.trip.along)
        stops += 1
        continue
      }

      (from, lane) = (was.trip.lane(), car.trip.lane())
      if lane != from {
        expect lane.heading == from.heading.right() or road.is_green(from.to(), from.heading, now)
        crossings += 1
      }

      for other in before {
        if not other.is_driving() or other.trip.lane() != lane { continue }
        if lane != from or other.trip.along > was.trip.along {
          expect other.trip.along - car.trip.along >= 74
        }
      }

      if car.is_searching() and lane.block() is some(block) {
        passed = List
          .filled_by(7, slot => streets.space_at(block, lane.heading, slot))
          .filter(space => car.trip.is_past(space))
        expect car.trip.sightings.filter(seen => seen.leg == car.trip.leg()).map(seen => seen.space)
          == passed
      }
    }
  }

  expect crossings > 1000 and stops > 1000
}

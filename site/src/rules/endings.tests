// How errands end, and that each ending is counted once.
import ./downtown { Downtown }
import ./driver { Driver, Errand }
import ./going_back { curbs_in_mind, is_put_off }
import ./helpers { crowd, shopping, thrifty }
import ./noon { Change, from_noon }
import ./tally { Outcomes }
import ./town { Car }

test "once 60 are waiting the rest turn back, and those with errands have given up" {
  (size, gave_up) = each((61, 0), (62, 0), (63, 1), (100, 19))
  var downtown = Downtown()
  downtown.step(1, crowd(size, shopping))
  expect downtown.town.arrived == 1
  expect downtown.waiting == crowd(size, shopping)[1..61]
  expect downtown.outcomes == Outcomes { gave_up: gave_up }
}

type Ending = under_way | found_space | gave_up | priced_out

// Tells how a driver's errand stands by looking at their car, and not at the town's figures.
fn ending_of(car: Car, errand: Errand) -> Ending {
  if car.is_parked() { return :found_space }
  if car.stage is :driving(:arriving | :circling) { return :under_way }
  if is_put_off(car, errand) and curbs_in_mind(car, errand).is_empty() {
    :priced_out
  } else {
    :gave_up
  }
}

test "each errand ends once, and the figures agree with a ledger of every driver" (
  changes: List<Change>,
  seed: u8,
) {
  set_time_limit(2m)
  var downtown = Downtown(), ticks = from_noon(30, changes, seed), ledger = Map<Int, Ending>()
  for block in 14..21 { downtown.meters.paint(block, 300) }

  // These overflow the edge of town. Some can't pay, and the rest soon lose patience.
  for k, driver in crowd(100, thrifty) {
    errand = driver.errand.map(own => Errand { ..own, patience: if k % 4 == 0 { 2 } else { 9 } })
    ticks[0].arrivals.push(Driver { ..driver, errand })
  }

  for tick in ticks {
    tick.play(edit downtown)
    for driver in tick.arrivals.filter(Driver.has_errand) {
      is_here = downtown.waiting.has(driver) or downtown.town.cars.any(car => car.driver == driver)
      ledger[driver.number] = if is_here { :under_way } else { :gave_up }
    }

    for car in downtown.town.cars {
      errand = car.driver.errand else continue
      if ledger.get(car.driver.number) == :under_way {
        ledger[car.driver.number] = ending_of(car, errand)
      } else {
        expect not car.is_searching()
      }
    }

    outcomes = downtown.outcomes
    expect downtown.errands == ledger.size
    expect [outcomes.found_space, outcomes.gave_up, outcomes.priced_out]
      == [Ending.found_space, :gave_up, :priced_out].map(
        ending => ledger.count((_, own) => own == ending)
      )
  }

  if changes.is_empty() {
    expect downtown.outcomes.found_space > 0 and downtown.outcomes.priced_out > 0
    expect downtown.town.cars.any(
      car => car.stage is :driving(:giving_up) and car.driver.errand?.patience == 2
    )
  }
}

test "drivers park only where they've just looked, and the takings add up" (
  changes: List<Change>,
  seed: u8,
) {
  set_time_limit(2m)
  var downtown = Downtown(), paid = 0
  for tick in from_noon(30, changes, seed) {
    tick.play(edit downtown)
    for car in downtown.town.cars {
      if car.stage is :parked(stay) and stay.since == tick.now {
        expect car.trip.sightings.last()?.space == stay.space
        expect car.driver.errand is some(errand)
          and errand.walk_from(stay.space) <= errand.tolerance
        paid += car.paid
      }
    }
  }

  expect downtown.outcomes.takings == paid
}

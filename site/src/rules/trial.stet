// Tries a plan on the first day's drivers, in a downtown of its own, from empty streets to
// midnight.
import arrays
import ./clock { Tick }
import ./demand { Demand }
import ./districts
import ./downtown { Downtown }
import ./driver { Driver, Errand }
import ./plan { Plan }
import ./streets
import ./study { dawn }
import ./tally { Census, Outcomes }
import ./town { Car }

// What a driver can pay for an hour.
pub table Means | label: Str {
  low           | "Under $2"
  middling      | "$2 to under $5"
  high          | "$5 or more"
}

fn Means.of(errand: Errand) -> Means {
  claim (result is :low) == (errand.budget * 60 < 200 * errand.minutes)
  claim (result is :high) == (errand.budget * 60 >= 500 * errand.minutes)

  if errand.can_afford(500) { :high } else if errand.can_afford(200) { :middling } else { :low }
}

// The block that an errand's door is on.
pub table Door | label: Str {
  hall         | "City Hall"
  market       | "Market"
  library      | "Library"
  theater      | "Theater"
  elsewhere    | "Elsewhere"
}

fn Door.of(errand: Errand) -> Door {
  match districts.use_of(streets.block_of(errand.door)) {
    :hall => :hall
    :market => :market
    :library => :library
    :theater => :theater
    else => :elsewhere
  }
}

// How many errands there were of some kind, and how many of those found a space.
pub data Share { errands: Int, found: Int }

fn Share.of(came: [Errand], parked: [Errand], counts: fn(Errand) -> Bool) -> Share {
  Share {
    errands: came.count(errand => counts(errand)),
    found: parked.count(errand => counts(errand)),
  }
}

// `circling` and `driving` add up the ticks that each car spent so. `looking` is those who were
// still searching, or waiting to come in, at midnight. The shares are in the order of `Means.all`
// and `Door.all`.
pub data Trial {
  plan: Plan,
  circling: Int,
  driving: Int,
  outcomes: Outcomes,
  looking: Int,
  by_means: [Share; 3],
  by_door: [Share; 5],
}

pub fn Trial.of(plan: Plan) -> Trial {
  var downtown = Downtown(), circling = 0, driving = 0
  var came = List<Errand>(), parked = List<Errand>()
  plan.put_on(edit downtown)
  for at, arrivals in first_day() {
    now = dawn + at
    downtown.step(now, arrivals)
    came.append(arrivals.filter_map(driver => driver.errand))
    parked.append(downtown.town.cars.filter_map(car => errand_if_just_parked(car, now)))
    census = Census.of(downtown.town)
    circling += census.circling
    driving += census.driving()
  }

  Trial {
    plan,
    circling,
    driving,
    outcomes: downtown.outcomes,
    looking: downtown.town.searching() + downtown.waiting.count(Driver.has_errand),
    by_means: arrays.map(
      Means.all,
      means => Share.of(came, parked, errand => Means.of(errand) == means),
    ),
    by_door: arrays.map(
      Door.all,
      door => Share.of(came, parked, errand => Door.of(errand) == door),
    ),
  }
}

// Returns who reaches the edge of town in each tick. They're the running town's own drivers.
fn first_day() -> List<List<Driver>> {
  var demand = Demand(study.page_seed), ticks = List<List<Driver>>()
  for now in dawn..=clock.ticks_per_day { ticks.push(demand.arrivals(now)) }
  ticks
}

fn errand_if_just_parked(car: Car, now: Tick) -> Errand? {
  if car.stage is :parked(stay) and stay.since == now { car.driver.errand } else { none }
}

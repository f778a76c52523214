// Tries a plan on the first day's drivers, in a downtown of its own, from empty streets to
// midnight.
import ./clock { Tick }
import ./demand { Demand }
import ./districts { Destination }
import ./downtown { Downtown }
import ./driver { Driver, Errand }
import ./plan { Plan }
import ./streets
import ./study { dawn }
import ./tally { Census, Outcomes }
import ./town { Town }

// What a driver can pay for an hour.
pub table Means | label: Str {
  low           | "Under $2"
  middling      | "$2 to under $5"
  high          | "$5 or more"
}

fn Means.of(errand: Errand) -> Means {
  claim (result is :low) == (errand.budget * 60 < 200 * errand.minutes)
  claim (result is :high) == (errand.budget * 60 >= 500 * errand.minutes)

  if errand.can_afford(500) { :high } else if errand.can_afford(200) { :middling } else { :low }
}

fn destination_of(errand: Errand) -> Destination {
  districts.destination_at(streets.block_of(errand.door))
}

// How many errands there were of some kind, and how many of those found a space.
pub data Share { errands: Int, found: Int }

fn Share.of(came: [Errand], found: [Errand], counts: fn(Errand) -> Bool) -> Share {
  Share {
    errands: came.count(errand => counts(errand)),
    found: found.count(errand => counts(errand)),
  }
}

// `circling` and `driving` add up the ticks that each car spent so. `looking` is those who were
// still searching, or waiting to come in, at midnight. The shares are in the order of `Means.all`
// and `Destination.all`.
pub data Trial {
  plan: Plan,
  circling: Int,
  driving: Int,
  outcomes: Outcomes,
  looking: Int,
  by_means: List<Share>,
  by_destination: List<Share>,
}

pub fn Trial.of(plan: Plan) -> Trial {
  spec errands = first_day().flat_map(errands_of)
  spec ended = result.outcomes

  claim result.plan == plan

  // Each of the day's errands is counted once by how it ended, once by means and once by
  // destination.
  claim ended.found_space + ended.gave_up + ended.priced_out + result.looking == errands.size
  claim result.by_means.sum(share => share.errands) == errands.size
  claim result.by_destination.sum(share => share.errands) == errands.size
  claim every means: Means {
    result.by_means[Int(means)].errands == errands.count(errand => Means.of(errand) == means)
  }

  claim every destination: Destination {
    result.by_destination[Int(destination)].errands
      == errands.count(errand => destination_of(errand) == destination)
  }

  // So is each one that found a space.
  claim result.by_means.sum(share => share.found) == ended.found_space
  claim result.by_destination.sum(share => share.found) == ended.found_space

  var downtown = Downtown(), circling = 0, driving = 0
  var came = List<Errand>(), found = List<Errand>()
  plan.put_on(edit downtown)
  ticks = first_day()
  for at, arrivals in ticks {
    invariant came == ticks[..at].flat_map(errands_of) and came.size == downtown.errands
    invariant found.size == downtown.outcomes.found_space
    invariant every car in downtown.town.cars {
      if car.stage is :parked(stay) { stay.since < dawn + at }
    }

    now = dawn + at
    prove downtown.town.cars.count(car => car.has_just_parked(now)) == 0
    downtown.step(now, arrivals)
    came.append(errands_of(arrivals))
    found.append(errands_just_parked(downtown.town, now))
    census = Census.of(downtown.town)
    circling += census.circling
    driving += census.driving()
  }

  Trial {
    plan,
    circling,
    driving,
    outcomes: downtown.outcomes,
    looking: downtown.town.searching() + downtown.waiting.count(Driver.has_errand),
    by_means: shares_by_means(came, found),
    by_destination: shares_by_destination(came, found),
  }
}

fn shares_by_means(came: [Errand], found: [Errand]) -> List<Share> {
  claim adds_up(result, came, found)

  proof counts_add_up(came)
  proof counts_add_up(found)
  Means.all.map(means => Share.of(came, found, errand => Means.of(errand) == means))
}

fn shares_by_destination(came: [Errand], found: [Errand]) -> List<Share> {
  claim adds_up(result, came, found)

  proof counts_add_up(came)
  proof counts_add_up(found)
  Destination.all.map(
    destination => Share.of(came, found, errand => destination_of(errand) == destination)
  )
}

spec fn adds_up(shares: [Share], came: [Errand], found: [Errand]) -> Bool {
  shares.sum(share => share.errands) == came.size and shares.sum(share => share.found) == found.size
}

// Returns who reaches the edge of town in each tick. They're the running town's own drivers.
fn first_day() -> List<List<Driver>> {
  var demand = Demand(study.page_seed), ticks = List<List<Driver>>()
  for now in dawn..=clock.ticks_per_day { ticks.push(demand.arrivals(now)) }
  ticks
}

fn errands_of(drivers: [Driver]) -> List<Errand> { drivers.filter_map(driver => driver.errand) }

fn errands_just_parked(town: Town, now: Tick) -> List<Errand> {
  claim result.size == town.cars.count(car => car.has_just_parked(now))

  var errands = List<Errand>()
  for car in town.cars {
    if car.has_just_parked(now) and car.driver.errand is some(errand) { errands.push(errand) }
  }

  errands
}

// Each errand has just one kind of means, and one destination.
proof fn counts_add_up(errands: [Errand]) {
  claim Means.all.sum(means => errands.count(errand => Means.of(errand) == means)) == errands.size
  claim Destination.all.sum(
    destination => errands.count(errand => destination_of(errand) == destination)
  ) == errands.size

  if errands.size > 0 { counts_add_up(errands[1..]) }
}

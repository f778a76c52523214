import ./clock { ticks_per_hour }
import ./demand { Demand }
import ./helpers { come_up_to, market, shopping, southwest_corner, visitor }
import ./noon { Change, NoonTick, apply, from_noon }

// Runs the usual traffic from one hour to another, and returns the percentage of it that was
// circling.
fn run_hours(edit downtown: Downtown, from: Int, to: Int) -> Int {
  var demand = Demand(1), circling = 0, driving = 0
  for now in from * ticks_per_hour..to * ticks_per_hour {
    downtown.step(now, demand.arrivals(now))
    if now % 60 == 0 {
      census = Census.of(downtown.town)
      circling += census.circling
      driving += census.driving()
    }
  }

  tally.percent(circling, driving)
}

// Lets one driver in, and returns their car as it was in each tick until it had gone.
fn story_of(edit downtown: Downtown, driver: Driver) -> List<Car> {
  var story = List<Car>()
  for now in 0..5 * ticks_per_hour {
    downtown.step(now, if now == 0 { [driver].list() } else { [] })
    story.push(downtown.town.cars[0])
    if downtown.town.departed == 1 { break }
  }

  story
}

fn stages(story: [Car]) -> List<Text> {
  names = story.map(car => match car.stage {
    :driving(purpose) => Text(purpose.name)
    :parked(_) => Text("parked")
    :gone => Text("gone")
  })

  var changes = List<Text>()
  for name in names {
    if changes.last() != name { changes.push(name) }
  }

  changes
}

fn garden_town() -> Downtown {
  var downtown = Downtown()
  for space in 0..streets.space_count { downtown.set_garden(space, true) }
  downtown
}

test "a visitor to an empty town parks by the door, pays, stays and goes home" {
  var downtown = Downtown()
  downtown.meters.paint(17, 100)
  story = story_of(edit downtown, visitor(shopping))
  expect stages(story) == ["arriving", "parked", "leaving", "gone"]
  expect story.count(Car.is_parked) == 90 * clock.ticks_per_minute

  // Three spaces short of the door, there's too little left to gain by driving on.
  expect downtown.outcomes == Outcomes { parked: 1, takings: 150, walked: 3 * streets.space_length }
}

test "through traffic never stops, and leaves by its own exit" {
  var downtown = Downtown()
  story = story_of(edit downtown, visitor(none))
  expect stages(story) == ["through", "gone"]
  expect story.last()?.trip.lane() == visitor(none).exit
}

test "a visitor who finds no space circles, and then gives up" {
  var downtown = garden_town()
  expect stages(story_of(edit downtown, visitor(shopping)))
    == ["arriving", "circling", "giving_up", "gone"]
  expect downtown.outcomes == Outcomes { found_nothing: 1 }
}

test "a visitor who can't afford any space leaves without paying" {
  var downtown = Downtown()
  for block in 0..streets.block_count { downtown.meters.paint(block, 225) }
  expect stages(story_of(edit downtown, visitor(shopping))) == ["arriving", "priced_out", "gone"]
  expect downtown.outcomes == Outcomes { priced_out: 1 }
}

// This errand's driver can pay $1 an hour.
const thrifty = Errand { ..shopping, minutes: 60, budget: 100 }

test "a visitor to a town of $8 gardens gives up looking, and is priced out if it's paved over" {
  is_paved = each(false, true)
  var downtown = garden_town()
  for block in 0..streets.block_count {
    downtown.meters.paint(block, 800)
    if is_paved { apply(edit downtown, :pave(block)) }
  }

  story = story_of(edit downtown, visitor(thrifty))
  if is_paved {
    expect downtown.outcomes == Outcomes { priced_out: 1 }
  } else {
    expect downtown.outcomes == Outcomes { found_nothing: 1 }
    expect story.last_where(Car.is_searching)?.trip.leg() == thrifty.patience
  }
}

// A curb's first few spaces may be gardens. If it's full, those have their last cars in them.
type GardenCount = Int where 0 <= it <= 7
data Curb { price: meters.Price, is_full: Bool = false, gardens: GardenCount = 0 }

// Steers a thrifty driver east along these curbs, which start at block 14, and returns the one at
// whose end they're priced out. The space at their door is taken, and they won't walk from another.
fn curb_that_prices_out(curbs: [Curb], door_curb: Int) -> Int? {
  door = streets.space_at(14 + door_curb, :east, 3)
  var downtown = Downtown()
  id = downtown.town.admit(visitor(Errand { ..thrifty, door, tolerance: 0 }))
  for k, curb in curbs {
    downtown.meters.paint(14 + k, curb.price)
    for slot in 0..7 {
      space = streets.space_at(14 + k, :east, slot)
      if curb.is_full or space == door {
        expect downtown.town.park(come_up_to(edit downtown.town, space), space, Meters(), 0)
      }

      downtown.set_garden(space, slot < curb.gardens)
    }
  }

  for now in 0..ticks_per_hour {
    downtown.step(now, [])
    trip = downtown.town.cars[id].trip
    if trip.signal is none { continue }
    if downtown.outcomes.priced_out == 1 { return trip.leg() - 1 }
    if trip.leg() == curbs.size { return none }
    downtown.town.signal(id, :east)
  }

  panic("it takes less than an hour to cross town")
}

test "gardens neither count toward being priced out, nor start the count again" {
  (free, dear) = (Curb { price: 0, is_full: true }, Curb { price: 300 })
  gardens = Curb { price: 300, gardens: 7, is_full: each(false, true) }
  expect curb_that_prices_out([free, dear, gardens], 0) is none
  expect curb_that_prices_out([free, dear, gardens, dear], 0) == 3
}

// This many cents an hour is just what a thrifty driver can pay, or a little more.
type NearLimit = Int where 100 <= it <= 103

test "a driver past their door is priced out once the last 14 real spaces all cost too much" (
  drawn: [(NearLimit, Bool, GardenCount); 7],
) {
  curbs = drawn.map(((price, is_full, gardens)) => Curb { price, is_full, gardens })
  door_curb = each(0, 4)
  var dear_in_a_row = 0, expected: Int? = none
  for k, curb in curbs {
    for _ in curb.gardens..7 {
      dear_in_a_row = if curb.price > 100 { dear_in_a_row + 1 } else { 0 }
    }

    if expected is none and k >= door_curb and dear_in_a_row >= 14 { expected = k }
  }

  expect curb_that_prices_out(curbs, door_curb) == expected
}

test "one empty space changes nothing that a driver does until they pass it" {
  space: streets.Space = each(9, 10, 11, 16, 17, 18, 24) * 28 + each(3, 10, 17, 24)
  var without = garden_town(), with_space = garden_town()
  with_space.set_garden(space, false)
  one = story_of(edit without, visitor(shopping))
  for tick, car in story_of(edit with_space, visitor(shopping)) {
    if car.trip.is_past(space) { return }
    expect car == one[tick]
  }
}

test "automatic prices cut the share that's circling from 23% to 15%, and turn some people away" {
  set_time_limit(2m)
  var free = Downtown(), priced = Downtown()
  for block in 0..streets.block_count { priced.meters.automate(block) }
  (free_share, priced_share) = (run_hours(edit free, 8, 15), run_hours(edit priced, 8, 15))
  expect (free_share, priced_share) == (23, 15)
  expect free.outcomes.priced_out == 0 and priced.outcomes.priced_out > 100
  expect priced.meters.price(market) >= 200 and priced.meters.price(southwest_corner) == 0
}

test "even a whole day with no parking never locks the streets, and they clear once people stop coming" {
  set_time_limit(2m)
  var downtown = garden_town()
  _ = run_hours(edit downtown, 7, 22)
  expect Census.of(downtown.town).circling > 100
  expect downtown.waiting.size <= 60
  for now in 22 * ticks_per_hour..28 * ticks_per_hour { downtown.step(now, []) }
  expect downtown.waiting.is_empty() and downtown.town.departed == downtown.town.arrived
}

test "nobody goes all the way around a block in an empty town" {
  errand = Errand { ..shopping, door: each(0, 1, 8, 17) * 28 + each(0, 10, 20, 24), minutes: 1 }
  for entrance in streets.entrances {
    var downtown = Downtown()
    story = story_of(edit downtown, Driver { ..visitor(errand), entrance })
    expect downtown.outcomes.parked == 1
    circling = story.filter(car => car.stage is :driving(:circling))
    expect circling.sum(car => car.speed) < 4 * pitch
  }
}

test "drivers park only where they've just looked, and the takings add up" (
  changes: List<Change>,
  seed: u8,
) {
  set_time_limit(2m)
  var downtown = Downtown(), paid = 0
  for tick in from_noon(30, changes, seed) {
    tick.play(edit downtown)
    for car in downtown.town.cars {
      if car.stage is :parked(stay) and stay.since == tick.now {
        expect car.trip.sightings.last()?.space == stay.space
        expect car.driver.errand is some(errand)
          and errand.walk_from(stay.space) <= errand.tolerance
        paid += car.paid
      }
    }
  }

  expect downtown.outcomes.takings == paid
}

// Returns the cars and the outcomes of half an hour at noon, in which these blocks are all gardens.
// The changes to other blocks are made along the way.
fn noon_with_gardens(
  planted: [streets.Block],
  price: meters.Price,
  changes: [Change],
  seed: Int,
) -> (List<Car>, Outcomes) {
  replanting = planted.flat_map(block => [Change.plant(block), :paint(block, price)])
  var downtown = Downtown(), ticks = from_noon(30, changes, seed)
  for edit tick in ticks {
    if tick.now % clock.ticks_per_minute == 0 { tick.changes.extend(replanting) }
    tick.play(edit downtown)
  }

  (downtown.town.cars, downtown.outcomes)
}

test "the price on blocks that were always gardens changes no driver's route or outcome" (
  others: List<streets.Block>,
  price: meters.Price,
  changes: List<Change>,
  seed: u8,
) {
  set_time_limit(2m)

  // The Market is always one of them, since that's where most people are going.
  planted = others + [market]
  (free_cars, free_outcomes) = noon_with_gardens(planted, 0, changes, seed)
  (cars, outcomes) = noon_with_gardens(planted, price, changes, seed)
  expect cars.map(car => car.trip.route) == free_cars.map(car => car.trip.route)
  expect outcomes == free_outcomes
}

// ## Going back for a space

// This driver is bound for the middle of the Market's north curb, with $1 for an hour.
const market_errand = Errand {
  ..thrifty,
  door: streets.space_at(market, :east, 3),
  tolerance: 1800,
}

const around_market: [streets.Block; 5] = [18, 24, market, 26, 32]

fn dear_market() -> Downtown {
  var downtown = Downtown()
  for block in around_market { downtown.meters.paint(block, 300) }
  downtown
}

// The driver is past their door, and their last 14 real spaces all cost too much.
fn is_put_off(car: Car, errand: Errand) -> Bool {
  door = streets.lane_of(errand.door)
  prices = car.trip.sightings.filter_map(seen => seen.look.price()).reversed()
  is_too_dear =
    prices.size >= 14 and prices[..14].all(price => price * errand.minutes > errand.budget * 60)
  is_too_dear and (car.trip.route.has(door) or car.trip.route.has(door.opposite()))
}

// Returns the curb of each space that would have done when the driver last passed it.
fn curbs_in_mind(car: Car, errand: Errand) -> List<Lane> {
  latest = Map.of(car.trip.sightings, seen => (seen.space, seen.look))
  usable = latest.filter(
    (space, look) => look is :empty(price)
      and price * errand.minutes <= errand.budget * 60
      and errand.walk_from(space) <= errand.tolerance
  )
  usable.keys().map(streets.lane_of)
}

test "a driver who passed a free space on the way to a dear Market goes back, and parks for nothing" {
  set_time_limit(2m)
  var went_back = 0
  for entrance in streets.entrances {
    for number in 0..4 {
      var downtown = dear_market()
      story = story_of(edit downtown, Driver { ..visitor(market_errand, number: number), entrance })

      // This is the end of the first block at which the prices could send them home.
      first_put_off = story.first_where(
        car => car.trip.signal is not none and is_put_off(car, market_errand)
      ) else panic("everyone finds the prices too high")

      passed_one = first_put_off.trip.sightings.any(
        seen => seen.look == :empty(0) and market_errand.walk_from(seen.space) <= 1800
      )

      if passed_one {
        expect downtown.outcomes == Outcomes { parked: 1, walked: downtown.outcomes.walked }
        expect downtown.outcomes.walked <= 1800
        went_back += 1
      } else {
        expect first_put_off.stage == :driving(:priced_out)
        expect downtown.outcomes == Outcomes { priced_out: 1 }
      }
    }
  }

  expect 56 < went_back < 112
}

// Sends a driver from the west, along the door's street, as far as the end of the Market's curb.
fn reach_market(edit downtown: Downtown, errand: Errand) -> Tick {
  entrance = Lane { from: streets.Junction { column: -1, row: 3 }, heading: :east }
  downtown.step(0, [Driver { ..visitor(errand), entrance }])
  var now = 0
  while downtown.town.cars[0].stage is :driving(:arriving) {
    now += 1
    downtown.step(now, [])
  }

  now
}

type Loss = painted | planted | taken

test "a driver goes back for a space that has gone, and is priced out only when they've seen that" {
  loss = each(Loss.all)
  var downtown = dear_market()
  var now = reach_market(edit downtown, market_errand)
  expect downtown.town.cars[0].stage == :driving(:circling)
  expect downtown.town.cars[0].trip.leg() == 5

  // Only block 23's north curb is free and within their walk.
  for block in 0..streets.block_count {
    if loss is :painted { downtown.meters.paint(block, 300) }
    if loss is :planted and not around_market.has(block) { apply(edit downtown, :plant(block)) }
    if loss is :taken and block != 23 { downtown.meters.paint(block, 300) }
  }

  if loss is :taken {
    apply(edit downtown, :plant(23))
    for space in 23 * 28..23 * 28 + 7 {
      downtown.set_garden(space, false)
      expect downtown.town.park(come_up_to(edit downtown.town, space), space, Meters(), now)
    }
  }

  while downtown.town.cars[0].is_searching() {
    now += 1
    downtown.step(now, [])
  }

  // Since nobody makes a U-turn, that curb is six blocks on.
  car = downtown.town.cars[0]
  expect car.trip.route[11] == streets.lane_around(23, :east)
  expect car.stage == :driving(:priced_out) and car.paid == 0
  expect downtown.outcomes == Outcomes { priced_out: 1 }

  // A full curb that's free is no reason to leave, so the search goes on from there.
  expect (car.trip.leg() == 11) == (loss is not :taken)
}

test "a driver whose patience runs out while they know of a space has given up" {
  patience = each(5, 6)
  var downtown = dear_market()
  var now = reach_market(edit downtown, Errand { ..market_errand, patience })
  while downtown.town.cars[0].is_searching() {
    now += 1
    downtown.step(now, [])
  }

  expect downtown.town.cars[0].trip.leg() == patience
  expect downtown.outcomes == Outcomes { found_nothing: 1 }
}

// Tries every way on from this lane, a block at a time, until one comes to one of the curbs.
fn fewest_blocks(from: Lane, curbs: [Lane]) -> Int {
  var lanes = [from].list(), blocks = 0
  while not lanes.any(lane => curbs.has(lane)) {
    onward = lanes.flat_map(lane => lane.onward().filter(next => next.to().is_downtown()))
    lanes = Set.of(onward).keys()
    blocks += 1
  }

  blocks
}

// This leaves a driver the patience for 4 to 22 blocks, so that it can run out in a short test.
fn in_a_hurry(driver: Driver) -> Driver {
  Driver {
    ..driver,
    errand: driver.errand.map(own => Errand { ..own, patience: own.patience - 18 }),
  }
}

test "at the end of each block, a driver who's put off by the prices goes back or home as they should" (
  changes: List<Change>,
  seed: u8,
) {
  set_time_limit(2m)
  var downtown = dear_market(), turns_back = 0
  for tick in from_noon(45, changes, seed) {
    deciding = downtown.town.cars.map(car => car.is_searching() and car.trip.signal is none)
    NoonTick { ..tick, arrivals: tick.arrivals.map(in_a_hurry) }.play(edit downtown)
    for id, was_deciding in deciding {
      car = downtown.town.cars[id]
      if not was_deciding { continue }
      heading = car.trip.signal else continue
      errand = car.driver.errand else panic("only visitors search")
      (lane, curbs) = (car.trip.lane(), curbs_in_mind(car, errand))
      if is_put_off(car, errand) and curbs.is_empty() {
        expect car.stage == :driving(:priced_out)
      } else if car.trip.leg() >= errand.patience {
        expect car.stage == :driving(:giving_up)
      } else if is_put_off(car, errand) {
        expect car.stage == :driving(:circling)
        expect fewest_blocks(lane.turn(heading), curbs) == fewest_blocks(lane, curbs) - 1
        turns_back += 1
      } else if car.stage is :driving(:circling) {
        expect heading == choices.turn_to_circle(errand, car.trip).heading
      } else {
        expect car.stage == :driving(:arriving)
      }
    }
  }

  if changes.is_empty() { expect turns_back > 0 }
}

// ## How errands end

// These all reach the same entrance at once. Every second one has the errand.
fn crowd(size: Int, errand: Errand) -> List<Driver> {
  List.filled_by(
    size,
    k => visitor(if k % 2 == 0 { some(errand) } else { none }, number: 100_000 + k),
  )
}

test "once 60 are waiting the rest turn back, and those with errands have given up" {
  (size, gave_up) = each((61, 0), (62, 0), (63, 1), (100, 19))
  var downtown = Downtown()
  downtown.step(1, crowd(size, shopping))
  expect downtown.town.arrived == 1
  expect downtown.waiting == crowd(size, shopping)[1..61]
  expect downtown.outcomes == Outcomes { found_nothing: gave_up }
}

type Ending = under_way | parked | gave_up | priced_out

// Tells how a driver's errand stands by looking at their car, and not at the town's figures.
fn ending_of(car: Car, errand: Errand) -> Ending {
  if car.is_parked() { return :parked }
  if car.stage is :driving(:arriving | :circling) { return :under_way }
  if is_put_off(car, errand) and curbs_in_mind(car, errand).is_empty() {
    :priced_out
  } else {
    :gave_up
  }
}

test "each errand ends once, and the figures agree with a ledger of every driver" (
  changes: List<Change>,
  seed: u8,
) {
  set_time_limit(2m)
  var downtown = Downtown(), ticks = from_noon(30, changes, seed), ledger = Map<Int, Ending>()
  for block in 14..21 { downtown.meters.paint(block, 300) }

  // These overflow the edge of town. Some can't pay, and the rest soon lose patience.
  for k, driver in crowd(100, thrifty) {
    errand = driver.errand.map(own => Errand { ..own, patience: if k % 4 == 0 { 2 } else { 9 } })
    ticks[0].arrivals.push(Driver { ..driver, errand })
  }

  for tick in ticks {
    tick.play(edit downtown)
    for driver in tick.arrivals.filter(Driver.has_errand) {
      is_here = downtown.waiting.has(driver) or downtown.town.cars.any(car => car.driver == driver)
      ledger[driver.number] = if is_here { :under_way } else { :gave_up }
    }

    for car in downtown.town.cars {
      errand = car.driver.errand else continue
      if ledger.get(car.driver.number) == :under_way {
        ledger[car.driver.number] = ending_of(car, errand)
      } else {
        expect not car.is_searching()
      }
    }

    outcomes = downtown.outcomes
    expect downtown.errands == ledger.size
    expect [outcomes.parked, outcomes.found_nothing, outcomes.priced_out]
      == [Ending.parked, :gave_up, :priced_out].map(
        ending => ledger.count((_, own) => own == ending)
      )
  }

  if changes.is_empty() {
    expect downtown.outcomes.parked > 0 and downtown.outcomes.priced_out > 0
    expect downtown.town.cars.any(
      car => car.stage is :driving(:giving_up) and car.driver.errand?.patience == 2
    )
  }
}

// ## What drivers can't know

const swatches: List<meters.Price> = [0, 50, 100, 200, 300, 500, 800]

// Returns the spaces that drivers have come up to between these two moments, a tick apart.
fn just_seen(before: [Car], after: [Car]) -> List<streets.Space> {
  var spaces = List<streets.Space>()
  for id, car in before {
    sightings = after[id].trip.sightings
    if sightings.size > car.trip.sightings.size { spaces.push(sightings[sightings.size - 1].space) }
  }

  spaces
}

// The twin's prices and gardens are made up afresh in each tick, except where someone is looking.
test "no price or garden changes what anyone does, except as a driver comes up to it" (
  changes: List<Change>,
  seed: u8,
) {
  set_time_limit(2m)
  var downtown = Downtown(), twin = Downtown(), rng = random.new(seed)
  for block in 0..streets.block_count { downtown.meters.paint(block, swatches[rng.below(7)]) }
  var ticks = from_noon(45, changes, seed)
  ticks[0].arrivals.append(crowd(70, Errand { ..thrifty, minutes: 5, budget: 10 }))
  for tick in ticks {
    tick.play(edit downtown)
    for block in 0..streets.block_count {
      twin.meters.paint(block, swatches[rng.below(7)])
      apply(edit twin, if rng.chance(0.5) { :plant(block) } else { :pave(block) })
    }

    for space in just_seen(twin.town.cars, downtown.town.cars) {
      (block, is_garden) = (streets.block_of(space), downtown.town.spots[space].is_garden)
      twin.set_garden(space, is_garden)
      if not is_garden { twin.meters.paint(block, downtown.meters.price(block)) }
    }

    twin.step(tick.now, tick.arrivals)
    expect twin.town.cars == downtown.town.cars
    expect twin.waiting == downtown.waiting and twin.outcomes == downtown.outcomes
  }
}

test "a driver who can't pay for their door's block drives as usual until they've seen its price" {
  price = each(swatches[3..])
  var free = Downtown(), dear = Downtown()
  dear.meters.paint(17, price)
  errand = Errand { ..thrifty, tolerance: 0 }
  usual = story_of(edit free, visitor(errand))
  story = story_of(edit dear, visitor(errand))
  first_sight = story.find_where(car => car.trip.is_past(streets.space_at(17, :east, 0)))
    else panic("they should have come to the block")
  expect story[first_sight].trip.leg() == 4
  expect story[..first_sight] == usual[..first_sight]
}

// ## Traffic

// Sends a shopper to every entrance.
fn rush(now: Tick) -> List<Driver> {
  List.filled_by(28, k => Driver {
    ..visitor(Errand { ..shopping, patience: 40 }, number: 100_000 + now * 28 + k),
    entrance: streets.entrances[k],
  })
}

test "newcomers wait outside while 700 cars are on the streets" {
  set_time_limit(2m)
  var downtown = garden_town(), most = 0
  for now in 0..600 {
    downtown.step(now, if downtown.waiting.is_empty() or now % 10 == 0 { rush(now) } else { [] })
    most = max(most, downtown.town.cars.count(Car.is_driving))
  }

  expect most == 700
  expect downtown.waiting.size == 60
}

test "nobody parks in a space while its last car is stuck partway out of it" {
  var downtown = Downtown()
  space = streets.space_at(17, :east, 2)
  leaver = come_up_to(edit downtown.town, space)
  expect downtown.town.park(leaver, space, Meters(), 0)
  next = come_up_to(edit downtown.town, space - 1)

  // These queue at a light that's red until tick 1848, and leave 2 meters to pull out into.
  for k in 0..4 {
    id = downtown.town.admit(Driver { ..visitor(none), entrance: streets.lane_of(space) })
    _ = downtown.town.drive(id, pitch - k * road.gap, Meters())
    downtown.town.signal(id, :east)
  }

  for now in 1800..1848 { downtown.step(now, []) }
  expect downtown.town.cars[leaver].trip.along == streets.along_of(space) + 20
  expect downtown.town.cars[next].is_searching()
  for now in 1848..1880 { downtown.step(now, []) }
  expect downtown.town.cars[next].space() == space
}

test "in heavy traffic no car runs a red light, closes up on the one ahead or misses a space" {
  set_time_limit(2m)
  var downtown = Downtown(), demand = Demand(each(1, 2)), crossings = 0, stops = 0
  for now in 12 * ticks_per_hour..12 * ticks_per_hour + 600 {
    before = copy downtown.town.cars
    downtown.step(now, demand.arrivals(now) + if now % 100 == 0 { rush(now) } else { [] })
    for id, was in before {
      car = downtown.town.cars[id]
      if not was.is_driving() or not car.is_driving() { continue }
      if car.speed == 0 {
        expect (car.trip.leg(), car.trip.along) == (was.trip.leg(), was.trip.along)
        stops += 1
        continue
      }

      (from, lane) = (was.trip.lane(), car.trip.lane())
      if lane != from {
        expect lane.heading == from.heading.right() or road.is_green(from.to(), from.heading, now)
        crossings += 1
      }

      for other in before {
        if not other.is_driving() or other.trip.lane() != lane { continue }
        if lane != from or other.trip.along > was.trip.along {
          expect other.trip.along - car.trip.along >= 74
        }
      }

      if car.is_searching() and lane.block() is some(block) {
        passed = List
          .filled_by(7, slot => streets.space_at(block, lane.heading, slot))
          .filter(space => car.trip.is_past(space))
        expect car.trip.sightings.filter(seen => seen.leg == car.trip.leg()).map(seen => seen.space)
          == passed
      }
    }
  }

  expect crossings > 1000 and stops > 1000
}

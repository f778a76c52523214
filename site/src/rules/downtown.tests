// Whole visits and whole days. The tests of one subject are in priced_out.tests, going_back.tests,
// endings.tests, traffic.tests and unseen.tests.
import ./clock { ticks_per_hour }
import ./demand { Demand }
import ./helpers { come_up_to, garden_town, market, shopping, southwest_corner, story_of, visitor }

// Only this module may change a downtown's town, so other tests set their scenes through these two.
pub fn town_of(edit downtown: Downtown) -> edit Town { downtown.town }

pub fn park_a_car(edit downtown: Downtown, space: streets.Space, now: Tick) -> ignorable CarId {
  id = come_up_to(edit downtown.town, space)
  expect downtown.town.park(id, space, Meters(), now)
  id
}

// Runs the usual traffic from one hour to another, and returns the percentage of it that was
// circling.
fn run_hours(edit downtown: Downtown, from: Int, to: Int) -> Int {
  var demand = Demand(1), circling = 0, driving = 0
  for now in from * ticks_per_hour..to * ticks_per_hour {
    downtown.step(now, demand.arrivals(now))
    if now % 60 == 0 {
      census = Census.of(downtown.town)
      circling += census.circling
      driving += census.driving()
    }
  }

  tally.percent(circling, driving)
}

fn stages(story: [Car]) -> List<Text> {
  names = story.map(car => match car.stage {
    :driving(purpose) => Text(purpose.name)
    :parked(_) => Text("parked")
    :gone => Text("gone")
  })

  var changes = List<Text>()
  for name in names {
    if changes.last() != name { changes.push(name) }
  }

  changes
}

test "a visitor to an empty town parks by the door, pays, stays and goes home" {
  var downtown = Downtown()
  downtown.meters.paint(17, 100)
  story = story_of(edit downtown, visitor(shopping))
  expect stages(story) == ["arriving", "parked", "leaving", "gone"]
  expect story.count(Car.is_parked) == 90 * clock.ticks_per_minute

  // Three spaces short of the door, there's too little left to gain by driving on.
  expect downtown.outcomes
    == Outcomes { found_space: 1, takings: 150, walked: 3 * streets.space_length }
}

test "through traffic never stops, and leaves by its own exit" {
  var downtown = Downtown()
  story = story_of(edit downtown, visitor(none))
  expect stages(story) == ["through", "gone"]
  expect story.last()?.trip.lane() == visitor(none).exit
}

test "a visitor who finds no space circles, and then gives up" {
  var downtown = garden_town()
  expect stages(story_of(edit downtown, visitor(shopping)))
    == ["arriving", "circling", "giving_up", "gone"]
  expect downtown.outcomes == Outcomes { gave_up: 1 }
}

test "a visitor who can't afford any space leaves without paying" {
  var downtown = Downtown()
  for block in 0..streets.block_count { downtown.meters.paint(block, 225) }
  expect stages(story_of(edit downtown, visitor(shopping))) == ["arriving", "priced_out", "gone"]
  expect downtown.outcomes == Outcomes { priced_out: 1 }
}

test "automatic prices cut the share that's circling from 23% to 15%, and turn some people away" {
  set_time_limit(2m)
  var free = Downtown(), priced = Downtown()
  for block in 0..streets.block_count { priced.meters.automate(block) }
  (free_share, priced_share) = (run_hours(edit free, 8, 15), run_hours(edit priced, 8, 15))
  expect (free_share, priced_share) == (23, 15)
  expect free.outcomes.priced_out == 0 and priced.outcomes.priced_out > 100
  expect priced.meters.price(market) >= 200 and priced.meters.price(southwest_corner) == 0
}

test "nobody goes all the way around a block in an empty town" {
  errand = Errand { ..shopping, door: each(0, 1, 8, 17) * 28 + each(0, 10, 20, 24), minutes: 1 }
  for entrance in streets.entrances {
    var downtown = Downtown()
    story = story_of(edit downtown, Driver { ..visitor(errand), entrance })
    expect downtown.outcomes.found_space == 1
    circling = story.filter(car => car.stage is :driving(:circling))
    expect circling.sum(car => car.speed) < 4 * pitch
  }
}

test "even a whole day with no parking never locks the streets, and they clear once people stop coming" {
  set_time_limit(2m)
  var downtown = garden_town()
  _ = run_hours(edit downtown, 7, 22)
  expect Census.of(downtown.town).circling > 100
  expect downtown.waiting.size <= 60
  for now in 22 * ticks_per_hour..28 * ticks_per_hour { downtown.step(now, []) }
  expect downtown.waiting.is_empty() and downtown.town.departed == downtown.town.arrived
}

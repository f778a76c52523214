// Nothing changes what a driver does until they've come up to it.
import ./helpers { crowd, garden_town, shopping, story_of, thrifty, visitor }
import ./noon { Change, apply, from_noon }

test "one empty space changes nothing that a driver does until they pass it" {
  space: streets.Space = each(9, 10, 11, 16, 17, 18, 24) * 28 + each(3, 10, 17, 24)
  var without = garden_town(), with_space = garden_town()
  with_space.set_garden(space, false)
  one = story_of(edit without, visitor(shopping))
  for tick, car in story_of(edit with_space, visitor(shopping)) {
    if car.trip.is_past(space) { return }
    expect car == one[tick]
  }
}

const swatches: List<meters.Price> = [0, 50, 100, 200, 300, 500, 800]

// Returns the spaces that drivers have come up to between these two moments, a tick apart.
fn just_seen(before: [Car], after: [Car]) -> List<streets.Space> {
  var spaces = List<streets.Space>()
  for id, car in before {
    sightings = after[id].trip.sightings
    if sightings.size > car.trip.sightings.size { spaces.push(sightings[sightings.size - 1].space) }
  }

  spaces
}

// The twin's prices and gardens are made up afresh in each tick, except where someone is looking.
test "no price or garden changes what anyone does, except as a driver comes up to it" (
  changes: List<Change>,
  seed: u8,
) {
  set_time_limit(2m)
  var downtown = Downtown(), twin = Downtown(), rng = random.new(seed)
  for block in 0..streets.block_count { downtown.meters.paint(block, swatches[rng.below(7)]) }
  var ticks = from_noon(45, changes, seed)
  ticks[0].arrivals.append(crowd(70, Errand { ..thrifty, minutes: 5, budget: 10 }))
  for tick in ticks {
    tick.play(edit downtown)
    for block in 0..streets.block_count {
      twin.meters.paint(block, swatches[rng.below(7)])
      apply(edit twin, if rng.chance(0.5) { :plant(block) } else { :pave(block) })
    }

    for space in just_seen(twin.town.cars, downtown.town.cars) {
      (block, is_garden) = (streets.block_of(space), downtown.town.spots[space].is_garden)
      twin.set_garden(space, is_garden)
      if not is_garden { twin.meters.paint(block, downtown.meters.price(block)) }
    }

    twin.step(tick.now, tick.arrivals)
    expect twin.town.cars == downtown.town.cars
    expect twin.waiting == downtown.waiting and twin.outcomes == downtown.outcomes
  }
}

test "a driver who can't pay for their door's block drives as usual until they've seen its price" {
  price = each(swatches[3..])
  var free = Downtown(), dear = Downtown()
  dear.meters.paint(17, price)
  errand = Errand { ..thrifty, tolerance: 0 }
  usual = story_of(edit free, visitor(errand))
  story = story_of(edit dear, visitor(errand))
  first_sight = story.find_where(car => car.trip.is_past(streets.space_at(17, :east, 0)))
    else panic("they should have come to the block")
  expect story[first_sight].trip.leg() == 4
  expect story[..first_sight] == usual[..first_sight]
}

import ./clock
import ./helpers { at_opening, city_hall, everywhere, garden_plan, library, market }
import ./tally { Census }

expect Plan.of(Downtown()) == left_alone

test "a plan comes back exactly, and only a block that stays automatic keeps its price" {
  set_time_limit(2m)
  var study = at_opening()
  everywhere(:automatic).put_on(edit study.yours)
  for _ in 0..2 * clock.ticks_per_hour { study.step() }
  expect study.yours.meters.price(market) == 300 and study.yours.meters.price(city_hall) > 0
  expect Plan.of(study.yours) == everywhere(:automatic)

  study.yours.meters.paint(city_hall, 800)
  study.yours.meters.target = 60
  for space in library * 28..(library + 1) * 28 { study.yours.set_garden(space, true) }
  cars = copy study.yours.town.cars
  everywhere(:automatic).put_on(edit study.yours)
  expect Plan.of(study.yours) == everywhere(:automatic)
  expect (study.yours.meters.price(city_hall), study.yours.meters.price(market)) == (0, 300)
  expect study.yours.town.cars == cars and Census.of(study.yours.town).parked == 444

  left_alone.put_on(edit study.yours)
  expect study.yours.meters == meters.Meters()
}

test "a plan that's all gardens tows nobody, and each space is planted as its car leaves" {
  set_time_limit(2m)
  var study = at_opening()
  found = study.yours.outcomes.found_space
  garden_plan().put_on(edit study.yours)
  expect Census.of(study.yours.town).parked == 366

  for _ in 0..clock.ticks_per_hour { study.step() }
  expect study.yours.outcomes.found_space == found
  expect 0 < Census.of(study.yours.town).parked < 366
  expect study.yours.town.spots.all(spot => spot.is_garden)
}

test "a target that no block uses, and a price under gardens, are still part of a plan" {
  var downtown = Downtown()
  garden_plan().put_on(edit downtown)
  if each(true, false) { downtown.meters.target = 80 } else { downtown.meters.paint(market, 50) }
  expect Plan.of(downtown) != garden_plan()
}

test "a plan starts a block at its lowest price only if the block becomes automatic" {
  var downtown = Downtown(), dear = Plan { ..everywhere(:automatic), lowest_price: 100 }
  dear.charges[0] = :painted(50)
  downtown.meters.paint(city_hall, 800)
  for (block, price) in [(library, 25), (market, 300)] {
    downtown.meters.paint(block, price)
    downtown.meters.automate(block)
  }

  downtown.meters.lowest_price = 200
  dear.put_on(edit downtown)
  expect Plan.of(downtown) == dear
  expect [0, 1, city_hall, library, market].map(block => downtown.meters.price(block))
    == [50, 100, 100, 25, 300]
}

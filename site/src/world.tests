test "a followed driver is still the same one after their car's place has been given to another" {
  var world = World(1)
  id = world.study.yours.town.cars.find_where(car => car.stage is :driving(:through))
    else panic("there's always through traffic")
  number = world.study.yours.town.cars[id].driver.number
  world.follow(id)
  world.skip(clock.ticks_per_hour)
  expect world.study.yours.town.cars[id].driver.number != number
  expect world.followed?.car.driver.number == number
  expect world.followed?.car.stage == :gone
}

test "a tap in the middle of a block picks no car" {
  expect World(1).car_near(shading.vec2(108, 108)) is none
}

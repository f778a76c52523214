import ./helpers { come_up_to, shopping, visitor }

fn priced(price: meters.Price) -> Meters {
  var all = Meters()
  all.paint(0, price)
  all
}

test "a second car can have a space only after the first has pulled out" {
  var town = Town()
  (first, second) = (come_up_to(edit town, 5), come_up_to(edit town, 5))
  expect town.park(first, 5, Meters(), 0)
  expect not town.park(second, 5, Meters(), 0)
  town.pull_out(first, 1800)
  expect town.park(second, 5, Meters(), 0)
}

test "a driver can spend their whole budget, and not a cent more" {
  var town = Town()
  id = come_up_to(edit town, 5)
  expect not town.park(id, 5, priced(201), 0)
  expect town.park(id, 5, priced(200), 100)
  expect town.cars[id].paid == 300
  expect town.cars[id].stage == :parked(Stay { space: 5, since: 100, until: 1900 })
}

test "a garden lets its last car finish, and takes no more" {
  var town = Town()
  (first, second) = (come_up_to(edit town, 5), come_up_to(edit town, 6))
  third = come_up_to(edit town, 5)
  expect town.park(first, 5, Meters(), 0) and town.park(second, 6, Meters(), 0)
  town.set_garden(5, true)
  expect town.cars[first].is_parked()
  expect town.occupancy(0) == Occupancy { taken: 1, spaces: 27 }
  town.pull_out(first, 1800)
  expect not town.park(third, 5, Meters(), 0)
}

test "a curb shows no price from the moment it's planted, and its old one once it's paved over" {
  var town = Town(), prices = Meters()
  prices.paint(14, 150)
  first = streets.space_at(14, :east, 0)
  expect town.park(come_up_to(edit town, first + 1), first + 1, prices, 0)
  id = town.admit(visitor(shopping))
  town.signal(id, :east)
  expect town.drive(id, 720 + 220, prices) == first

  for space in first..first + 7 { town.set_garden(space, true) }
  for _ in 0..2 { _ = town.drive(id, streets.space_length, prices) }
  for space in first..first + 7 { town.set_garden(space, false) }
  _ = town.drive(id, streets.space_length, prices)
  expect town.cars[id].trip.sightings.map(seen => seen.look)
    == [:empty(150), :garden, :garden, :empty(150)]
}

test "a new car takes the place of one that has gone" {
  var town = Town()
  first = town.admit(visitor(none))
  town.depart(first)
  expect town.admit(visitor(shopping)) == first
  expect (town.arrived, town.departed, town.cars.size) == (2, 1, 1)
}

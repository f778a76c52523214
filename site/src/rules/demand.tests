fn drivers_between(from_hour: Int, to_hour: Int) -> List<Driver> {
  var demand = Demand(1), drivers = List<Driver>()
  for now in from_hour * clock.ticks_per_hour..to_hour * clock.ticks_per_hour {
    drivers.append(demand.arrivals(now))
  }

  drivers
}

fn bound_for(drivers: [Driver], use: districts.Use) -> Int {
  drivers.count(
    driver => driver.errand is some(errand)
      and districts.use_of(streets.block_of(errand.door)) == use
  )
}

test "a day brings thousands of drivers, each with a number of their own" {
  drivers = drivers_between(0, 24)
  expect 4000 < drivers.size < 7000
  expect Set.of(drivers.map(driver => driver.number)).size == drivers.size
  expect drivers.all(driver => not driver.exit.to().is_downtown())
}

test "the market is busy at noon, and the theater in the evening" {
  (noon, evening) = (drivers_between(11, 13), drivers_between(19, 21))
  expect bound_for(noon, :market) > 10 * bound_for(evening, :market)
  expect bound_for(evening, :theater) > 10 * bound_for(noon, :theater)
}

// At most one visitor arrives in a tick, so busier districts would silently lose some.
test "no hour asks for more visitors than it has ticks" {
  hour = F64(each(0..48)) / 2.0
  visits = List.filled_by(streets.block_count, block => districts.use_of(block).visits_at(hour))
  expect visits.sum() < F64(clock.ticks_per_hour)
}

test "drivers give up after 22 to 40 blocks" {
  limits = drivers_between(0, 24).filter_map(driver => driver.errand?.patience)
  expect (limits.min(), limits.max()) == (22, 40)
}

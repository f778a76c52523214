import ./rules/downtown { Downtown }
import ./rules/driver { Errand }
import ./rules/helpers { shopping, visitor }
import ./rules/meters { Meters }
import ./rules/town { Town }

test "a visitor's story follows them from the road to a space, and home" {
  var town = Town(), prices = Meters()
  prices.paint(16, 150)
  id = town.admit(visitor(shopping, number: 27))
  expect Story.of(town.cars[id]) == Story {
    name: "Carmen",
    errand: "Came for the shops, for 1 h 30 min. Can pay $3, and will walk 100 m.",
    status: "On the way.",
    thought: none,
  }

  town.signal(id, :east)
  expect town.drive(id, 720 + 220, prices) is not none
  town.set_purpose(id, :circling)
  expect Story.of(town.cars[id]).status == "Circling, after 1 block. Will give up at 30."
  expect Story.of(town.cars[id]).thought == "There's room here, but it's too far to walk."

  space = streets.space_at(16, :east, 3)
  while town.drive(id, streets.space_length, prices) != space { town.signal(id, :east) }
  expect town.park(id, space, prices, 12 * 1200)
  expect Story.of(town.cars[id]).status
    == "Parked 72 m from the door until 1:30 pm, and paid $2.25."
  town.pull_out(id, 12 * 1200 + 1800)
  expect Story.of(town.cars[id]).status == "Done, and going home."
}

test "a driver's card says that they're going back for a space, until the prices stop putting them off" {
  var downtown = Downtown()
  for block in [16, 17] { downtown.meters.paint(block, 800) }
  downtown.step(0, [visitor(Errand { ..shopping, tolerance: 1800 })])
  var statuses: List<Text> = []
  for now in 1..1200 {
    downtown.step(now, [])
    status = Story.of(downtown.town.cars[0]).status
    if statuses.last() != status { statuses.push(status) }
  }

  // The way back is along three more dear curbs, and then a free one.
  expect statuses[..7] == [
    "On the way.",
    "Going back for a space, after 4 blocks. Will give up at 30.",
    "Going back for a space, after 5 blocks. Will give up at 30.",
    "Going back for a space, after 6 blocks. Will give up at 30.",
    "Going back for a space, after 7 blocks. Will give up at 30.",
    "Going back for a space, after 8 blocks. Will give up at 30.",
    "Circling, after 8 blocks. Will give up at 30.",
  ]
}

test "a driver who goes home without parking gives the reason that the panel counts" {
  has_gardens = each(true, false)
  var downtown = Downtown()
  for block in 0..streets.block_count { downtown.meters.paint(block, 800) }
  for space in 0..streets.space_count { downtown.set_garden(space, has_gardens) }
  downtown.step(0, [visitor(shopping)])
  for now in 1..6000 {
    if downtown.town.searching() > 0 { downtown.step(now, []) }
  }

  status = Story.of(downtown.town.cars[0]).status
  if has_gardens {
    expect downtown.outcomes.gave_up == 1
    expect status == "Gave up, and is going home."
  } else {
    expect downtown.outcomes.priced_out == 1
    expect status == "Priced out, and going home."
  }
}

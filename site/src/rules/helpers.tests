// What the tests of the rules share: named blocks, and ready-made drivers, towns and plans.
import ./clock
import ./downtown { Downtown }
import ./driver { Driver, Errand }
import ./meters { Meters }
import ./plan { Charge, Plan }
import ./streets { Block, Junction, Lane, Space }
import ./study { Study }
import ./town { Car, CarId, Town }

// Blocks are numbered row by row, from the northwest corner.
pub const city_hall: Block = 8
pub const theater: Block = 12
pub const library: Block = 22
pub const market: Block = 25
pub const southwest_corner: Block = 28
pub const southeast_corner: Block = 34

// The page opens at 11:30.
pub fn at_opening() -> Study { Study(1, start: 23 * clock.ticks_per_hour / 2) }

// An hour and a half at the middle of block 17's north curb, with $3 to spend and a walk of 100 m.
pub const shopping = Errand {
  door: streets.space_at(17, :east, 3),
  minutes: 90,
  budget: 300,
  tolerance: 1000,
  patience: 30,
}

// This errand's driver can pay $1 an hour.
pub const thrifty = Errand { ..shopping, minutes: 60, budget: 100 }

// This driver comes from the west, along the street that the shop's door is on.
pub fn visitor(errand: Errand?, number: Int = 0) -> Driver {
  Driver {
    number,
    entrance: Lane { from: Junction { column: -1, row: 2 }, heading: :east },
    exit: Lane { from: Junction { column: 5, row: 0 }, heading: :north },
    errand,
  }
}

// These all reach the same entrance at once. Every second one has the errand.
pub fn crowd(size: Int, errand: Errand) -> List<Driver> {
  List.filled_by(
    size,
    k => visitor(if k % 2 == 0 { some(errand) } else { none }, number: 100_000 + k),
  )
}

// Lets in a shopper whose door is by this space, and drives them up to it, ready to park.
pub fn come_up_to(edit town: Town, space: Space) -> CarId {
  driver = Driver {
    ..visitor(Errand { ..shopping, door: space }),
    entrance: streets.lane_of(space),
  }

  id = town.admit(driver)
  while town.drive(id, streets.space_length, Meters()) != space {}
  id
}

// Lets one driver in, and returns their car as it was in each tick until it had gone.
pub fn story_of(edit downtown: Downtown, driver: Driver) -> List<Car> {
  var story = List<Car>()
  for now in 0..5 * clock.ticks_per_hour {
    downtown.step(now, if now == 0 { [driver].list() } else { [] })
    story.push(downtown.town.cars[0])
    if downtown.town.departed == 1 { break }
  }

  story
}

pub fn garden_town() -> Downtown {
  var downtown = Downtown()
  for space in 0..streets.space_count { downtown.set_garden(space, true) }
  downtown
}

// The same charge is on every block, and there are no gardens.
pub fn everywhere(charge: Charge) -> Plan {
  Plan { ..plan.left_alone, charges: List.filled(streets.block_count, charge) }
}

pub fn garden_plan() -> Plan {
  Plan { ..plan.left_alone, gardens: List.filled(streets.space_count, true) }
}

// Who is at the wheel, and what they came for.
import ./meters { Price }
import ./streets { Lane, Space }

pub type Minutes = Int where 1 <= it <= 24 * 60

// The door is beside the space `door`. `budget` is in cents, for the whole stay. `tolerance` is the
// longest walk that the driver will take, in decimeters, and `patience` is how many blocks they'll
// drive in all before they give up.
pub data Errand { door: Space, minutes: Minutes, budget: Size, tolerance: Size, patience: Size }

// A driver with no errand is only passing through. `number` tells one driver from another.
pub data Driver { number: Int, entrance: Lane, exit: Lane, errand: Errand? = none }
  where entrance.to().is_downtown()

pub fn Driver.has_errand(self) -> Bool { @errand is not none }

pub fn Driver.budget(self) -> Size { @errand?.budget else 0 }

// The whole stay is paid for in advance, and is rounded up to a cent.
pub fn Errand.fee(self, price: Price) -> Size {
  claim price * @minutes <= result * 60 < price * @minutes + 60

  (price * @minutes + 59) / 60
}

pub fn Errand.can_afford(self, price: Price) -> Bool { @fee(price) <= @budget }

pub fn Errand.walk_from(self, space: Space) -> Int {
  spec start = streets.point_of(space)
  spec end = streets.point_of(@door)
  spec street = streets.lane_of(@door)

  // Nobody walks through a block: from any other street, they come by one end of the door's.
  claim if streets.lane_of(space).middle() != street.middle() {
    any corner in [street.from.point(), street.to().point()] {
      result >= streets.distance(start, corner) + streets.distance(corner, end)
    }
  }

  streets.walk_between(space, @door)
}

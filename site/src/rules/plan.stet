// A plan is all that the user has set on the map. What an automatic price has reached is no part of
// it, so time alone never changes one.
import json { Json }
import ./downtown { Downtown }
import ./meters { LowestPrice, Meter, Percent, Price }
import ./streets { block_count, space_count }

pub type Charge = painted(Price) | automatic
pub Charge is Json

fn charge_of(meter: Meter) -> Charge {
  if meter.is_automatic { :automatic } else { :painted(meter.price) }
}

// There's a charge for each block, and `gardens` says of each space whether it's one. A plan that
// was saved before there was a lowest price is read as having it at Free.
pub data Plan {
  charges: List<Charge>,
  gardens: List<Bool>,
  target: Percent,
  lowest_price: LowestPrice = 0,
} where charges.size == block_count and gardens.size == space_count

pub Plan is Json

pub const left_alone = Plan {
  charges: List.filled(block_count, Charge.painted(0)),
  gardens: List.filled(space_count, false),
  target: 85,
  lowest_price: 0,
}

pub fn Plan.of(downtown: Downtown) -> Plan {
  claim result.is_on(downtown)

  Plan {
    charges: downtown.meters.blocks.map(charge_of),
    gardens: downtown.town.spots.map(spot => spot.is_garden),
    target: downtown.meters.target,
    lowest_price: downtown.meters.lowest_price,
  }
}

pub fn Plan.garden_count(self) -> Int { @gardens.count(is_garden => is_garden) }

pub spec fn Plan.is_on(self, downtown: Downtown) -> Bool {
  downtown.meters.target == @target
    and downtown.meters.lowest_price == @lowest_price
    and every block in 0..block_count {
      meter = downtown.meters.blocks[block]
      match @charges[block] {
        :painted(price) => meter == Meter { price, is_automatic: false }
        :automatic => meter.is_automatic
      }
    }
    and every space in 0..space_count { downtown.town.spots[space].is_garden == @gardens[space] }
}

pub fn Plan.put_on(self, edit downtown: Downtown) {
  claim @is_on(downtown) and Plan.of(downtown) == self

  // No car is moved, and nothing that has happened is forgotten.
  claim downtown.town.cars == (old downtown).town.cars
    and downtown.waiting == (old downtown).waiting
    and downtown.outcomes == (old downtown).outcomes
    and downtown.errands == (old downtown).errands
    and identical(downtown.history, (old downtown).history)

  // A block that stays automatic keeps its price, and one that becomes automatic starts at the
  // plan's lowest price.
  claim every block in 0..block_count {
    before = (old downtown).meters.blocks[block]
    if @charges[block] is :automatic {
      downtown.meters.price(block) == if before.is_automatic { before.price } else { @lowest_price }
    }
  }

  downtown.meters.target = @target
  downtown.meters.lowest_price = @lowest_price
  for block, charge in @charges {
    if charge is :painted(price) {
      downtown.meters.paint(block, price)
    } else if not downtown.meters.blocks[block].is_automatic {
      // `automate` would keep a painted price that's over the lowest, and that's no part of this
      // plan.
      downtown.meters.paint(block, 0)
      downtown.meters.automate(block)
    }
  }

  for space, is_garden in @gardens { downtown.set_garden(space, is_garden) }
}

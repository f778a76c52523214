// What each block charges, and how an automatic price finds its level. Money is in cents.
import ./streets { Block, block_count }

pub const top_price = 800
pub const price_step = 25

// An automatic price only falls once its block is this many points under the target, so that it can
// come to rest.
pub const slack = 15

// A price is for one hour.
pub type Price = Int where 0 <= it <= top_price
pub type Percent = Int where 0 <= it <= 100
pub type LowestPrice = Int where 0 <= it <= 200 and it % price_step == 0

pub data Meter { price: Price = 0, is_automatic: Bool = false }

// `spaces` counts a block's spaces that aren't gardens, and `taken` counts the cars in those.
pub data Occupancy { taken: Size, spaces: Size }

pub type Meters {
  pub readonly blocks: List<Meter>,
  pub target: Percent = 85,
  pub lowest_price: LowestPrice = 0,
} where blocks.size == block_count

pub fn Meters.new() -> Meters { Meters { blocks: List.filled(block_count, Meter {}) } }

pub fn Meters.price(self, block: Block) -> Price { @blocks[block].price }

// These blocks were automatic already when the lowest price was raised above them.
pub fn Meters.count_under_lowest(self) -> Int {
  @blocks.count(meter => meter.is_automatic and meter.price < @lowest_price)
}

// A painted price stays as it is until the block is painted again.
pub fn Meters.paint(edit self, block: Block, price: Price) {
  claim @blocks[block] == Meter { price, is_automatic: false }
  claim every other in 0..block_count { other == block or @blocks[other] == (old @blocks)[other] }
  claim @target == old @target and @lowest_price == old @lowest_price

  @blocks[block] = Meter { price }
}

// The price at which a block becomes automatic is a start, and not a rise.
pub spec fn automated(meter: Meter, lowest: LowestPrice) -> Meter {
  if meter.is_automatic { return meter }
  Meter { price: max(meter.price, lowest), is_automatic: true }
}

// This is the only way for a block to become automatic.
pub fn Meters.automate(edit self, block: Block) {
  spec before = (old @blocks)[block]

  claim @blocks[block] == automated(before, old @lowest_price)

  // No block starts under the lowest price, and none that's automatic already is lifted.
  claim before.is_automatic or @price(block) >= @lowest_price
  claim if before.is_automatic { @price(block) == before.price }

  claim every other in 0..block_count { other == block or @blocks[other] == (old @blocks)[other] }
  claim @target == old @target and @lowest_price == old @lowest_price

  if @blocks[block].is_automatic { return }
  @blocks[block] = Meter { price: max(@price(block), @lowest_price), is_automatic: true }
}

// Time alone changes nothing that the user has set: the target, the lowest price, which blocks are
// automatic, or any painted price.
pub spec fn keeps_settings(before: Meters, after: Meters) -> Bool {
  after.target == before.target
    and after.lowest_price == before.lowest_price
    and every block in 0..block_count {
      after.blocks[block].is_automatic == before.blocks[block].is_automatic
        and (before.blocks[block].is_automatic or after.price(block) == before.price(block))
    }
}

// No price has fallen to below the lowest price, whether it began above that or not.
pub spec fn respects_lowest_price(before: Meters, after: Meters) -> Bool {
  every block in 0..block_count {
    after.price(block) >= before.price(block) or after.price(block) >= before.lowest_price
  }
}

// This is the price that a review should leave.
pub spec fn reviewed_price(meter: Meter, target: Int, lowest: Int, occupancy: Occupancy) -> Int {
  if not meter.is_automatic { return meter.price }
  if occupancy.taken * 100 > target * occupancy.spaces { return min(meter.price + 25, 800) }
  if meter.price <= lowest { return meter.price }
  if occupancy.taken * 100 < (target - 15) * occupancy.spaces {
    return max(meter.price - 25, lowest)
  }

  meter.price
}

// Moves a block's price by one step, if it's automatic and its occupancy is off the target.
pub fn Meters.review(edit self, block: Block, occupancy: Occupancy) {
  spec before = (old @blocks)[block]
  spec is_over = occupancy.taken * 100 > (old @target) * occupancy.spaces
  spec is_under = occupancy.taken * 100 < (old @target - slack) * occupancy.spaces

  claim (@price(block) > before.price)
    == (before.is_automatic and is_over and before.price < top_price)
  claim (@price(block) < before.price)
    == (before.is_automatic and is_under and before.price > old @lowest_price)
  claim @price(block) == reviewed_price(before, old @target, old @lowest_price, occupancy)

  // Nobody comes back to a sudden jump, or pays more on a block that stood empty.
  claim (@price(block) - before.price).abs() <= 25
  claim if occupancy.taken == 0 { @price(block) <= before.price }

  claim respects_lowest_price(old self, self)
  claim @blocks[block].is_automatic == before.is_automatic
  claim @target == old @target and @lowest_price == old @lowest_price
  claim every other in 0..block_count { other == block or @blocks[other] == (old @blocks)[other] }

  meter = @blocks[block]
  if not meter.is_automatic { return }
  if occupancy.taken * 100 > @target * occupancy.spaces {
    @blocks[block].price = min(meter.price + price_step, top_price)
  } else if occupancy.taken * 100 < (@target - slack) * occupancy.spaces {
    // A price that's under the lowest isn't lifted to it, since only a full block's price may rise.
    if meter.price > @lowest_price {
      @blocks[block].price = max(meter.price - price_step, @lowest_price)
    }
  }
}

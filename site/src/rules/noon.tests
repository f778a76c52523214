// The midday rush, tick by tick, with a user who changes the map as it goes on.
import ./clock { Tick }
import ./demand { Demand }
import ./downtown { Downtown }
import ./driver { Driver }
import ./meters { Price }
import ./streets { Block }

pub type Change = paint(Block, Price) | automate(Block) | plant(Block) | pave(Block)

pub fn apply(edit downtown: Downtown, change: Change) {
  match change {
    :paint(block, price) => downtown.meters.paint(block, price)
    :automate(block) => downtown.meters.automate(block)
    :plant(block) | :pave(block) => {
      for space in block * 28..(block + 1) * 28 { downtown.set_garden(space, change is :plant(_)) }
    }
  }
}

// What the user does just before one tick, and who arrives in it.
pub data NoonTick { now: Tick, changes: List<Change>, arrivals: List<Driver> }

pub fn NoonTick.play(self, edit downtown: Downtown) {
  for change in @changes { apply(edit downtown, change) }
  downtown.step(@now, @arrivals)
}

// Returns the ticks of the usual traffic. Each minute begins with the next change, while they last.
pub fn from_noon(minutes: Int, changes: [Change], seed: Int) -> List<NoonTick> {
  var demand = Demand(seed), ticks = List<NoonTick>()
  for now in 12 * clock.ticks_per_hour
      ..12 * clock.ticks_per_hour + minutes * clock.ticks_per_minute {
    ticks.push(NoonTick { now, changes: [], arrivals: demand.arrivals(now) })
  }

  for minute in 0..min(minutes, changes.size) {
    ticks[minute * clock.ticks_per_minute].changes.push(changes[minute])
  }

  ticks
}

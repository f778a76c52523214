test "four right turns go once around a block" (block: Block, heading: Heading) {
  start = lane_around(block, heading)
  var lane = start
  for _ in 0..4 {
    lane = lane.turn(lane.heading.right())
    expect lane.block() == block
  }

  expect lane == start
}

test "a lap of a block passes each of its spaces once, in order" (block: Block) {
  var passed = List<Int>()
  for heading in Heading.all {
    for along in 0..pitch by 15 {
      if lane_around(block, heading).space_between(along, along + 15) is some(space) {
        passed.push(space)
      }
    }
  }

  expect passed == List.filled_by(28, k => block * 28 + k)
}

test "the outer side of the ring road has no spaces" {
  lane = Lane { from: Junction { column: 3, row: 0 }, heading: :west }
  expect lane.space_between(0, pitch) is none
}

test "every entrance leads from outside into downtown" {
  expect entrances.size == 28
  expect entrances.all(lane => not lane.from.is_downtown() and lane.to().is_downtown())
}

test "any curb can be reached from any lane, and the way there is one block more than the best turn's" {
  set_time_limit(2m)
  curbs = List.filled_by(space_count / 7, k => lane_of(k * 7))
  for lane in Set.of(curbs + curbs.map(Lane.opposite)) {
    turns = lane.onward().filter(next => next.to().is_downtown())
    for curb in curbs {
      rest = turns.map(next => next.blocks_to_nearest([curb])).min() else panic("there's a way on")
      expect lane.blocks_to_nearest([curb]) == if lane == curb { 0 } else { rest + 1 }
    }
  }
}

// The middle space of a curb is halfway between its junctions.
expect point_of(space_at(0, :east, 3)) == Point { x: 360, y: 0 }
expect point_of(space_at(8, :north, 3)) == Point { x: 720, y: 1080 }
expect distance(Point { x: 360, y: 0 }, Point { x: 720, y: 1080 }) == 1440

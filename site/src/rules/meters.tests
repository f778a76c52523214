fn price_after_review(start: Price, taken: Size, spaces: Size, lowest: LowestPrice = 0) -> Price {
  var meters = Meters()
  meters.target = 75
  meters.paint(3, start)
  meters.automate(3)
  meters.lowest_price = lowest
  meters.review(3, Occupancy { taken, spaces })
  meters.price(3)
}

test "an automatic price rises over the target, but not exactly on it" {
  expect price_after_review(100, 22, 28) == 125
  expect price_after_review(100, 21, 28) == 100
}

test "an automatic price falls only well under the target" {
  expect price_after_review(100, 17, 28) == 100
  expect price_after_review(100, 16, 28) == 75
}

test "an automatic price stops at nothing and at eight dollars" {
  expect price_after_review(10, 0, 28) == 0
  expect price_after_review(790, 28, 28) == 800
}

test "a quiet block's price goes down a step at a time, and rests at the lowest price" {
  expect price_after_review(200, 0, 28, lowest: 100) == 175
  expect price_after_review(each(125, 110, 100), 0, 28, lowest: 100) == 100
}

test "a price that's under the lowest falls no further, and rises only on a full block" {
  expect price_after_review(50, each(0, 17, 21), 28, lowest: 200) == 50
  expect price_after_review(50, 22, 28, lowest: 200) == 75
}

expect [-25, 0, 10, 25, 200, 225].filter_map(cents => LowestPrice.of(cents)) == [0, 25, 200]

test "a block that's all gardens keeps its price" { expect price_after_review(100, 0, 0) == 100 }

test "painting a price turns off the automatic one" {
  var meters = Meters()
  meters.automate(3)
  meters.paint(3, 200)
  meters.review(3, Occupancy { taken: 28, spaces: 28 })
  expect meters.price(3) == 200
}

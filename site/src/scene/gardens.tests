test "a garden only grows once its space is clear" {
  var spots = List.filled(streets.space_count, Spot {}), gardens = Gardens()
  spots[0] = Spot { is_garden: true }
  spots[1] = Spot { is_garden: true, car: 7 }
  gardens.grow(spots, 0.75)
  expect gardens.beds(spots).map(bed => bed.growth) == [0.5, 0]

  spots[1].car = none
  gardens.grow(spots, 60.0)
  expect gardens.beds(spots).map(bed => bed.growth) == [1, 1]
}

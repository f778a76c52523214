test "the latest reading is at the right edge, and a larger share is higher" {
  expect points([10.0, 40.0], 40) == "260.5,72.0 262.0,0.0"
  expect x_of(0, 181) == 0.0
}

expect (top_of([]), top_of([39.0, 12.0]), top_of([12.0, 41.0]), top_of([100.0]))
  == (40, 40, 60, 100)

expect labeled_hours(11 * 1200 + 600) == [6, 8, 10]
expect labeled_hours(11 * 1200 + 1190) == [8, 10]

const middle = Spot { x: 0, y: 0 }

test "two poles need 148 cm between them, in any direction" {
  expect have_lane_between(middle, Spot { x: 148, y: 0 })
  expect not have_lane_between(middle, Spot { x: 0, y: -147 })
  expect have_lane_between(middle, Spot { x: -105, y: 105 })
  expect not have_lane_between(middle, Spot { x: -104, y: 104 })
}

test "a pole keeps 92 cm from the rim" {
  expect has_lane_by_rim(Spot { x: 0, y: 448 })
  expect not has_lane_by_rim(Spot { x: -449, y: 0 })
  expect not has_lane_by_rim(Spot { x: 400, y: 400 })
}

test "a pole keeps 130 cm from the skater" {
  expect is_clear_of_skater(middle, Spot { x: 50, y: 120 })
  expect not is_clear_of_skater(middle, Spot { x: 50, y: 119 })
}

test "a point rounds to the nearest spot" {
  expect Spot.nearest(Point { x: 10.6, y: -3.4 }) == Spot { x: 11, y: -3 }
}

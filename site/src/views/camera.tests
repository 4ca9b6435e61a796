test "a pixel maps to the floor in a window that's too wide, or too tall" {
  wide = floor_under(Point { x: 550.0, y: 263.0 }, Point { x: 1000.0, y: 445.0 })
  expect pair(wide) == "100.0 100.0"
  tall = floor_under(Point { x: 250.0, y: 474.5 }, Point { x: 600.0, y: 1000.0 })
  expect pair(tall) == "-100.0 -100.0"
}

test "depth is shortened, and width isn't" {
  expect standing_at(Point { x: 100.0, y: -100.0 }) == "translate(100.0 -66.0)"
}

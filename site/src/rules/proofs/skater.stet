// The triangle inequality, carried from her position in floats to the poles' whole centimeters.
part of skater

proof fn rings_that_share_a_point_are_close(she: Skater, a: Spot, b: Spot) {
  require is_on_stage(she.position)
  require not (she.squared_distance_to(a).sqrt() > 56.0)
  require not (she.squared_distance_to(b).sqrt() > 56.0)

  claim (a.x - b.x) * (a.x - b.x) + (a.y - b.y) * (a.y - b.y) < 148 * 148

  prove she.position.x.abs() <= 530.0 and she.position.y.abs() <= 530.0

  spec to_a = Point { x: F64(a.x) - she.position.x, y: F64(a.y) - she.position.y }
  spec to_b = Point { x: F64(b.x) - she.position.x, y: F64(b.y) - she.position.y }
  third_side_is_short(to_a, to_b, Point { x: F64(a.x - b.x), y: F64(a.y - b.y) })
  squares_are_exact(a.x - b.x, a.y - b.y)
}

proof fn third_side_is_short(a: Point, b: Point, side: Point) {
  require a.x.abs() <= 1100.0, a.y.abs() <= 1100.0, b.x.abs() <= 1100.0, b.y.abs() <= 1100.0
  require a.x * a.x + a.y * a.y <= 3200.0, b.x * b.x + b.y * b.y <= 3200.0
  require (a.x - b.x - side.x).abs() <= 0.001, (a.y - b.y - side.y).abs() <= 0.001

  claim side.x * side.x + side.y * side.y <= 14_000.0

  prove (a.x - b.x) * (a.x - b.x) + (a.y - b.y) * (a.y - b.y) <= 13_000.0
}

proof fn squares_are_exact(x: Int, y: Int) {
  require -1080 <= x <= 1080, -1080 <= y <= 1080
  require F64(x) * F64(x) + F64(y) * F64(y) <= 14_000.0

  claim x * x + y * y <= 14_000

  sum_is_exact(F64(x) * F64(x), F64(y) * F64(y), x * x, y * y)
}

proof fn sum_is_exact(p: F64, q: F64, a: Int, b: Int) {
  require 0 <= a <= 2_000_000, 0 <= b <= 2_000_000
  require p == F64(a), q == F64(b), p + q <= 14_000.0

  claim a + b <= 14_000
}

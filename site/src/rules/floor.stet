// The stage's round floor, and where there's room on it. Distances are in centimeters from its
// middle, with y pointing toward the audience.
import vectors { Vec2 }

pub const radius = 540

// She brushes a pole when she passes within this distance of it. The page draws that as a ring.
pub const reach = 56

// The clear floor that's kept between one ring and the next, and between a ring and the rim.
pub const lane = 36

// How far she has to be from a pole as it goes up, which leaves her time to pick a side.
pub const warning_distance = 130

pub type Point = Vec2<F64>

// Poles stand on whole centimeters, so that the rule about room has no rounding in it.
pub type Coordinate = Int where -radius <= it <= radius
pub data Spot { x: Coordinate, y: Coordinate }

pub fn Spot.point(self) -> Point { Point { x: F64(@x), y: F64(@y) } }

pub fn Spot.nearest(point: Point) -> Spot {
  claim if point.x.abs() <= 540.0 { (F64(result.x) - point.x).abs() <= 0.501 }
  claim if point.y.abs() <= 540.0 { (F64(result.y) - point.y).abs() <= 0.501 }

  Spot {
    x: point.x.round().to_int_clamped(-radius, radius),
    y: point.y.round().to_int_clamped(-radius, radius),
  }
}

// The point one centimeter from the middle, at an angle in radians clockwise from the x axis.
pub fn direction(angle: F64) -> Point { Point { x: angle.cos(), y: angle.sin() } }

pub fn angle_of(offset: Point) -> F64 { offset.y.atan2(offset.x) }

fn squared_distance(a: Spot, b: Spot) -> Int {
  (a.x - b.x) * (a.x - b.x) + (a.y - b.y) * (a.y - b.y)
}

// Whether she can skate between poles at these two spots without brushing either.
pub fn have_lane_between(a: Spot, b: Spot) -> Bool {
  claim result == ((a.x - b.x) * (a.x - b.x) + (a.y - b.y) * (a.y - b.y) >= 148 * 148)

  gap = reach + lane + reach
  squared_distance(a, b) >= gap * gap
}

// Whether she can skate between a pole at this spot and the rim without brushing it.
pub fn has_lane_by_rim(spot: Spot) -> Bool {
  claim result == (spot.x * spot.x + spot.y * spot.y <= 448 * 448)

  farthest = radius - lane - reach
  squared_distance(spot, Spot { x: 0, y: 0 }) <= farthest * farthest
}

pub fn is_clear_of_skater(spot: Spot, skater: Spot) -> Bool {
  spec dx = spot.x - skater.x
  spec dy = spot.y - skater.y
  claim result == (dx * dx + dy * dy >= 130 * 130)

  squared_distance(spot, skater) >= warning_distance * warning_distance
}

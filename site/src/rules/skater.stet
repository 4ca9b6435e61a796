// How the skater moves, a tick at a time. Angles are in radians, and clockwise is positive.
import math { pi, tau }
import ./floor { Point, Spot }
import ./pass { Side, Speed }
import ./plate { Sighting }

part proofs/skater

pub const ticks_per_second = 60

// What each tick adds to her speed as she strokes, or takes from it as she swings.
const stroke = 13
const hook_friction = 5

const sharpest_turn = 3.6 / F64(ticks_per_second)
const rim_turn = 7.0 / F64(ticks_per_second)
const rim_lookahead = 60.0
pub const farthest = F64(floor.radius) - 14.0

const shoulder_width = 13.0
const hook_length = 34.0

// A pass is over only this far outside the ring, so that wavering on its edge doesn't count twice.
const leaving_margin = 14.0

pub data Hook { pole: Spot, side: Side }

pub data Skater {
  position: Point,
  heading: F64,
  speed: Speed,
  hook: Hook? = none,
  // How hard she's carving, from -1 for left to 1 for right. It lags a little behind the steering.
  lean: F64 = 0.0,
}

pub fn Skater.forward(self) -> Point { floor.direction(@heading) }

// How far she goes in a tick, in centimeters.
pub fn Skater.stride(self) -> F64 { F64(@speed) / 10.0 / F64(ticks_per_second) }

// The angle from her heading to a point, from -pi to pi.
pub fn Skater.bearing_of(self, point: Point) -> F64 {
  (floor.angle_of(point - @position) - @heading + pi).floor_mod(tau) - pi
}

// The steering that takes her to a point, which eases off as she comes to face it.
pub fn Skater.turn_toward(self, point: Point) -> F64 { (@bearing_of(point) * 3.0).clamp(-1.0, 1.0) }

fn Skater.side_of(self, point: Point) -> Side {
  if @forward().cross(point - @position) >= 0.0 { :right } else { :left }
}

// The square of her distance from a spot.
pub spec fn Skater.squared_distance_to(self, spot: Spot) -> F64 {
  dx = F64(spot.x) - @position.x
  dy = F64(spot.y) - @position.y
  dx * dx + dy * dy
}

// The stage's radius is 540 cm, so this leaves room for her shoulder.
pub spec fn is_on_stage(point: Point) -> Bool { point.length() <= 527.0 }

// She's alongside a pole once she's inside its ring and no longer getting closer.
pub fn Skater.sight(self, pole: Spot) -> Sighting {
  spec distance = @squared_distance_to(pole).sqrt()
  claim (result == :far) == (distance > 70.0)
  claim if distance > 56.0 { result is not :alongside(_) }

  offset = pole.point() - @position
  if offset.length() > F64(floor.reach) + leaving_margin { return :far }
  if offset.length() > F64(floor.reach) or offset.dot(@forward()) > 0.0 { return :near }
  :alongside(@side_of(pole.point()))
}

// The lane between two rings means that she's never in both.
pub proof fn is_alongside_one_pole_at_most(she: Skater, a: Spot, b: Spot) {
  require is_on_stage(she.position), floor.have_lane_between(a, b)
  require she.sight(a) is :alongside(_)

  claim she.sight(b) is not :alongside(_)

  if she.sight(b) is :alongside(_) { rings_that_share_a_point_are_close(she, a, b) }
}

// Moves her on by a tick. `turn` runs from -1 for hard left to 1 for hard right.
pub fn Skater.advance(edit self, turn: F64, top_speed: Speed) {
  claim is_on_stage(@position)

  // She only gets speed back by stroking, and never goes faster than the bill allows.
  claim @speed <= old @speed + 13
    and (old @speed > top_speed or old @speed - 5 <= @speed <= top_speed)
  claim @hook == old @hook

  steered = if turn.is_nan() { 0.0 } else { turn.clamp(-1.0, 1.0) }
  if @hook is some(hook) { @swing(copy hook) } else { @carve(steered, top_speed) }
  @position = stopped_by_rim(@position)
}

fn stopped_by_rim(point: Point) -> Point {
  // She moves a few centimeters in a tick, so only a bug could break this.
  require point.x.abs() <= 1e6, point.y.abs() <= 1e6

  claim is_on_stage(result)

  if point.length() <= farthest { point } else { point.normalize_or_zero() * farthest }
}

fn Skater.carve(edit self, turn: F64, top_speed: Speed) {
  // She takes the rim like a banked track, whichever way she's being steered.
  is_at_rim = (@position + @forward() * rim_lookahead).length() > farthest
  carve = if is_at_rim { @side_of(Point.zero()).clockwise } else { turn }
  @heading += carve * (if is_at_rim { rim_turn } else { sharpest_turn })
  @lean_into(carve)

  // She can only stroke properly on the straight.
  @speed = min(@speed + (if carve.abs() > 0.7 { stroke / 2 } else { stroke }), top_speed)
  @position += @forward() * @stride()
}

fn Skater.swing(edit self, hook: Hook) {
  offset = @position - hook.pole.point()
  radius = offset.length() + (hook_length - offset.length()) * 0.1
  angle = floor.angle_of(offset) + hook.side.clockwise * @stride() / radius
  @position = hook.pole.point() + floor.direction(angle) * radius
  @heading = angle + hook.side.clockwise * pi / 2.0
  @speed = max(@speed - hook_friction, pass.slowest)
  @lean_into(hook.side.clockwise)
}

fn Skater.lean_into(edit self, carve: F64) { @lean += (carve - @lean) * 0.15 }

// If she's about to run into a pole, she twists just far enough to slip past it.
pub fn Skater.dodge(edit self, pole: Spot) {
  offset = pole.point() - @position
  is_close_ahead = offset.length() < 2.0 * shoulder_width and offset.dot(@forward()) > 0.0
  if not is_close_ahead or @forward().cross(offset).abs() >= shoulder_width { return }
  twist = min(shoulder_width / offset.length(), 1.0).asin()
  @heading = floor.angle_of(offset) - @side_of(pole.point()).clockwise * twist
}

// The understudy skates the act by herself, with the same steering that a player has. She plays
// behind the title, and shows in the tests that each bill can be won.
import ./act { Act, Steering }
import ./floor { Point }
import ./pass { Side }
import ./plate { Plate }
import ./skater { Skater }

// Her numbers were tuned together, over many thousands of stages. Changing any of them changes what
// she earns, and may lose a plate on some stage. Distances are in centimeters.

// She aims to pass this far from a pole.
const berth = 34.0
const lookahead = 150.0
const foresight_ticks = 20

// A pole that's less than this far ahead is too close to steer round.
const too_close = 20.0

// With no plate to go to, she carves gently to the right.
const idle_turn = 0.4

// The circle that she reckons to turn in, and a wider one that she can manage even at top speed.
const usual_turn_diameter = 150.0
const widest_turn_diameter = 190.0

// This is about a right angle. A point that's farther behind her counts as being straight abeam.
const abeam_radians = 1.6

// She goes to the plate that she's least reluctant to. Reluctance is counted as a distance, and
// these say what else is worth one: turning to face it, having to come round again, and its star.
const reluctance_per_radian = 90.0
const reluctance_to_go_round = 700.0
const reluctance_if_starred = 220.0

// Each time that a plate loses this much spin, it seems a centimeter nearer.
const spin_per_centimeter = 110.0

// She'll go well out of her way for a plate that has less spin than this. What it loses from there
// on is counted a second time, at a steeper rate.
const alarming_spin = 40_000
const alarm_spin_per_centimeter = 50.0

// A plate with less than this is about to fall.
const desperate_spin = 15_000

pub fn steering(act: Act) -> Steering {
  target = most_pressing(act) else return Steering { turn: idle_turn }
  next = first_in_the_way(act, target) else target
  point = aim(act.skater, next)

  // She won't leave a plate that's about to fall, and could circle it until it did. So she runs on
  // until she has room to turn, even at top speed.
  needs_room =
    next.spin < desperate_spin and is_inside_turn(act.skater, point, widest_turn_diameter)
  wanted = if needs_room { 0.0 } else { act.skater.turn_toward(point) }
  Steering { turn: [wanted, 1.0, -1.0].first_where(turn => is_safe(act, turn)) else wanted }
}

// Whether she could hold this turn for a moment, and pass no plate on its wrong side.
fn is_safe(act: Act, turn: F64) -> Bool {
  for plate in act.plates.spinning {
    distance = (plate.spot.point() - act.skater.position).length()
    if plate.is_counted or distance > lookahead { continue }
    if side_passed(act, turn, plate) is some(side) and side != plate.side { return false }
  }

  true
}

fn side_passed(act: Act, turn: F64, plate: Plate) -> Side? {
  var imagined = copy act.skater
  for _ in 0..foresight_ticks {
    imagined.dodge(plate.spot)
    imagined.advance(turn, act.bill.top_speed)
    if imagined.sight(plate.spot) is :alongside(side) { return side }
  }

  none
}

fn most_pressing(act: Act) -> read Plate? {
  act.plates.spinning.min_by(plate => reluctance(act, plate))
}

// She likes a plate that's close, ahead of her, running down and without a star.
fn reluctance(act: Act, plate: Plate) -> Int {
  point = aim(act.skater, plate)
  distance = (point - act.skater.position).length()
  bearing = act.skater.bearing_of(point).abs()

  must_go_round = plate.is_counted or is_inside_turn(act.skater, point, usual_turn_diameter)
  turning = bearing * reluctance_per_radian
  detour = if must_go_round { reluctance_to_go_round } else { 0.0 }
  repeat = if act.figures.has_star(plate) { reluctance_if_starred } else { 0.0 }
  ease = F64(plate.spin) / spin_per_centimeter
  alarm = F64(max(alarming_spin - plate.spin, 0)) / alarm_spin_per_centimeter
  (distance + turning + detour + repeat + ease - alarm).to_int_clamped()
}

// She can't reach a point inside her own turning circle without going round again.
fn is_inside_turn(performer: Skater, point: Point, diameter: F64) -> Bool {
  bearing = performer.bearing_of(point).abs()
  (point - performer.position).length() < diameter * min(bearing, abeam_radians).sin()
}

// A pole that she's about to pass anyway had better be passed on the correct side.
fn first_in_the_way(act: Act, target: Plate) -> Plate? {
  way = aim(act.skater, target) - act.skater.position
  along = way.normalize_or_zero()
  act.plates.spinning.first_where(plate => {
    offset = plate.spot.point() - act.skater.position
    is_ahead = too_close < offset.dot(along) < min(lookahead, way.length())
    is_ahead and not plate.is_counted and along.cross(offset).abs() < F64(floor.reach)
  })
}

// The point beside a pole that puts it on the correct side of her.
fn aim(performer: Skater, plate: Plate) -> Point {
  toward = (plate.spot.point() - performer.position).normalize_or_zero()
  plate.spot.point() + Point { x: toward.y, y: -toward.x } * plate.side.clockwise * berth
}

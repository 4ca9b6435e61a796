// The understudy skates the act by herself, with the same steering that a player has. She plays
// behind the title, and shows in the tests that each bill can be won.
import ./act { Act, Steering }
import ./floor { Point }
import ./pass { Side }
import ./plate { Plate }
import ./skater { Skater }

// She aims to pass this far from a pole.
const berth = 34.0
const lookahead = 150.0
const foresight_ticks = 20

// She'll go well out of her way for a plate that has less spin than this.
const alarming_spin = 40_000
const desperate_spin = 15_000

pub fn steering(act: Act) -> Steering {
  target = most_pressing(act) else return Steering { turn: 0.4 }
  next = first_in_the_way(act, target) else target
  point = aim(act.skater, next)

  // She won't leave a plate that's about to fall, and could circle it until it did. So she runs on
  // until she has room to turn, even at top speed.
  needs_room = next.spin < desperate_spin and is_inside_turn(act.skater, point, 190.0)
  wanted = if needs_room { 0.0 } else { act.skater.turn_toward(point) }
  Steering { turn: [wanted, 1.0, -1.0].first_where(turn => is_safe(act, turn)) else wanted }
}

// Whether she could hold this turn for a moment, and pass no plate on its wrong side.
fn is_safe(act: Act, turn: F64) -> Bool {
  for plate in act.plates.spinning {
    distance = (plate.spot.point() - act.skater.position).length()
    if plate.is_counted or distance > lookahead { continue }
    if side_passed(act, turn, plate) is some(side) and side != plate.side { return false }
  }

  true
}

fn side_passed(act: Act, turn: F64, plate: Plate) -> Side? {
  var imagined = copy act.skater
  for _ in 0..foresight_ticks {
    imagined.dodge(plate.spot)
    imagined.advance(turn, act.bill.top_speed)
    if imagined.sight(plate.spot) is :alongside(side) { return side }
  }

  none
}

fn most_pressing(act: Act) -> read Plate? {
  act.plates.spinning.min_by(plate => reluctance(act, plate))
}

// She likes a plate that's close, ahead of her, running down and without a star.
fn reluctance(act: Act, plate: Plate) -> Int {
  point = aim(act.skater, plate)
  distance = (point - act.skater.position).length()
  bearing = act.skater.bearing_of(point).abs()

  detour = if plate.is_counted or is_inside_turn(act.skater, point, 150.0) { 700.0 } else { 0.0 }
  repeat = if act.figures.has_star(plate) { 220.0 } else { 0.0 }
  alarm = F64(max(alarming_spin - plate.spin, 0)) / 50.0
  (distance + bearing * 90.0 + detour + repeat + F64(plate.spin) / 110.0 - alarm).to_int_clamped()
}

// She can't reach a point inside her own turning circle without going round again.
fn is_inside_turn(performer: Skater, point: Point, diameter: F64) -> Bool {
  bearing = performer.bearing_of(point).abs()
  (point - performer.position).length() < diameter * min(bearing, 1.6).sin()
}

// A pole that she's about to pass anyway had better be passed on the correct side.
fn first_in_the_way(act: Act, target: Plate) -> Plate? {
  way = aim(act.skater, target) - act.skater.position
  along = way.normalize_or_zero()
  act.plates.spinning.first_where(plate => {
    offset = plate.spot.point() - act.skater.position
    is_ahead = 20.0 < offset.dot(along) < min(lookahead, way.length())
    is_ahead and not plate.is_counted and along.cross(offset).abs() < F64(floor.reach)
  })
}

// The point beside a pole that puts it on the correct side of her.
fn aim(performer: Skater, plate: Plate) -> Point {
  toward = (plate.spot.point() - performer.position).normalize_or_zero()
  plate.spot.point() + Point { x: toward.y, y: -toward.x } * plate.side.clockwise * berth
}

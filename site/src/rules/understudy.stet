// The understudy skates the act by herself, with the same steering that a player has. She plays
// behind the title, and shows in the tests that each bill can be won.
import ./act { Act, Steering }
import ./plate { Plate }
import ./skater { Skater }
import ./stage { Point }

// She aims to pass this far from a pole.
const berth = 34.0
const lookahead = 150.0

pub fn steering(show: Act) -> Steering {
  target = most_pressing(show) else return Steering { turn: 0.4 }
  next = first_in_the_way(show, target) else target
  Steering { turn: show.skater.turn_toward(aim(show.skater, next)) }
}

fn most_pressing(show: Act) -> read Plate? {
  show.plates.spinning.min_by(plate => reluctance(show, plate))
}

// She likes a plate that's close, ahead of her, running down and not yet in her figure.
fn reluctance(show: Act, plate: Plate) -> Int {
  point = aim(show.skater, plate)
  distance = (point - show.skater.position).length()
  bearing = show.skater.bearing_of(point).abs()

  // She can't reach a point inside her own turning circle without going round again.
  detour = if plate.is_counted or distance < 150.0 * min(bearing, 1.6).sin() { 700.0 } else { 0.0 }
  repeat = if show.figures.includes(plate) { 220.0 } else { 0.0 }
  (distance + bearing * 90.0 + detour + repeat + F64(plate.spin) / 110.0).to_int_clamped()
}

// A pole that she's about to pass anyway had better be passed on the correct side.
fn first_in_the_way(show: Act, target: Plate) -> Plate? {
  way = aim(show.skater, target) - show.skater.position
  along = way.normalize_or_zero()
  show.plates.spinning.first_where(plate => {
    offset = plate.spot.point() - show.skater.position
    is_ahead = 20.0 < offset.dot(along) < min(lookahead, way.length())
    is_ahead and not plate.is_counted and along.cross(offset).abs() < F64(stage.reach)
  })
}

// The point beside a pole that puts it on the correct side of her.
fn aim(performer: Skater, plate: Plate) -> Point {
  toward = (plate.spot.point() - performer.position).normalize_or_zero()
  plate.spot.point() + Point { x: toward.y, y: -toward.x } * plate.side.clockwise * berth
}

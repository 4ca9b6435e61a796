// Whole acts, skated in all sorts of ways, and judged from outside by where she's seen to go.
import ./act { Act, Bill, Steering }
import ./plate { Plate }
import ./stage { Point }
import ./understudy

type Aim =
  | carve(turn: i8)
  | like_the_understudy
  | at_the_nearest_pole(miss: i8)
  | round_the_newest_pole(is_clockwise: Bool)
  | at_the_rim

// She keeps a move up for as little as a tick, or for about four seconds.
data Move { aim: Aim, wants_hook: Bool, extra_ticks: u8 }

fn distance_to(plate: Plate, point: Point) -> F64 { (plate.spot.point() - point).length() }

// Steers for a point that's `miss` to one side of a pole.
fn turn_past(show: Act, plate: Plate?, miss: F64) -> F64 {
  pole = plate?.spot.point() else Point.zero()
  toward = (pole - show.skater.position).normalize_or_zero()
  show.skater.turn_toward(pole + Point { x: toward.y, y: -toward.x } * miss)
}

fn steering_for(move: Move, show: Act) -> Steering {
  here = show.skater.position
  turn = match move.aim {
    :carve(turn) => F64(turn) / 50.0
    :like_the_understudy => understudy.steering(show).turn
    :at_the_nearest_pole(miss) => {
      nearest = show.plates.spinning.min_by(plate => distance_to(plate, here).to_int_clamped())
      turn_past(show, nearest, F64(miss) / 2.0)
    }
    :round_the_newest_pole(is_clockwise) => {
      turn_past(show, show.plates.spinning.last(), if is_clockwise { 50.0 } else { -50.0 })
    }
    :at_the_rim => show.skater.turn_toward(here * 2.0)
  }

  Steering { turn, wants_hook: move.wants_hook }
}

// A move for each tick, to be repeated until the curtain. It ends with three that reach the
// outermost pole, hook it and leave, so that even an empty routine has passes, hooks and dodges.
fn ticks_of(routine: [Move]) -> List<Move> {
  ending = [
    Move { aim: :round_the_newest_pole(true), wants_hook: true, extra_ticks: 200 },
    Move { aim: :at_the_rim, wants_hook: false, extra_ticks: 60 },
    Move { aim: :at_the_nearest_pole(0), wants_hook: false, extra_ticks: 120 },
  ]
  (routine + ending).flat_map(move => List.filled(Int(move.extra_ticks) + 1, move))
}

test "among poles, hooked or not, she keeps moving, never jumps, and hits no pole or rim" (
  bill: Bill,
  seed: Int,
  routine: List<Move>,
) {
  set_time_limit(2m)
  var show = Act(bill, seed)
  moves = ticks_of(routine)
  while not show.is_over() {
    was = show.skater.position
    _ = show.advance(steering_for(moves[show.ticks % moves.size], show))
    here = show.skater.position

    // A tick is 1.67 cm at her slowest, and 5.67 at her fastest. A hook also pulls her in a little.
    expect 1.6 < (here - was).length() < 6.1
    expect show.plates.spinning.all(plate => distance_to(plate, here) > 10.0)

    // The rim would stop her dead at 526 cm, but she has always turned before that.
    expect here.length() < 525.0
  }
}

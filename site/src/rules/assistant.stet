// The assistant, who walks on with each new plate. He only proposes a spot: `Plates.raise` decides.
import math { pi, tau }
import random
import ./floor { Point, Spot }
import ./pass { Side }
import ./plate { Plate }
import ./plates { Plates }
import ./skater { ticks_per_second }

const stride = 250.0 / F64(ticks_per_second)
const rest_ticks = 3 * ticks_per_second
const patience_ticks = 3 * ticks_per_second

// He rests just off the stage, and stands beside a pole to raise it.
const resting_radius = F64(floor.radius) + 14.0
const elbow_room = Point { x: -24.0, y: -2.0 }

const golden_angle = pi * (3.0 - 5.0.sqrt())
const mark_spacing = 101.0

// A place for a pole, and the side that its plate will want.
pub data Mark { spot: Spot, side: Side }

pub type Errand = resting(ticks_left: Int) | carrying(mark: Mark, ticks_waited: Int)

pub type Assistant {
  marks: List<Mark>,
  pub readonly position: Point = Point { x: 0.0, y: -resting_radius },
  pub readonly errand: Errand = :resting(rest_ticks),
  pub readonly is_walking: Bool = false,
}
  // His twenty marks run outward from the middle, and he never chalks them again.
  claim @marks.size == 20
  claim every later in 0..@marks.size {
    every earlier in 0..later { remoteness(@marks[earlier]) <= remoteness(@marks[later]) }
  }
  claim every method { @marks == old @marks }

  // He only ever takes a pole to one of them.
  claim if @errand is :carrying(mark, _) { @marks.has(mark) }

// The square of a mark's distance from the middle.
spec fn remoteness(mark: Mark) -> Int { mark.spot.x * mark.spot.x + mark.spot.y * mark.spot.y }

// Whether a waiting plate could go up at a mark, leaving aside the one that he has given up on.
spec fn is_open(mark: Mark, set: Plates, given_up: Spot?) -> Bool {
  set.waiting > 0 and mark.spot != given_up and set.has_room_at(mark.spot)
}

spec fn Assistant.has_open_mark(self, set: Plates, given_up: Spot?) -> Bool {
  any mark in @marks { is_open(mark, set, given_up) }
}

spec fn Assistant.sets_off_for_innermost(self, set: Plates, given_up: Spot?) -> Bool {
  @errand is :carrying(mark, 0) and @is_innermost_open(mark, set, given_up)
}

spec fn Assistant.is_innermost_open(self, mark: Mark, set: Plates, given_up: Spot?) -> Bool {
  @marks.has(mark)
    and is_open(mark, set, given_up)
    and (every other in @marks {
      if is_open(other, set, given_up) { remoteness(mark) <= remoteness(other) }
    })
}

// He chalks twenty marks like the seeds of a sunflower, which spiral outward and never crowd. So
// each new pole is a little farther out, and her figure has to grow. The stage's number decides
// which way the spiral faces and turns, and each plate's side.
pub fn Assistant.new(stage: Int) -> Assistant {
  var rng = random.new(stage), marks = List<Mark>()
  first_angle = rng.float() * tau
  twist = if rng.chance(0.5) { golden_angle } else { -golden_angle }
  for n in 0..plates.total {
    point = floor.direction(first_angle + twist * F64(n)) * mark_spacing * (F64(n) + 0.5).sqrt()
    marks.push(Mark {
      spot: Spot.nearest(point),
      side: if rng.chance(0.5) { :left } else { :right },
    })
  }

  // They're in this order already, but a proof can't follow sines and cosines.
  marks.sort_by(mark => mark.spot.x * mark.spot.x + mark.spot.y * mark.spot.y)
  Assistant { marks }
}

// The innermost mark that has room, which may be one where a plate has fallen.
pub fn Assistant.free_mark(self, set: Plates, other_than: Spot? = none) -> Mark? {
  claim (result is not none) == @has_open_mark(set, other_than)
  claim if result is some(mark) { @is_innermost_open(mark, set, other_than) }

  if set.waiting == 0 { return none }
  @marks.first_where(mark => mark.spot != other_than and set.has_room_at(mark.spot))
}

// The pole goes up as soon as he's at its place, there's room, and she's 130 cm away. This is the
// plate that's then on it, if he has spent a tick on `errand`.
pub spec fn Assistant.due_plate(
  self,
  errand: Errand,
  standing: [Plate],
  waiting: Int,
  she: Spot,
) -> Plate? {
  :carrying(mark, _) = errand else return none
  has_room = floor.has_lane_by_rim(mark.spot)
    and (every plate in standing { floor.have_lane_between(plate.spot, mark.spot) })
  if @is_walking or waiting == 0 or not has_room or not floor.is_clear_of_skater(mark.spot, she) {
    return none
  }

  Plate { number: 21 - waiting, spot: mark.spot, side: mark.side, spin: 70_000 }
}

// He rests for three seconds after each plate, and gives each place three seconds.
pub spec fn Assistant.has_gone_on_from(
  self,
  errand: Errand,
  set: Plates,
  has_raised: Bool,
) -> Bool {
  match errand {
    :resting(ticks_left) if ticks_left > 0 => @errand == :resting(ticks_left - 1)
    :resting(_) if @has_open_mark(set, none) => @sets_off_for_innermost(set, none)
    :resting(_) => @errand == errand
    :carrying(_, _) if @is_walking => @errand == errand
    :carrying(_, _) if has_raised => @errand == :resting(3 * 60)
    :carrying(mark, waited) if waited >= 3 * 60 and @has_open_mark(set, mark.spot) => {
      @sets_off_for_innermost(set, mark.spot)
    }
    :carrying(mark, waited) => @errand == :carrying(mark, waited + 1)
  }
}

// Gets on with his errand for a tick. Returns true if he has just put a plate up.
pub fn Assistant.advance(edit self, edit set: Plates, skater_spot: Spot) -> Bool {
  claim match @due_plate(old @errand, old set.spinning, old set.waiting, skater_spot) {
    some(plate) =>
      result and set.spinning == old set.spinning + [plate] and set.broken == old set.broken
    none => not result and identical(set, old set)
  }

  claim @has_gone_on_from(old @errand, set, result)

  match copy @errand {
    :resting(ticks_left) => {
      @walk_to(@position.normalize_or_zero() * resting_radius)
      if ticks_left > 0 {
        @errand = :resting(ticks_left - 1)
      } else if @free_mark(set) is some(mark) {
        @errand = :carrying(mark, 0)
      }

      false
    }
    :carrying(mark, ticks_waited) => {
      @walk_to(mark.spot.point() + elbow_room)
      if @is_walking { return false }
      if set.raise(mark.spot, mark.side, skater_spot) {
        @errand = :resting(rest_ticks)
        return true
      }

      // She's in the way. He holds the pole for her to go by, but she may be circling him.
      if ticks_waited >= patience_ticks and @free_mark(set, other_than: mark.spot) is some(other) {
        @errand = :carrying(other, 0)
      } else {
        @errand = :carrying(mark, ticks_waited + 1)
      }

      false
    }
  }
}

fn Assistant.walk_to(edit self, goal: Point) {
  way = goal - @position
  @is_walking = way.length() > stride
  @position = if @is_walking { @position + way.normalize_or_zero() * stride } else { goal }
}

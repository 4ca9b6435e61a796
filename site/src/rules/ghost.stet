// An act as it was skated: where she was at each tick, and what applause she had. It's a record,
// and not her steering played again, so no later change to the rules can send it astray.
import json { Json }
import math { tau }
import ./act { Act }
import ./booking { Booking }
import ./floor { Coordinate, Spot }
import ./pass { Speed }
import ./skater { Skater }

pub type Applause = Int where it >= 0

// A pose is two bytes each for x and y, and one each for her heading and speed. So twenty of the
// longest acts take a third of what a browser will keep.
const pose_size = 6
const headings = 256
const speed_step = 10

// From this tick on she had this much applause, leaving out the curtain bonus.
data Cheer { tick: Int, applause: Applause }
Cheer is Json

pub type Ghost {
  pub readonly booking: Booking,
  // All of her applause, with the curtain bonus once the act is over.
  pub readonly score: Applause,
  poses: List<u8>,
  cheers: List<Cheer>,
}
  claim @poses.size % pose_size == 0
  claim every cheer in @cheers { cheer.tick < @poses.size / pose_size }

pub Ghost is Json { is_saved = true }

// A ghost of the moment before the first tick.
pub fn Ghost.new(booking: Booking) -> Ghost {
  var ghost = Ghost { booking, score: 0, poses: [], cheers: [] }
  ghost.follow(booking.opening())
  ghost
}

// There's one before the first tick, and one after each.
pub fn Ghost.moments(self) -> Int { @poses.size / pose_size }

// Adds the tick that has just been played.
pub fn Ghost.follow(edit self, act: Act) {
  require act.ticks == @moments()

  claim @moments() == act.ticks + 1 and @booking == old @booking and @score == act.applause()

  // It's within a centimeter of her each way, with exactly her applause, which then stands.
  claim @skater_at(act.ticks) is some(drawn)
    and (drawn.position.x - act.skater.position.x).abs() <= 1.0
    and (drawn.position.y - act.skater.position.y).abs() <= 1.0
  claim every tick: Int {
    if tick >= act.ticks { @applause_at(tick) == act.figures.applause }
  }

  // No earlier moment changes.
  claim every tick in 0..act.ticks {
    identical(@skater_at(tick), (old self).skater_at(tick))
      and @applause_at(tick) == (old self).applause_at(tick)
  }

  if act.figures.applause != @applause_at(act.ticks) {
    @cheers.push(Cheer { tick: act.ticks, applause: act.figures.applause })
  }

  spot = Spot.nearest(act.skater.position)
  heading = act.skater.heading.floor_mod(tau) / tau * F64(headings)
  @poses.put_be16(u16(spot.x + floor.radius))
  @poses.put_be16(u16(spot.y + floor.radius))
  @poses.push(u8(heading.to_int_clamped(0, headings - 1)))
  @poses.push(u8((act.skater.speed - pass.slowest) / speed_step))
  @score = act.applause()
}

fn Ghost.spot_at(self, tick: Int) -> Spot? {
  if not (0 <= tick < @moments()) { return none }
  x = try @poses.be16(tick * pose_size)
  y = try @poses.be16(tick * pose_size + 2)
  Spot { x: try Coordinate.of(Int(x) - floor.radius), y: try Coordinate.of(Int(y) - floor.radius) }
}

// How to draw it after so many ticks. It's none once its act has ended.
pub fn Ghost.skater_at(self, tick: Int) -> Skater? {
  claim if tick >= @moments() { result is none }
  claim if result is some(drawn) {
    @spot_at(tick) is some(spot) and drawn.position == spot.point()
  }

  spot = try @spot_at(tick)
  heading = F64(@poses[tick * pose_size + 4]) * tau / F64(headings)
  speed = try Speed.of(pass.slowest + Int(@poses[tick * pose_size + 5]) * speed_step)
  Skater { position: spot.point(), heading, speed }
}

// Its applause after so many ticks, without the curtain bonus.
pub fn Ghost.applause_at(self, tick: Int) -> Applause {
  @cheers.last_where(cheer => cheer.tick <= tick)?.applause else 0
}

// Her applause less its own at the same moment, without either curtain bonus.
pub fn Ghost.lead_of(self, act: Act) -> Int {
  claim result == act.applause() - act.ovation() - @applause_at(act.ticks)

  act.figures.applause - @applause_at(act.ticks)
}

// Whether it can be drawn from start to end, as one that was damaged in storage may not be.
pub fn Ghost.is_whole(self) -> Bool {
  for tick in 0..@moments() {
    if @skater_at(tick) is none { return false }
  }

  @moments() > 0
}

// One plate on its pole, and the rule that a pass counts once.
import ./floor { Spot }
import ./pass { Side, Speed, Spin }

pub data Plate {
  key number: Int,
  spot: Spot,
  // The side that she has to keep the pole on, to be going the way that the plate turns.
  side: Side,
  spin: Spin,
  // Whether the pass that she's making has been counted. This stays set until she's well away.
  is_counted: Bool = false,
}

pub fn Plate.is_wobbling(self) -> Bool { @spin < pass.full_spin / 4 }

// Where a pole is, as the skater sees it. `near` covers her way in and her way out.
pub type Sighting = far | near | alongside(Side)

// A pass that counted. `plate` is as the pass left it.
pub data Pass { plate: Plate, is_correct: Bool, spin_change: Int }

// Counts a pass if she has just come alongside, trading some of her speed for a change in spin.
pub fn Plate.meet(edit self, sighting: Sighting, edit speed: Speed) -> Pass? {
  claim (result is not none) == (sighting is :alongside(_) and not old @is_counted)
  claim @is_counted == (sighting != :far and (old @is_counted or result is not none))
  claim self == Plate { ..old self, spin: @spin, is_counted: @is_counted }
  claim if result is some(counted) {
    counted.is_correct == (sighting == :alongside(@side))
      and @spin == pass.spin_after(old @spin, counted.is_correct, old speed)
      and speed == old speed - pass.toll(old speed)
      and counted.spin_change == @spin - old @spin
      and counted.plate == self
  } else {
    @spin == old @spin and speed == old speed
  }

  // A plate never gets spin that she hasn't paid for with speed.
  claim @spin - old @spin <= (old speed - speed) * pass.gain_rate

  if sighting == :far { @is_counted = false }
  :alongside(side) = sighting else return none
  if @is_counted { return none }

  is_correct = side == @side
  spin = pass.spin_after(@spin, is_correct, speed)
  spin_change = spin - @spin
  @spin = spin
  @is_counted = true
  speed -= pass.toll(speed)
  Pass { plate: self, is_correct, spin_change }
}

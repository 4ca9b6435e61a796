// What one pass does to a plate and to the skater. These are whole numbers, so the rules are exact.

// Speeds are in millimeters a second. She never stops, so the slowest is well above zero.
pub const slowest = 1000
pub const fastest = 3400
pub type Speed = Int where slowest <= it <= fastest

pub const full_spin = 100_000
pub type Spin = Int where 0 <= it <= full_spin

// The side of the skater that a pole goes by. With it on her right, she's going round it clockwise.
pub table Side | clockwise: F64 {
  left         | -1.0
  right        | 1.0
}

// How much spin a plate gains or loses for each unit of speed that a pass costs her.
pub const gain_rate = 80
const loss_rate = 40

// A pass costs her a third of the speed that she can spare, whichever side it's on.
pub fn toll(speed: Speed) -> Int {
  claim 3 * result <= speed - 1000 < 3 * (result + 1)
  claim 0 <= result and speed - result >= slowest

  (speed - slowest) / 3
}

pub fn spin_after(spin: Spin, is_correct: Bool, speed: Speed) -> Spin {
  claim if is_correct { result == min(spin + toll(speed) * 80, 100_000) }
  claim if not is_correct { result == max(spin - toll(speed) * 40, 0) }

  // A correct pass never harms a plate, and a wrong one never helps it.
  claim if is_correct { result >= spin } else { result <= spin }

  change = toll(speed) * (if is_correct { gain_rate } else { -loss_rate })
  (spin + change).clamp(0, full_spin)
}

pub proof fn a_faster_pass_never_does_less(spin: Spin, slow: Speed, fast: Speed) {
  require slow <= fast

  claim spin_after(spin, true, fast) >= spin_after(spin, true, slow)
  claim spin_after(spin, false, fast) <= spin_after(spin, false, slow)
}

// An amount of spin as a whole percentage, rounded to the nearest.
pub fn percent(spin: Int) -> Int { (spin * 100 + full_spin / 2).floor_div(full_spin) }

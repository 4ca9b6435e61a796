// What a tick should do to each plate, for the claims of `Act.advance`. None of this is ever run.
// `she` is the skater after that tick's stride, and before a pass has slowed her.
import ./pass
import ./plate { Pass, Plate }
import ./skater { Skater }

pub spec fn is_passing(she: Skater, plate: Plate) -> Bool {
  she.sight(plate.spot) is :alongside(_) and not plate.is_counted
}

pub spec fn is_on_correct_side(she: Skater, plate: Plate) -> Bool {
  she.sight(plate.spot) == :alongside(plate.side)
}

// A plate as she leaves it. Only a pass that counts changes its spin.
pub spec fn brushed(plate: Plate, she: Skater) -> Plate {
  if is_passing(she, plate) {
    spin = pass.spin_after(plate.spin, is_on_correct_side(she, plate), she.speed)
    Plate { ..plate, spin, is_counted: true }
  } else {
    Plate { ..plate, is_counted: plate.is_counted and she.sight(plate.spot) != :far }
  }
}

pub spec fn run_down(plate: Plate, drag: u16) -> Plate {
  Plate { ..plate, spin: max(plate.spin - drag, 0) }
}

// Whether this is a true account of her pass at `plate`.
pub spec fn tells_of(counted: Pass, she: Skater, plate: Plate) -> Bool {
  counted.plate == brushed(plate, she)
    and counted.is_correct == is_on_correct_side(she, plate)
    and counted.spin_change == counted.plate.spin - plate.spin
}

// No plate is helped from afar, twice in a visit, or by more than the speed that it cost her.
pub proof fn no_spin_is_free(she: Skater, plate: Plate) {
  require skater.is_on_stage(she.position), brushed(plate, she).spin > plate.spin

  claim she.squared_distance_to(plate.spot).sqrt() <= 56.0
  claim not plate.is_counted and brushed(plate, she).is_counted
  claim brushed(plate, she).spin - plate.spin <= 80 * pass.toll(she.speed)
}

// Once a pass has counted, no other can until she has been more than 70 cm from that pole.
pub proof fn a_visit_lasts_until_she_has_left(she: Skater, plate: Plate) {
  require plate.is_counted

  claim not is_passing(she, plate) and brushed(plate, she).spin == plate.spin
  claim brushed(plate, she).is_counted == not (she.squared_distance_to(plate.spot).sqrt() > 70.0)
}

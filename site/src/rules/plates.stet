// All twenty plates. Other files can only read them, so these methods are every way they can
// change.
import ./floor { Spot }
import ./pass { Side, Speed }
import ./plate { Pass, Plate, Sighting }

pub const total = 20
pub const first_spin = 70_000

pub type Plates {
  pub readonly waiting: Int,
  pub readonly spinning: List<Plate>,
  pub readonly broken: List<Plate>,
}
  claim @waiting >= 0 and @waiting + @spinning.size + @broken.size == 20

  // There's skating room round every pole that's standing.
  claim every plate in @spinning { floor.has_lane_by_rim(plate.spot) }
  claim every later in 0..@spinning.size {
    every earlier in 0..later {
      floor.have_lane_between(@spinning[earlier].spot, @spinning[later].spot)
    }
  }

  // A star goes by its plate's number, so no two spinning plates share one, or share the next's.
  claim every plate in @spinning { 1 <= plate.number <= 20 - @waiting }
  claim every later in 0..@spinning.size {
    every earlier in 0..later { @spinning[earlier].number < @spinning[later].number }
  }

  // No plate goes back to the wings, and no broken one is mended.
  claim every method {
    @waiting <= old @waiting and @broken.size >= old @broken.size
  }

pub fn Plates.new() -> Plates {
  claim result.waiting == 20

  Plates { waiting: total, spinning: [], broken: [] }
}

// How many plates have gone up so far, whatever has become of them.
pub fn Plates.raised(self) -> Int { total - @waiting }

pub fn Plates.has_room_at(self, spot: Spot) -> Bool {
  spec is_free = every plate in @spinning { floor.have_lane_between(plate.spot, spot) }
  claim result == (is_free and floor.has_lane_by_rim(spot))

  floor.has_lane_by_rim(spot) and @spinning.all(plate => floor.have_lane_between(plate.spot, spot))
}

// Puts the next plate up at `spot`. Returns false if there's none left, or no room for it just now.
pub fn Plates.raise(edit self, spot: Spot, side: Side, skater: Spot) -> Bool {
  spec is_free = every plate in old @spinning { floor.have_lane_between(plate.spot, spot) }
  spec dx = spot.x - skater.x
  spec dy = spot.y - skater.y
  claim result
    == (old @waiting > 0
      and is_free
      and floor.has_lane_by_rim(spot)
      and dx * dx + dy * dy >= 130 * 130)
  claim if result {
    @spinning == old @spinning + [Plate { number: 21 - old @waiting, spot, side, spin: first_spin }]
      and @broken == old @broken
  } else {
    identical(self, old self)
  }

  if @waiting == 0 or not @has_room_at(spot) { return false }
  if not floor.is_clear_of_skater(spot, skater) { return false }
  @spinning.push(Plate { number: @raised() + 1, spot, side, spin: first_spin })
  @waiting -= 1
  true
}

// Tells one plate where the skater is. No other plate is touched.
pub fn Plates.meet(edit self, index: Int, sighting: Sighting, edit speed: Speed) -> Pass? {
  require 0 <= index < @spinning.size

  claim @spinning.size == old @spinning.size and @broken == old @broken
  claim every other in 0..@spinning.size {
    other == index or @spinning[other] == (old @spinning)[other]
  }

  spec was = (old @spinning)[index]
  claim Plate { ..@spinning[index], spin: was.spin, is_counted: was.is_counted } == was
  claim (result is not none) == (sighting is :alongside(_) and not was.is_counted)
  claim @spinning[index].is_counted == (sighting != :far and (was.is_counted or result is not none))
  claim if result is some(counted) {
    counted.plate == @spinning[index]
      and counted.is_correct == (sighting == :alongside(was.side))
      and counted.plate.spin == pass.spin_after(was.spin, counted.is_correct, old speed)
      and speed == old speed - pass.toll(old speed)
  } else {
    @spinning[index].spin == was.spin and speed == old speed
  }

  @spinning[index].meet(sighting, edit speed)
}

// Takes `drag` from the spin of every plate.
pub fn Plates.slow_down(edit self, drag: u16) {
  claim @spinning.size == old @spinning.size and @broken == old @broken
  claim every i in 0..@spinning.size {
    was = (old @spinning)[i]
    @spinning[i] == Plate { ..was, spin: max(was.spin - drag, 0) }
  }

  for edit plate in @spinning { plate.spin = max(plate.spin - drag, 0) }
}

// Breaks the first plate that has stopped, and returns it. Its pole comes down with it.
pub fn Plates.drop_stopped(edit self) -> Plate? {
  claim (result is none) == (every plate in old @spinning { plate.spin > 0 })
  claim if result is some(fallen) {
    fallen.spin == 0 and @broken == old @broken + [fallen] and @waiting == old @waiting
  } else {
    identical(self, old self)
  }

  // A plate that's still turning never falls.
  claim every plate in old @spinning { plate.spin == 0 or @spinning.has(plate) }
  claim @spinning.filter(plate => plate.spin > 0) == (old @spinning).filter(plate => plate.spin > 0)
  claim @broken + @spinning.filter(plate => plate.spin == 0)
    == old @broken + (old @spinning).filter(plate => plate.spin == 0)

  index = try @spinning.find_where(plate => plate.spin == 0)
  fallen = @spinning.remove(index)
  @broken.push(fallen)
  fallen
}

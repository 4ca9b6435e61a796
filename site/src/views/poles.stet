// A plate on its pole, and the ring on the floor that shows which way to skate and how it's doing.
import ../rules/floor
import ../rules/pass
import ../rules/plate { Plate }
import ./camera

pub const pole_height = 84.0
const reach = F64(floor.reach)

// Three of these go round the ring, and point clockwise until they're mirrored.
pub const arrow = "M-37-9A38 38 0 0 1 2-40L1-50L24-33L-2-24L-1-33A33 33 0 0 0-37-9Z"

pub view Ring(plate: Plate, has_star: Bool, ticks: Int) {
  <g
    class="ring {plate.side.name}"
    class.wobbling={plate.is_wobbling()}
    class.has-star={has_star}
    transform="{camera.standing_at(plate.spot.point())} {camera.flat}"
  >
    <circle class="pool" r={reach}/>
    <circle
      class="gauge"
      r={reach}
      pathLength="100"
      stroke-dasharray="{pass.percent(plate.spin)} 100"
      transform="rotate(90)"
    />
    <g class="arrows" transform="scale({plate.side.clockwise} 1) rotate({ticks * 2 % 360})">
      for n in 0..3 { <path d={arrow} transform="rotate({n * 120})"/> }
    </g>
    if has_star {
      <path class="star" d="M0-24L7-9L23-7L11 4L14 20L0 12L-14 20L-11 4L-23-7L-7-9Z"/>
    }
  </g>
}

// How far a plate has turned, in degrees. Its spin falls at a steady rate, so the square of it
// changes fast while there's a lot left, and slowly near the end.
fn turned(plate: Plate, ticks: Int) -> F64 {
  spin = F64(plate.spin)
  (plate.side.clockwise * (F64(ticks) * 2.0 - spin * spin * 3e-6)).floor_mod(360.0)
}

pub view Pole(plate: Plate, ticks: Int) {
  // A plate tips a little at full spin, and wildly as it runs down.
  live unsteadiness = 0.06 + max(0.0, 1.0 - F64(plate.spin) / 45_000.0)
  live sway = (F64(ticks) * 0.2 + F64(plate.number)).sin() * @unsteadiness
  live tip = "{(@sway * 8.0).to_fixed(1)} {-pole_height}"

  <g
    class="pole {plate.side.name}"
    class.wobbling={plate.is_wobbling()}
    transform={camera.standing_at(plate.spot.point())}
  >
    <ellipse class="foot" rx="7" ry="4"/>
    <path class="cane" d="M0 0Q0-50 {@tip}"/>
    <g transform="translate({@tip}) rotate({(@sway * 24.0).to_fixed(1)})">
      <Dish degrees={turned(plate, ticks)}/>
    </g>
    if plate.is_wobbling() { <text class="alarm" y={-pole_height - 24.0}>"!"</text> }
  </g>
}

view Dish(degrees: F64) {
  <ellipse class="underside" cy="3" rx="26" ry="12"/>
  <g transform="scale(1 0.44) rotate({degrees.to_fixed(0)})">
    <circle class="china" r="29"/>
    <circle class="glaze" r="22" pathLength="6"/>
    <circle class="well" r="11"/>
  </g>
}

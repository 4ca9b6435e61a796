// What's drawn for a moment when something happens, and the shards that stay. CSS animates them.
import random
import ../rules/act { Event }
import ../rules/floor
import ../rules/pass
import ../rules/plate { Pass, Plate }
import ./camera
import ./poles { pole_height }

pub view Flourish(event: Event) {
  match event {
    :passed(counted) => <Verdict counted={counted}/>
    :raised(plate) => <Ripple plate={plate}/>
    :broke(plate) => <Tumble plate={plate}/>
    :closed_figure(_) => <g transform={camera.flat}><circle class="wave" r={floor.radius}/></g>
    :hooked => {}
  }
}

view Ripple(plate: Plate) {
  <g class={plate.side.name} transform="{camera.standing_at(plate.spot.point())} {camera.flat}">
    <circle class="ripple" r={floor.reach}/>
  </g>
}

// What a pass did to its plate's spin, such as "+40%" over the pole.
view Verdict(counted: Pass) {
  live change = pass.percent(counted.spin_change.abs())

  <g class="verdict" class.wrong={not counted.is_correct}>
    <Ripple plate={counted.plate}/>
    <g transform={camera.standing_at(counted.plate.spot.point())}>
      <text y={-pole_height - 20.0}>
        if counted.is_correct { "+{@change}%" } else { "−{@change}%" }
      </text>
    </g>
  </g>
}

view Tumble(plate: Plate) {
  <g transform={camera.standing_at(plate.spot.point())}>
    <path class="cane toppling" d="M0 0V{-pole_height}"/>
    <ellipse class="china tumbling" rx="29" ry="13"/>
  </g>
}

// Each plate has its own way of breaking, which is the same whenever it's drawn.
fn pieces(plate: Plate) -> Text {
  var rng = random.new(plate.number), path = ""
  for piece in 0..9 {
    middle = floor.direction(F64(piece) * 0.7 + rng.float()) * (10.0 + rng.float() * 34.0)
    corners = [0.0, 2.1, 4.2].map(angle => {
      middle + floor.direction(angle + rng.float() * 1.5) * (4.0 + rng.float() * 8.0)
    })

    path.add("{camera.line_through(corners)}Z")
  }

  path
}

pub view Shards(plate: Plate) {
  <g transform="{camera.standing_at(plate.spot.point())} {camera.flat}">
    <path class="shards" d={pieces(plate)}/>
  </g>
}

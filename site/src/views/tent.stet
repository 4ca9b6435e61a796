// The scenery: the audience, the curtain and the stage itself. It has an <svg> to itself, so the
// browser doesn't have to paint it again for each frame.
import math { pi, tau }
import random
import ../rules/floor { Point }
import ./camera

const rim = F64(floor.radius)
const rows = 9
const coats = 3
const footlights = 48

// The people in one row who wear one color of coat, as a single path. They're the same each time.
fn spectators(row: Int, coat: Int) -> Text {
  var rng = random.new(row), path = ""
  radius = rim + 112.0 + F64(row) * 62.0
  seats = (radius * tau / 50.0).to_int_clamped()
  for seat in 0..seats {
    place = floor.direction((F64(seat) + rng.float() * 0.4) * tau / F64(seats)) * radius
    is_by_curtain = place.y < 0.0 and place.x.abs() < 165.0 and row < 3
    if rng.below(coats) != coat or is_by_curtain { continue }
    path.add("M{camera.pair(camera.project(place))} m-15 16 c0-24 30-24 30 0z")
    path.add("m15-36 a9 9 0 1 0 .1 0z")
  }

  path
}

fn star(points: Int, outer: F64, inner: F64) -> Text {
  corners = List.filled_by(2 * points, corner => {
    radius = if corner % 2 == 0 { outer } else { inner }
    floor.direction(F64(corner) * pi / F64(points)) * radius
  })

  "{camera.line_through(corners)}Z"
}

pub view Tent(is_cheering: Bool) {
  <svg class="tent" class.cheering={is_cheering} viewBox={camera.view_box} aria-hidden="true">
    <defs>
      <radialGradient id="boards">
        <stop offset="0" stop-color="#24507a"/>
        <stop offset="0.7" stop-color="#183558"/>
        <stop offset="1" stop-color="#0f2140"/>
      </radialGradient>
      <radialGradient id="glow">
        <stop offset="0" stop-color="#ffe2a8" stop-opacity="0.55"/>
        <stop offset="1" stop-color="#ffe2a8" stop-opacity="0"/>
      </radialGradient>
      <radialGradient id="house-lights">
        <stop offset="0.45" stop-color="#64243c"/>
        <stop offset="1" stop-color="#64243c" stop-opacity="0"/>
      </radialGradient>
    </defs>
    <ellipse rx="1080" ry="780" fill="url(#house-lights)"/>
    for row in 0..rows {
      <g class="audience" opacity={1.0 - F64(row) * 0.1}>
        for coat in 0..coats { <path class="coat-{coat}" d={spectators(row, coat)}/> }
      </g>
    }
    <Curtain/>
    <Stage/>
  </svg>
}

view Curtain() {
  <g class="curtain" transform="translate(0 -372)">
    <path class="doorway" d="M-130 0V-120Q0-170 130-120V0Z"/>
    for side in [-1, 1] {
      <g transform="scale({side} 1)">
        <path class="drape" d="M0-146Q70-144 132-120V4H84Q100-24 98-40Q20-60 0-146Z"/>
        <path class="fold" d="M36-140Q54-70 106-44M80-134Q88-80 114-46M110-36L102 2M122-36V2"/>
        <path class="braid" d="M96-40L132-44"/>
      </g>
    }
    <path class="braid" d="M-138-118Q0-176 138-118"/>
  </g>
}

view Stage() {
  <g transform="translate(0 16) {camera.flat}"><circle class="curb-side" r={rim + 36.0}/></g>
  <g transform={camera.flat}>
    <circle class="curb" r={rim + 18.0}/>
    <circle class="curb stripes" r={rim + 18.0} pathLength={footlights}/>
    <circle r={rim} fill="url(#boards)"/>
    <path class="inlay" d={star(12, 500.0, 250.0)}/>
    <path class="inlay" d={star(12, 230.0, 110.0)}/>
    <circle class="piping" r={rim}/>
    <circle class="piping" r={rim + 36.0}/>
  </g>
  for light in 0..footlights {
    place = floor.direction((F64(light) + 0.5) * tau / F64(footlights)) * (rim + 18.0)
    <g transform={camera.standing_at(place)}>
      <circle r="22" fill="url(#glow)"/>
      <circle class="bulb" r="4"/>
    </g>
  }
}

// The finale's floor pattern, seen from above. Its colors are attributes and not styles, so that
// the drawing still looks right when it's saved as a file.
import ../rules/floor
import ../rules/plates { Plates }
import ../rules/route { Route, Stretch }
import ./camera

// Her route runs from aqua at the opening, through violet and rose, to gold for all twenty plates.
pub fn hue(plates_up: Int) -> Int { 170 + (plates_up - 3) * 14 }

// The line and its way home, as one closed path.
fn closed_path(line: [floor.Point]) -> Text {
  "{camera.line_through(line + route.way_home(line))}Z"
}

pub view Floor(children: view()) {
  <svg
    id="pattern"
    class="pattern"
    viewBox="-600 -600 1200 1200"
    role="img"
    aria-label="Her route, as a pattern on the floor"
  >
    <circle r={floor.radius + 36} fill="#7d142e" stroke="#d9a441" stroke-width="3"/>
    <circle r={floor.radius} fill="#0b1024" stroke="#d9a441" stroke-width="3"/>
    <circle
      r={floor.radius + 18}
      fill="none"
      stroke="#fff3cf"
      stroke-width="8"
      stroke-linecap="round"
      pathLength="48"
      stroke-dasharray="0 1"
    />
    <g fill="none" stroke-linecap="round" stroke-linejoin="round">children()</g>
  </svg>
}

// The stretches are drawn one after another, and a last curve closes the loop.
pub view WholeRoute(skated: Route, plates: Plates) {
  for order, stretch in skated.stretches {
    <path
      class="stretch"
      d={camera.line_through(stretch.points)}
      pathLength="1"
      stroke="hsl({hue(stretch.plates)} 95% 66%)"
      stroke-width="3.5"
      opacity="0.85"
      style.animation-delay="{800 + order * 350}ms"
    />
  }
  <path
    class="stretch home"
    d={camera.line_through(route.way_home(skated.points()))}
    pathLength="1"
    stroke="#fff6e5"
    stroke-width="2"
    style.animation-delay="{800 + skated.stretches.size * 350}ms"
  />
  for plate in plates.broken {
    <path
      class="lost"
      d="M{plate.spot.x} {plate.spot.y}m-11-11l22 22m0-22l-22 22"
      stroke="#ff5546"
      stroke-width="3"
    />
  }
  for plate in plates.spinning {
    <circle
      class="kept"
      cx={plate.spot.x}
      cy={plate.spot.y}
      r="9"
      fill="#fffdf8"
      stroke="#d9a441"
      stroke-width="3"
    />
  }
}

// One stretch, closed into a loop and repeated round the floor as a kaleidoscope would show it.
pub view Rosette(stretch: Stretch) {
  live petal = closed_path(stretch.points)

  // The lines all go on top of the glass, or those that were drawn first would be dimmer.
  <g class="rosette" key={stretch.plates}>
    <g fill="hsl({hue(stretch.plates) - 70} 95% 55%)" fill-rule="evenodd" fill-opacity="0.1">
      <Kaleidoscope path={@petal}/>
    </g>
    <g class="lines" stroke="hsl({hue(stretch.plates)} 95% 72%)" stroke-width="1.8">
      <Kaleidoscope path={@petal}/>
    </g>
  </g>
}

view Kaleidoscope(path: Str) {
  for sixth in 0..6 {
    for mirror in [1, -1] {
      <path d={path} transform="rotate({sixth * 60}) scale({mirror} 1)"/>
    }
  }
}

// A light that runs round the finished loop for ever. It has its own <svg>, so the pattern under it
// isn't painted again as it moves.
pub view Spark(skated: Route) {
  <svg class="pattern spark" viewBox="-600 -600 1200 1200" aria-hidden="true">
    <path d={closed_path(skated.points())} pathLength="1000"/>
  </svg>
}

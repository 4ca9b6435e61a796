// The skater and the assistant. Each is drawn standing at the origin and facing right.
import ../rules/assistant { Assistant }
import ../rules/floor { Point }
import ../rules/route { Route }
import ../rules/skater { Skater }
import ./camera

const hand_height = 46.0

// What lies on the floor under her: her spotlight, and an arrow that shows where she's heading.
pub view Spotlight(skater: Skater) {
  <g transform="{camera.standing_at(skater.position)} {camera.flat}">
    <circle r="95" fill="url(#glow)"/>
    <circle class="shadow" r="15"/>
    <path
      class="heading"
      d="M34-10L54 0L34 10L39 0Z"
      transform="rotate({skater.heading.to_degrees().floor_mod(360.0).to_fixed(1)})"
    />
  </g>
}

// Her track is a few lines of different lengths on top of each other, so it fades out behind her.
pub view Trail(route: Route, skater: Skater) {
  <g class="trail" transform={camera.flat}>
    for length in [75, 50, 32, 18, 8] {
      <path d={camera.line_through([skater.position] + route.latest(length))}/>
    }
  </g>
}

// She leans forward with speed, and in toward the middle of a turn.
fn posture(skater: Skater) -> Text {
  forward = skater.forward()
  lean = forward.x * F64(skater.speed) / 300.0 - forward.y * skater.lean * 24.0

  // She looks narrower when she's coming toward us or going away.
  facing = (0.6 + 0.4 * forward.x.abs()).copysign(forward.x)
  "rotate({lean.to_fixed(1)}) scale({facing.to_fixed(2)} 1)"
}

pub view SkaterFigure(skater: Skater, ticks: Int) {
  <g class="skater" transform={camera.standing_at(skater.position)}>
    <Body skater={skater} ticks={ticks}/>
    if skater.hook is some(hook) {
      grip = camera.project(hook.pole.point() - skater.position) - Point { x: 0.0, y: hand_height }
      <path
        class="crook"
        d="M0 {-hand_height}L{camera.pair(grip)}m-5 0a5 4 0 1 0 10 0a5 4 0 1 0-10 0"
      />
    }
  </g>
}

// It has no spotlight, trail or hook, and the styles take away her colors. Its class can't be just
// `ghost`, which is a kind of button in Stet's look.
pub view GhostFigure(skater: Skater, ticks: Int) {
  <g class="ghost-skater" transform={camera.standing_at(skater.position)}>
    <ellipse class="halo" rx="17" ry="11"/>
    <Body skater={skater} ticks={ticks}/>
  </g>
}

view Body(skater: Skater, ticks: Int) {
  live stroke = if skater.hook is none { (F64(ticks) * 0.13).sin() } else { 1.0 }

  <g transform={posture(skater)}>
    <Leg push={-@stroke}/>
    <Arm degrees={165.0 + @stroke * 16.0}/>
    <Leg push={@stroke}/>
    <path class="costume" d="M-4-40L-3-58Q3-62 8-57L5-40Z"/>
    <path class="skirt" d="M-4-43H5Q13-36 13-30Q-4-24-20-34Q-10-36-4-43Z"/>
    <path class="sash" d="M-4-43H5"/>
    <path
      class="hair"
      d="M0-73Q-10-80-15-71T-27 {-68.0 + (@stroke * 3.0).round()}Q-18-60-11-66T0-69Z"
    />
    <circle class="skin" cx="5" cy="-68" r="7.5"/>
    <path class="hair" d="M-2-63Q-7-77 5-77Q12-77 13-70Q5-73-2-63Z"/>
    <Arm degrees={12.0 - @stroke * 16.0}/>
  </g>
}

// A leg swings back as `push` rises to 1, and glides under her the rest of the time.
view Leg(push: F64) {
  <g transform="rotate({(max(push, 0.0) * 58.0 - 4.0).to_fixed(0)} 0 -36)">
    <path class="limb" d="M0-36L4-22L0-11"/>
    <path class="boot" d="M-4-16H3V-10L10-8V-5H-4Z"/>
    <circle class="wheel" cx="-2" cy="-2.5" r="2.8"/>
    <circle class="wheel" cx="8" cy="-2.5" r="2.8"/>
  </g>
}

view Arm(degrees: F64) {
  <path
    class="limb arm"
    d="M0 0Q11 3 22-2"
    transform="translate(2 -55) rotate({degrees.to_fixed(0)})"
  />
}

// He jumps as she comes by, so that she never has to go round him.
pub view AssistantFigure(assistant: Assistant, skater: Skater, stack: Int, ticks: Int) {
  live step = if assistant.is_walking { (F64(ticks) * 0.3).sin() * 9.0 } else { 3.0 }
  live closeness = min((assistant.position - skater.position).length() / 70.0, 1.0)
  live jump = (1.0 - @closeness * @closeness) * 62.0

  <g class="assistant" transform={camera.standing_at(assistant.position)}>
    <ellipse class="shadow" rx="13" ry="7"/>
    <g transform="translate(0 {(-@jump).to_fixed(0)})">
      <path class="trousers" d="M{@step.to_fixed(0)}-2L0-26L{(-@step).to_fixed(0)}-2"/>
      <path class="jacket" d="M-8-24L-7-48Q0-52 7-48L8-24Z"/>
      <path class="buttons" d="M2-44V-27"/>
      <circle class="skin" cy="-57" r="7"/>
      <path class="jacket" d="M-6-61L-5-69H5L6-61Z"/>
      if assistant.errand is :carrying(_, _) { <path class="cane" d="M18-8V-92"/> }
      <path class="sleeve" d="M3-45L18-38M-4-45L-17-34"/>
      for height in 0..stack {
        <ellipse class="stacked" cx="-21" cy={-37.0 - F64(height) * 2.5} rx="12" ry="3"/>
      }
    </g>
  </g>
}

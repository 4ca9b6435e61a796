// A game about a plate spinner on roller skates. Its rules are in rules/, and its drawings in
// views/.
import ./controls
import ./show
import ./views/scene { Scene }
import ./views/tent { Tent }
import ./views/title { Title }

view Page() {
  <main
    class="theater dark"
    on.keydown={if show.is_steering { controls.press_key(event) }}
    on.keyup={controls.release_key(event)}
  >
    <Stage/>
    if show.phase == :title { <Title/> }
  </main>
}

view Stage() {
  <div
    class="stage"
    on.pointerdown={if show.is_steering { controls.press_stage(event) }}
    on.pointermove={if show.is_steering { controls.point(event) }}
    on.pointerup={controls.release_pointer(event)}
    on.pointercancel={controls.release_pointer(event)}
  >
    <Tent/>
    <Scene
      act={show.act}
      skater={show.drawn_skater}
      target={if show.is_steering { controls.target } else { none }}
    />
  </div>
}

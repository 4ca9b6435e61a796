// Everything on the stage that moves.
import ../rules/act { Act }
import ./camera
import ./poles { Pole, Ring }

pub view Scene(act: Act) {
  <svg class="scene" viewBox={camera.view_box} role="img" aria-label="The stage">
    for plate in act.plates.spinning {
      <Ring plate={plate} is_in_figure={act.figures.includes(plate)} ticks={act.ticks}/>
    }
    for plate in act.plates.spinning.sorted_by(plate => plate.spot.y) {
      <Pole plate={plate} ticks={act.ticks}/>
    }
  </svg>
}

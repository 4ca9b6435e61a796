// Everything on the stage that moves.
import ../reactions { Highlight }
import ../rules/act { Act }
import ../rules/floor { Point }
import ../rules/plate { Plate }
import ../rules/skater { Skater }
import ./camera
import ./flourishes { Flourish, Shards }
import ./performers { AssistantFigure, GhostFigure, SkaterFigure, Spotlight, Trail }
import ./poles { Pole, Ring }

type Role = pole(Plate) | skater | assistant
data Upright { key id: Int, depth: F64, role: Role }

// All that stands up from the floor, from back to front. The performers' ids can't be a plate's.
fn uprights(act: Act) -> List<Upright> {
  var all = act.plates.spinning.map(plate => {
    Upright { id: plate.number, depth: F64(plate.spot.y), role: :pole(plate) }
  })

  all.push(Upright { id: -1, depth: act.skater.position.y, role: :skater })
  all.push(Upright { id: -2, depth: act.assistant.position.y, role: :assistant })
  all.sort_by(upright => upright.depth)
  all
}

// `skater` is where to draw her, which may be part of a tick ahead of the act.
pub view Scene(act: Act, skater: Skater, ghost: Skater?, target: Point?, highlights: [Highlight]) {
  <svg class="scene" viewBox={camera.view_box} role="img" aria-label="The stage">
    for plate in act.plates.broken { <Shards plate={plate}/> }
    // The ghost goes under everything that she needs to see.
    if ghost is some(pose) { <GhostFigure skater={pose} ticks={act.ticks}/> }
    for plate in act.plates.spinning {
      <Ring plate={plate} has_star={act.figures.has_star(plate)} ticks={act.ticks}/>
    }
    <Trail route={act.route} skater={skater}/>
    <Spotlight skater={skater}/>
    if target is some(point) {
      <circle class="target" r="13" transform="{camera.standing_at(point)} {camera.flat}"/>
    }
    for upright in uprights(act) {
      match upright.role {
        :pole(plate) => <Pole plate={plate} ticks={act.ticks}/>
        :skater => <SkaterFigure skater={skater} ticks={act.ticks}/>
        :assistant => <AssistantFigure
          assistant={act.assistant}
          skater={skater}
          stack={act.plates.waiting}
          ticks={act.ticks}
        />
      }
    }
    for highlight in highlights { <Flourish event={highlight.event}/> }
  </svg>
}

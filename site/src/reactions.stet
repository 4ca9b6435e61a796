// How the house reacts to the act: the flourishes on the stage, the cheers, and the ringmaster.
import ./rules/act { Act, Event }
import ./rules/commentary
import ./rules/skater { ticks_per_second }

const highlight_ticks = 3 * ticks_per_second / 2
const remark_ticks = 4 * ticks_per_second
const welcome_ticks = 12 * ticks_per_second

// Something that happened a moment ago, and is still being drawn.
pub data Highlight { key id: Int, event: Event, until_tick: Int }

pub var highlights = List<Highlight>()
var highlights_made = 0

pub live is_cheering = @highlights.any(highlight => highlight.event is :closed_figure(_))

pub var remark = ""
var remark_until_tick = 0

pub fn start_over() {
  @highlights.clear()
  @remark = commentary.welcome
  @remark_until_tick = welcome_ticks
}

// Called after each tick, with what happened in it.
pub fn follow(events: [Event], act: Act) {
  @highlights.retain(highlight => highlight.until_tick > act.ticks)
  if act.ticks >= @remark_until_tick { @remark = "" }
  for event in events {
    @highlights_made += 1
    until_tick = act.ticks + highlight_ticks
    @highlights.push(Highlight { id: @highlights_made, event, until_tick })
    @remark = commentary.remark(event, act) else continue
    @remark_until_tick = act.ticks + remark_ticks
  }
}

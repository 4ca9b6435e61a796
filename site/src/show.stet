// The show that's on the page, and the clock that drives it.
import ./rules/act { Act }
import ./rules/skater { Skater, ticks_per_second }
import ./rules/understudy

const tick_ms = 1000.0 / F64(ticks_per_second)

// A frame that's later than this slows the act down, so that it never jumps ahead of the player.
const longest_frame_ms = 100.0

pub var act = new_act()

// The time that has passed since the last tick.
var spare_ms = 0.0

// Frames fall between ticks, so she's drawn a little way into her next stride.
pub live drawn_skater = Skater {
  ..@act.skater,
  position: @act.skater.position
    + @act.skater.forward() * @act.skater.stride() * @spare_ms / tick_ms,
}

fn new_act() -> Act { Act(:evening, Random.below(1_000_000)) }

task run_clock {
  var last_frame = await Window.next_frame()
  loop {
    now = await Window.next_frame()
    @spare_ms += min(now - last_frame, longest_frame_ms)
    last_frame = now
    while @spare_ms >= tick_ms {
      @spare_ms -= tick_ms
      tick()
    }
  }
}

fn tick() {
  _ = @act.advance(understudy.steering(@act))
  if @act.is_over() { @act = new_act() }
}

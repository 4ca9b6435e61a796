// What the ringmaster says. He teaches at first, and after that only speaks up when it matters.
import ./act { Act, Event }
import ./figure

pub const welcome = "Skate through a ring, the way that its arrows point."

// `act` is the act just after the event.
pub fn remark(event: Event, act: Act) -> Text? {
  match event {
    :passed(counted) if not counted.is_correct => "Wrong side! That slowed it. Go with the arrows."
    :passed(_) if act.correct_passes == 1 => "That's it! Star every plate to close a figure."
    :closed_figure(size) => "A figure of {size}! +{size * figure.applause_for_closing} applause."
    :raised(_) if act.plates.waiting == 0 => "The last plate is up. Keep them going!"
    :raised(plate) if plate.number == 6 => "Hook a pole when you need a tighter turn."
    :raised(plate) if plate.number == 10 => "That's ten. Your figure has to grow!"
    :broke(_) => "Crash! That's {act.plates.broken.size.with_noun("plate", "plates")} broken."
    else => none
  }
}

// The review's headline goes by how many plates are still spinning at the curtain.
pub table headline(spinning: Int) -> Str {
  20      => "A standing ovation!"
  17..=19 => "Bravo, bravissima!"
  13..=16 => "The crowd is charmed"
  8..=12  => "A smashing time"
  else    => "Fetch the broom"
}

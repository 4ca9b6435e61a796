// An act, from its opening plates to the curtain. It moves in fixed ticks, so it plays the same on
// every screen.
import ./assistant { Assistant }
import ./figure { Figures }
import ./floor { Point, Spot }
import ./pass { Speed }
import ./plate { Pass, Plate }
import ./plates { Plates }
import ./route { Route }
import ./skater { Hook, Skater, ticks_per_second }
import ./tick { brushed, is_passing, run_down, tells_of }

const ticks_per_route_point = 2

// She starts at the first of these that's clear of the opening plates. Only a rehearsal's outermost
// poles can come too near the first, and those are too far apart to crowd the second as well.
const entrances = [Point { x: -420.0, y: 260.0 }, Point { x: -260.0, y: 420.0 }]

// Once the last plate is up, she has to keep them going for this long.
const drumroll_ticks = 15 * ticks_per_second

// She can keep the assistant from putting plates up, so the curtain doesn't wait past this.
const longest_act_ticks = 3 * 60 * ticks_per_second

// `drag` is the spin that each plate loses in a tick.
pub table Bill | title: Str     | difficulty: Str | top_speed: Speed | drag: u16 {
  matinee      | "Matinée"      | "A gentle pace" | 2500             | 17
  evening      | "Evening show" | "A brisk pace"  | 3000             | 28
  gala         | "Royal gala"   | "Flat out"      | 3400             | 46
}

// How much of the act is skated. A rehearsal is just its ending.
pub table Program | opening_plates: Int {
  whole_act       | 3
  rehearsal       | 16
}

// `turn` runs from -1 for hard left to 1 for hard right.
pub data Steering { turn: F64 = 0.0, wants_hook: Bool = false }

pub type Event = passed(Pass) | hooked | raised(Plate) | broke(Plate) | closed_figure(size: Int)

pub type Act {
  pub readonly bill: Bill,
  pub readonly program: Program = :whole_act,
  pub readonly plates: Plates,
  pub readonly skater: Skater,
  pub readonly assistant: Assistant,
  pub readonly route: Route,
  pub readonly figures: Figures = Figures(),
  pub readonly ticks: Int = 0,
  pub readonly correct_passes: Int = 0,
  pub readonly wrong_passes: Int = 0,
  curtain_tick: Int = longest_act_ticks,
}
  // However she's steered, an act is over within three minutes of skating.
  claim @ticks < 3 * 60 * 60 or @is_over()

  // The curtain is due at 3:00 until the last plate is up, and no tick is played after it.
  claim 0 <= @ticks <= @curtain_tick <= 3 * 60 * 60
  claim @plates.waiting == 0 or @curtain_tick == 3 * 60 * 60

  // Whatever she steers at, dodges or hooks, she's on the stage, and within the bill's top speed.
  claim skater.is_on_stage(@skater.position) and @skater.speed <= @bill.top_speed

  // A plate that's still waiting has no star, so each one has to be passed to join a figure.
  claim every plate: Plate {
    if @figures.has_star(plate) { plate.number <= 20 - @plates.waiting }
  }

pub fn Act.new(bill: Bill, stage: Int, program: Program = :whole_act) -> Act {
  claim result.ticks == 0 and result.curtain_tick == 3 * 60 * 60
  claim result.bill == bill and result.program == program and result.plates.broken.is_empty()
  claim (result.correct_passes, result.wrong_passes, result.figures.applause) == (0, 0, 0)
  claim result.plates.spinning.size == if program == :rehearsal { 16 } else { 3 }

  // Each plate is new, has no star, and leaves her time to pick a side.
  claim every plate in result.plates.spinning {
    plate.spin == 70_000
      and not result.figures.has_star(plate)
      and floor.is_clear_of_skater(plate.spot, Spot.nearest(result.skater.position))
  }

  assistant = Assistant(stage)
  for position in entrances {
    plates = set_stage(assistant, program.opening_plates, Spot.nearest(position)) else continue
    skater = Skater { position, heading: 0.0, speed: 1400 }
    return Act { bill, program, plates, skater, assistant, route: Route(position, plates.raised()) }
  }

  panic("no stage crowds both entrances")
}

// Puts plates up on his innermost marks. It's none if she's in the way of one.
fn set_stage(assistant: Assistant, count: Int, skater_spot: Spot) -> Plates? {
  var plates = Plates()
  for _ in 0..count {
    mark = assistant.free_mark(plates) else panic("a new stage has room for all twenty")
    if not plates.raise(mark.spot, mark.side, skater_spot) { return none }
  }

  plates
}

pub fn Act.is_over(self) -> Bool {
  claim result == (@ticks == @curtain_tick or @plates.broken.size == 20)

  @ticks >= @curtain_tick or (@plates.waiting == 0 and @plates.spinning.is_empty())
}

// The seconds until the curtain, rounded up. It's none until the last fifteen.
pub fn Act.countdown(self) -> Int? {
  claim (result is none) == (@curtain_tick - @ticks > 15 * 60)
  claim if result is some(seconds) { (seconds - 1) * 60 < @curtain_tick - @ticks <= seconds * 60 }

  ticks_left = @curtain_tick - @ticks
  if ticks_left <= drumroll_ticks { ticks_left.ceil_div(ticks_per_second) } else { none }
}

// The applause at the curtain, for the plates that are still spinning.
pub fn Act.ovation(self) -> Int {
  claim result == if @is_over() { 100 * @plates.spinning.size } else { 0 }

  // A plate that's broken, or that never went up, earns nothing.
  claim 0 <= result <= 100 * (20 - @plates.broken.size - @plates.waiting)

  if @is_over() { @plates.spinning.size * figure.applause_at_curtain } else { 0 }
}

pub fn Act.applause(self) -> Int {
  claim result == @figures.applause + @ovation() and result >= 0

  @figures.applause + @ovation()
}

spec fn passes_in(events: [Event]) -> [Pass] {
  events.filter_map(event => if event is :passed(counted) { counted } else { none })
}

// Whether she has paid for her pass at `passed`, and it has been reported and tallied, just once.
// If there's no such plate, none of that has happened.
spec fn Act.has_counted(self, passed: Plate?, was: Act, she: Skater, reported: [Pass]) -> Bool {
  tallied = (@correct_passes - was.correct_passes, @wrong_passes - was.wrong_passes)
  match passed {
    none => @skater.speed == she.speed and reported.is_empty() and tallied == (0, 0)
    some(plate) => @skater.speed == she.speed - pass.toll(she.speed)
      and reported is [counted]
      and tells_of(counted, she, plate)
      and tallied == (if counted.is_correct { (1, 0) } else { (0, 1) })
  }
}

// Plays one tick, and returns what happened in it.
pub fn Act.advance(edit self, steering: Steering) -> List<Event> {
  claim terminates
  claim if old @is_over() { identical(self, old self) } else { @ticks == old @ticks + 1 }
  claim if old @plates.waiting > 0 and @plates.waiting == 0 {
    @curtain_tick == min(@ticks + 15 * 60, 3 * 60 * 60)
  } else {
    @curtain_tick == old @curtain_tick
  }

  // Once the countdown is showing, it never goes away or jumps back up.
  claim if old @countdown() is some(was) { @countdown() is some(now) and was - 1 <= now <= was }

  // Each plate gets what a pass gives it, if one counts, and then runs down. If it stops, it falls.
  spec is_on = not old @is_over()
  spec she = (old self).moved_skater(steering)
  spec before = old @plates.spinning
  spec left = before.map(plate => run_down(brushed(plate, she), old @bill.drag))
  spec standing = left.filter(plate => plate.spin > 0)
  claim @bill == old @bill and @program == old @program
  claim if is_on {
    @plates.spinning[..standing.size] == standing
      and @plates.broken == old @plates.broken + left.filter(plate => plate.spin == 0)
  }

  // A pass counts whenever she's alongside a pole for the first time in a visit, and only then.
  spec passed = before.first_where(plate => is_passing(she, plate))
  claim if is_on { @has_counted(passed, old self, she, passes_in(result)) }
  claim if is_on {
    identical(@skater, Skater { ..she, speed: @skater.speed, hook: @skater.hook })
  }

  // She hooks a pole only from alongside it, and holds it only for as long as she wants to.
  claim if is_on and @skater.hook is some(hook) {
    steering.wants_hook
      and (old @skater.hook == hook or she.sight(hook.pole) == :alongside(hook.side))
  }

  // The figure closes once every plate that's still up has a star, and nothing else is applauded.
  claim if is_on {
    counted = passes_in(result).first()
    if standing.size > 0
        and (every plate in standing { (old @figures).has_star_after(plate, counted) }) {
      @figures.has_closed(standing.size, counted, old @figures)
    } else {
      @figures.has_recorded(counted, old @figures)
    }
  }

  // The only new plate is the assistant's, and he goes by where she really is.
  claim if is_on {
    errand = old @assistant.errand
    due = @assistant.due_plate(
      errand,
      standing,
      old @plates.waiting,
      Spot.nearest(@skater.position),
    )
    @plates.spinning[standing.size..] == (if due is some(plate) { [plate] } else { [] })
      and @assistant.has_gone_on_from(errand, @plates, due is not none)
  }

  var events = List<Event>()
  if @is_over() { return events }
  @ticks += 1

  @skater = @moved_skater(steering)
  @count_passes(edit events)
  if steering.wants_hook { @reach_for_pole(edit events) }
  @run_plates_down(edit events)

  // The rest of the proof starts from these, which keeps its search short.
  spec reported = passes_in(events)
  prove @plates.spinning == standing and @plates.waiting == old @plates.waiting
  prove @figures.has_recorded(reported.first(), old @figures)
  prove every plate in standing {
    @figures.has_star(plate) == (old @figures).has_star_after(plate, reported.first())
  }

  if @figures.close(@plates.spinning) { events.push(:closed_figure(@plates.spinning.size)) }
  if @assistant.advance(edit @plates, Spot.nearest(@skater.position)) {
    if @plates.spinning.last() is some(newest) { events.push(:raised(newest)) }
    if @plates.waiting == 0 { @curtain_tick = min(@curtain_tick, @ticks + drumroll_ticks) }
  }

  prove passes_in(events) == reported
  if @ticks % ticks_per_route_point == 0 { @route.record(@skater.position, @plates.raised()) }
  events
}

// The skater after her next stride, before any pass has slowed her.
fn Act.moved_skater(self, steering: Steering) -> Skater {
  claim skater.is_on_stage(result.position) and result.speed <= @bill.top_speed
  claim @skater.speed - 5 <= result.speed <= @skater.speed + 13
  claim result.hook == if steering.wants_hook { @skater.hook } else { none }

  var moved = @skater
  if not steering.wants_hook { moved.hook = none }
  for plate in @plates.spinning { moved.dodge(plate.spot) }
  moved.advance(steering.turn, @bill.top_speed)
  moved
}

fn Act.count_passes(edit self, edit events: List<Event>) {
  proved require events.is_empty()

  spec she = old @skater
  spec before = old @plates.spinning
  spec passed = before.first_where(plate => is_passing(she, plate))
  claim @plates.spinning == before.map(plate => brushed(plate, she))
  claim @plates.broken == old @plates.broken and @plates.waiting == old @plates.waiting
  claim identical(@skater, Skater { ..she, speed: @skater.speed })
  claim @has_counted(passed, old self, she, passes_in(events))
  claim @figures.has_recorded(passes_in(events).first(), old @figures)

  for index in 0..@plates.spinning.size {
    invariant every i in 0..index { @plates.spinning[i] == brushed(before[i], she) }
    invariant every i in index..before.size { @plates.spinning[i] == before[i] }
    invariant @has_counted(
      before[..index].first_where(plate => is_passing(she, plate)),
      old self,
      she,
      passes_in(events),
    )

    // No earlier pass can have slowed her in this tick, since she's in one ring at most.
    prove every earlier in before[..index] {
      not (is_passing(she, earlier) and is_passing(she, before[index]))
    } by {
      if is_passing(she, earlier) {
        skater.is_alongside_one_pole_at_most(she, earlier.spot, before[index].spot)
      }
    }

    sighting = @skater.sight(@plates.spinning[index].spot)
    counted = @plates.meet(index, sighting, edit @skater.speed) else continue
    if counted.is_correct { @correct_passes += 1 } else { @wrong_passes += 1 }
    @figures.record(counted)
    events.push(:passed(counted))
  }
}

// She catches a pole as she comes alongside it, so the hook can be held out ahead of time.
fn Act.reach_for_pole(edit self, edit events: List<Event>) {
  claim passes_in(events) == passes_in(old events)
  claim identical(@skater, Skater { ..old @skater, hook: @skater.hook })
  claim if @skater.hook is some(hook) {
    old @skater.hook == hook or (old @skater).sight(hook.pole) == :alongside(hook.side)
  }

  if @skater.hook is not none { return }
  for plate in @plates.spinning {
    :alongside(side) = @skater.sight(plate.spot) else continue
    @skater.hook = Hook { pole: plate.spot, side }
    events.push(:hooked)
    return
  }
}

fn Act.run_plates_down(edit self, edit events: List<Event>) {
  spec left = (old @plates.spinning).map(plate => run_down(plate, old @bill.drag))
  claim @plates.spinning == left.filter(plate => plate.spin > 0)
  claim @plates.broken == old @plates.broken + left.filter(plate => plate.spin == 0)
  claim passes_in(events) == passes_in(old events) and @plates.waiting == old @plates.waiting
  claim identical(@skater, old @skater) or identical(@skater, Skater { ..old @skater, hook: none })

  @plates.slow_down(@bill.drag)
  prove @plates.spinning == left
  while @plates.drop_stopped() is some(fallen) {
    invariant @plates.spinning.filter(plate => plate.spin > 0)
      == left.filter(plate => plate.spin > 0)
    invariant @plates.broken + @plates.spinning.filter(plate => plate.spin == 0)
      == old @plates.broken + left.filter(plate => plate.spin == 0)
    invariant passes_in(events) == passes_in(old events)
    invariant identical(@skater, old @skater)
      or identical(@skater, Skater { ..old @skater, hook: none })

    if @skater.hook?.pole == fallen.spot { @skater.hook = none }
    events.push(:broke(fallen))
  }
}

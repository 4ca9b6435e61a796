// The show that's on the page, and the clock that drives it.
import ./controls
import ./ghosts
import ./reactions
import ./records
import ./rules/act { Act, Program }
import ./rules/booking { Booking, stages }
import ./rules/skater { Skater, ticks_per_second }
import ./rules/understudy
import ./sound

const tick_ms = 1000.0 / F64(ticks_per_second)

// A frame that's later than this slows the act down, so that it never jumps ahead of the player.
const longest_frame_ms = 100.0

// After an interval, time starts slowly and picks up, so that the player can find her again.
const resuming_pace = 0.2
const pace_gained_per_ms = 0.0008

// The act behind the title is joined part way through, when there's more to see.
const warm_up_ticks = 40 * ticks_per_second

pub type Phase = title | skating | paused | finale

pub var phase = Phase.title
pub var act = warmed_up_act()

// The stage and bill of the last act that was begun. The one behind the title has its own.
pub var booking = Booking { stage: 1, bill: :evening }

// Whether the understudy has the stage, as she does behind the title.
pub var is_watching = true

pub live is_rehearsing = @act.program == :rehearsal

// Only the player's own whole acts count toward a best or a ghost.
live is_for_keeps = not @is_watching and not @is_rehearsing

pub live caption =
  "Stage {@booking.stage} · {@booking.bill.title}{if @is_rehearsing { " · Rehearsal" } else { "" }}"

// Whether the act that has just ended beat the player's best.
pub var is_record = false

pub live is_steering = @phase == :skating and not @is_watching

// The time that has passed since the last tick.
var spare_ms = 0.0
var pace = 1.0

// Someone who has asked for less motion gets a still picture behind the title.
var prefers_stillness = Window.matches_media("(prefers-reduced-motion: reduce)")

pub live drawn_skater = between_ticks(@act.skater, @spare_ms)

pub live drawn_ghost =
  ghosts.shown?.skater_at(@act.ticks).map(pose => between_ticks(pose, @spare_ms))

// Frames fall between ticks, so she's drawn a little way into her next stride.
fn between_ticks(performer: Skater, ms: F64) -> Skater {
  Skater {
    ..performer,
    position: performer.position + performer.forward() * performer.stride() * ms / tick_ms,
  }
}

pub live lead_on_ghost: Int? = ghosts.shown?.lead_of(@act)

fn warmed_up_act() -> Act {
  var warming = Act(:evening, 1 + Random.below(stages))
  for _ in 0..warm_up_ticks { _ = warming.advance(understudy.steering(warming)) }
  warming
}

pub fn skate_again() { skate(@booking, @act.program) }

pub fn skate_a_new_stage() {
  skate(@booking.on_another_stage(Random.below(stages - 1)), @act.program)
}

pub fn skate(booked: Booking, program: Program) { begin(booked, program, false) }

pub fn watch_understudy(booked: Booking) { begin(booked, :whole_act, true) }

fn begin(booked: Booking, program: Program, is_understudy: Bool) {
  controls.release_all()
  @booking = booked
  @act = booked.opening(program: program)
  @is_watching = is_understudy
  ghosts.dismiss()
  if @is_for_keeps { ghosts.begin(booked) }
  reactions.start_over()
  @spare_ms = 0.0
  @pace = 1.0
  @phase = :skating
  sound.wake()
}

pub fn return_to_title() {
  @act = warmed_up_act()
  ghosts.dismiss()
  reactions.start_over()
  @is_watching = true
  @phase = :title
}

pub fn pause() {
  if @phase != :skating { return }
  controls.release_all()
  @phase = :paused
}

pub fn resume() {
  if @phase != :paused { return }
  @pace = resuming_pace
  @phase = :skating
  sound.wake()
}

// A player who has gone to another window or page can't steer, and a key that's let go there is
// never heard. A browser may send just one of these events.
task pause_when_away {
  loop {
    await Window.wait_for(["blur", "visibilitychange", "pagehide"])
    if @is_steering { pause() }
  }
}

task run_clock {
  run while @phase == :skating or (@phase == :title and not @prefers_stillness)

  var last_frame = await Window.next_frame()
  loop {
    now = await Window.next_frame()
    let_time_pass(min(now - last_frame, longest_frame_ms))
    last_frame = now
  }
}

fn let_time_pass(ms: F64) {
  @spare_ms += ms * @pace
  @pace = min(@pace + ms * pace_gained_per_ms, 1.0)
  while @spare_ms >= tick_ms and not @act.is_over() {
    @spare_ms -= tick_ms
    tick()
  }

  if @act.is_over() { bring_down_curtain() }
}

fn bring_down_curtain() {
  @spare_ms = 0.0
  reactions.start_over()
  @is_record = @is_for_keeps and keep(@act)
  if @phase == :title {
    @act = warmed_up_act()
  } else {
    @phase = :finale
    sound.play_curtain()
  }
}

// Offers a finished act as a best and as a ghost. Returns whether it's the bill's new best.
fn keep(finished: Act) -> Bool {
  proved require finished.program != :rehearsal

  is_best = records.submit(finished.bill, finished.applause())
  ghosts.finish()
  is_best
}

fn tick() {
  steering = if @is_watching { understudy.steering(@act) } else { controls.steering(@act.skater) }
  events = @act.advance(steering)
  ghosts.follow(@act)
  reactions.follow(events, @act)
  if @phase != :title { sound.play(events, @act) }
}

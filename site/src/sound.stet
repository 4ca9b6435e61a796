// The band in the pit. Every sound is made on the spot, from tones and filtered noise.
import browser
import storage
import ./rules/act { Act, Event }
import ./speaker { Speaker, Voice }

live saved_mute = storage.slot("is_muted", false)
pub live is_muted = @saved_mute.value

pub fn toggle_mute() {
  @saved_mute.set(not @is_muted)
  wake()
}

// Call this from the handler of a press, since a browser may start its sound at no other time.
pub fn wake() {
  if not @is_muted { Speaker.wake() }
}

// This is a task so that it also hears of a mute in another tab.
task hush_when_muted {
  run while @is_muted

  Speaker.hush()
}

// The note that's some steps up a pentatonic scale from middle C, in which no two notes clash.
fn note(step: Int) -> F64 {
  semitones = step / 5 * 12 + [0, 2, 4, 7, 9][step % 5]
  261.63 * (F64(semitones) / 12.0).exp2()
}

// Called after each tick, with what happened in it.
pub fn play(events: [Event], act: Act) {
  for i, event in events {
    // Plates that fall together share one crash.
    if event is :broke(_) and events[..i].any(earlier => earlier is :broke(_)) { continue }
    play_one(event, act)
  }
}

fn play_one(event: Event, act: Act) {
  match event {
    // The chimes climb the scale as the figure fills.
    :passed(counted) if counted.is_correct => {
      spinning = act.plates.spinning
      chime(note(3 + act.figures.count_stars(spinning) * 10 / max(spinning.size, 5)))
    }
    :passed(_) => for pitch in [110.0, 116.5] { tone(pitch, :sawtooth, 0.05, 0.3) }
    :hooked => hiss(900.0, 0.12, 0.25)
    :raised(_) => tone(note(0), :triangle, 0.1, 0.25)
    :broke(_) => crash()
    :closed_figure(_) => fanfare(1.2)
  }
}

pub fn play_curtain() { fanfare(4.0) }

fn chime(pitch: F64, delay: F64 = 0.0) {
  tone(pitch, :sine, 0.14, 0.7, delay: delay)
  tone(pitch * 2.76, :sine, 0.03, 0.25, delay: delay)
}

// The plate takes a moment to reach the floor.
fn crash() {
  hiss(4200.0, 0.3, 0.45, delay: 0.35)
  for i, pitch in [2637.0, 3951.0, 3136.0, 4699.0] {
    tone(pitch, :sine, 0.04, 0.15, delay: 0.35 + F64(i) * 0.05)
  }
}

fn fanfare(applause_seconds: F64) {
  for i, step in [5, 7, 8, 10] { chime(note(step), delay: 0.1 + F64(i) * 0.09) }
  hiss(1700.0, 0.12, applause_seconds)
}

fn tone(pitch: F64, wave: OscillatorType, volume: F64, seconds: F64, delay: F64 = 0.0) {
  emit(Voice { timbre: :tone(wave), pitch, volume, seconds, delay })
}

fn hiss(pitch: F64, volume: F64, seconds: F64, delay: F64 = 0.0) {
  emit(Voice { timbre: :hiss, pitch, volume, seconds, delay })
}

fn emit(voice: Voice) {
  if not @is_muted { Speaker.play(voice) }
}

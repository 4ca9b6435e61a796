// Keeps the band from getting too loud. A voice that comes into a crowd is played more softly from
// its start, so nothing is clipped, and what's already ringing is left as it is.

// The voices' levels never add up to more than this, where full scale is 1. It's a little under the
// 0.7 that's promised, since a browser may be late with a voice, or overshoot a sawtooth's corners.
const ceiling = 0.67

// A voice takes at most this much of the room that's left, so that the next has some too.
const largest_helping = 0.9

pub const attack_seconds = 0.008

// The level that a voice has died away to when it stops.
pub const faintest = 0.001

// A voice's level comes up to `volume` just after `start`, and falls exponentially until `end`.
// The times are in seconds, on the sound's own clock.
pub data Envelope { start: F64, end: F64, volume: F64 }

// The most that a voice can add to a sample, since its wave or its noise is within full scale. It
// never rises after the start.
fn Envelope.level_at(self, time: F64) -> F64 {
  if time < @start or time > @end { return 0.0 }
  decay = max(time - @start - attack_seconds, 0.0) / (@end - @start - attack_seconds)
  @volume * (faintest / @volume).pow(decay)
}

type Booked { envelope: Envelope, gain: F64 }

// The voices that are ringing, or are due to.
pub type Headroom { voices: List<Booked> = [] }

pub fn Headroom.new() -> Headroom { Headroom {} }

// Books a voice, and returns the gain to play it at, which is 1 unless that would be too loud. It's
// none if the voice would be too faint to hear.
pub fn Headroom.book(edit self, envelope: Envelope, now: F64) -> F64? {
  @voices.retain(voice => voice.envelope.end >= now)

  // The total only rises as a voice starts, so those are the times to look at.
  var gain = 1.0
  for time in @voices.map(voice => voice.envelope.start) + [envelope.start] {
    wanted = envelope.level_at(time)
    if wanted > 0.0 { gain = min(gain, largest_helping * @room_at(time) / wanted) }
  }

  if envelope.volume * gain < faintest { return none }
  @voices.push(Booked { envelope, gain })
  gain
}

fn Headroom.room_at(self, time: F64) -> F64 {
  ceiling - @voices.sum(voice => voice.gain * voice.envelope.level_at(time))
}

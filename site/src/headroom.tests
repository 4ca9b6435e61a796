fn crash_at(start: F64) -> Envelope { Envelope { start, end: start + 0.45, volume: 0.3 } }

test "a voice is softened only while others leave it too little room" {
  var room = Headroom()
  expect room.book(crash_at(1.0), 0.0) == 1.0 and room.book(crash_at(1.0), 0.0) == 1.0
  expect room.book(crash_at(1.0), 0.0)?.is_near(0.21, 0.001) == true
  expect room.book(crash_at(1.1), 0.0) == 1.0
}

test "a chime is still heard just before a crowd of crashes" {
  var room = Headroom()
  for _ in 0..3 { _ = room.book(crash_at(0.35), 0.0) }
  expect room.book(Envelope { start: 0.0, end: 0.7, volume: 0.14 }, 0.0)?.is_near(0.5, 0.1) == true
}

// A voice, and how long after the last one it's played. The times are in milliseconds.
data Cue {
  gap: Int where 0 <= it <= 60,
  delay: Int where 0 <= it <= 500,
  length: Int where 100 <= it <= 4000,
  percent: Int where 3 <= it <= 100,
}

// The level that Web Audio's two ramps give, in the words of its standard.
fn ramped(envelope: Envelope, time: F64) -> F64 {
  (top, volume) = (envelope.start + 0.008, envelope.volume)
  if time < envelope.start or time >= envelope.end { return 0.0 }
  if time < top { return volume * (time - envelope.start) / 0.008 }
  volume * ((0.001 / volume).ln() * (time - top) / (envelope.end - top)).exp()
}

test "whatever voices are played, their levels add up to less than 0.7 at every millisecond" (
  cues: List<Cue>,
) {
  var room = Headroom(), now = 0, totals = Map<Int, F64>()
  for cue in cues {
    now += cue.gap
    (start, end) = (now + cue.delay, now + cue.delay + cue.length)
    volume = F64(cue.percent) / 100.0
    envelope = Envelope { start: F64(start) / 1000.0, end: F64(end) / 1000.0, volume }
    gain = room.book(envelope, F64(now) / 1000.0) else continue
    expect 0.0 < gain <= 1.0
    for ms in start..end {
      totals.get_or_insert(ms, 0.0) += gain * ramped(envelope, F64(ms) / 1000.0)
    }
  }

  expect totals.all((_, total) => total < 0.7) and totals.is_empty() == cues.is_empty()
}

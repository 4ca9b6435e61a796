// Where the band's sounds come out. It's a port, so that a test can listen in.
import browser
import random
import ./headroom { Envelope, Headroom }

// A tone of some shape, or noise that's filtered to a pitch.
pub type Timbre = tone(OscillatorType) | hiss

// It starts `delay` seconds from now, and then dies away over `seconds`.
pub data Voice { timbre: Timbre, pitch: F64, volume: F64, seconds: F64, delay: F64 }

pub port Speaker {
  // Starts the sound, or wakes it if it has stopped. A browser may allow that only during a press.
  wake()
  play(voice: Voice)

  // Cuts off every voice that has been played so far.
  hush()
}

pub data WebAudio {}

pub WebAudio is Speaker {
  fn wake(self) {
    if context() is some(output) and output.state != :running { resume(output) }
  }

  // While the sound is stopped its clock is too, so any notes would all come at once when it woke.
  fn play(self, voice: Voice) {
    if context() is some(output) and output.state == :running { schedule(output, voice) }
  }

  fn hush(self) { unplug_mixer() }
}

var audio: AudioContext? = none

// This is none if the browser has no sound, or refuses it.
fn context() -> AudioContext? {
  if @audio is none and window.supports("AudioContext") {
    @audio = AudioContext() catch _ { return none }
  }

  @audio
}

// A browser that refuses may fail this or never answer, and the next press tries again.
action resume(output: AudioContext) {
  overlap if running

  await output.resume() catch _ {}
}

fn schedule(output: AudioContext, voice: Voice) {
  start = output.current_time + voice.delay
  envelope = Envelope { start, end: start + voice.seconds, volume: voice.volume }
  gain = @room.book(envelope, output.current_time) else return
  volume = volume_control(output, envelope, gain)
  match voice.timbre {
    :tone(wave) => {
      source = OscillatorNode(output, frequency: voice.pitch, type: wave)
      source.connect(volume)
      source.start(start)
      source.stop(envelope.end)
    }
    :hiss => {
      if @noise is none { @noise = new_noise() }
      source = AudioBufferSourceNode(output, buffer: @noise, loop_value: true)
      filter = BiquadFilterNode(output, frequency: voice.pitch, type: :bandpass)
      source.connect(filter)
      filter.connect(volume)
      source.start(start)
      source.stop(envelope.end)
    }
  }
}

// Every voice goes out through this, so that they can all be cut off together.
var mixer: GainNode? = none
var room = Headroom()

fn mixer_for(output: AudioContext) -> GainNode {
  if @mixer is some(mixer) { return mixer }
  node = GainNode(output)
  node.connect(output.destination)
  @mixer = node
  node
}

fn unplug_mixer() {
  if @mixer is some(mixer) { mixer.disconnect() }
  @mixer = none
  @room = Headroom()
}

// A volume control that comes up at once, and then dies away.
fn volume_control(output: AudioContext, envelope: Envelope, gain: F64) -> GainNode {
  top = envelope.start + headroom.attack_seconds
  node = GainNode(output, gain: 0.0)
  node.gain.set_value_at_time(0.0, envelope.start)
  node.gain.linear_ramp_to_value_at_time(gain * envelope.volume, top)
  node.gain.exponential_ramp_to_value_at_time(gain * headroom.faintest, envelope.end)
  node.connect(mixer_for(output))
  node
}

// A second of noise, which is played on a loop.
const noise_rate = 22_050
var noise: AudioBuffer? = none

fn new_noise() -> AudioBuffer {
  buffer = AudioBuffer(length: noise_rate, sample_rate: noise_rate)
  var rng = random.new(1)
  buffer.copy_to_channel(List.filled_by(noise_rate, _ => F32(rng.float() * 2.0 - 1.0)), 0)
  buffer
}

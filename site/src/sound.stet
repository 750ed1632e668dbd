// The sounds of hopping, which are made on the spot. They're off until the player asks for them.
import browser

pub var is_on = false

// A browser allows sound only after a click, so this is made when the sound is turned on.
var audio: AudioContext? = none

pub fn toggle() {
  @is_on = not @is_on
  if @audio is none and window.supports("AudioContext") { @audio = AudioContext() }
  landing(0)
}

// A pentatonic scale, in hertz, so that he climbs a tune whichever squares he lands on.
const scale = [392.0, 440.0, 523.3, 587.3, 659.3, 784.0, 880.0]

pub fn landing(place: Int) { slide(scale[place] * 0.9, scale[place], seconds: 0.18) }

pub fn splash() { slide(320.0, 70.0, seconds: 0.4) }

pub fn fanfare() {
  for at, pitch in [523.3, 659.3, 784.0, 1046.5] {
    slide(pitch, pitch, seconds: 0.6, delay: 0.12 * F64(at))
  }
}

fn slide(from: F64, to: F64, seconds: F64 = 0.2, delay: F64 = 0.0) {
  if not @is_on { return }
  context = @audio else return
  start = context.current_time + delay
  tone = OscillatorNode(context, type: :triangle)
  tone.frequency.set_value_at_time(from, start)
  tone.frequency.exponential_ramp_to_value_at_time(to, start + seconds / 2.0)
  volume = GainNode(context)
  volume.gain.set_value_at_time(0.2, start)
  volume.gain.exponential_ramp_to_value_at_time(0.001, start + seconds)
  tone.connect(volume)
  volume.connect(context.destination)
  tone.start(start)
  tone.stop(start + seconds)
}

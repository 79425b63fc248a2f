// The goat's noises, which are made up on the spot.
import browser
import storage

live muted = storage.slot("muted", false)
pub live is_muted = @muted.value

// A browser allows sound only after a click or a key press, so this is made for the first noise.
var audio: AudioContext? = none

pub fn toggle() { @muted.set(not @is_muted) }

fn speaker() -> AudioContext? {
  if @is_muted { return none }
  if @audio is none and window.supports("AudioContext") { @audio = AudioContext() }
  @audio
}

pub fn munch() {
  context = speaker() else return
  _ = buzz(context, F64(55 + Random.below(40)), F64(900 + Random.below(900)), 0.07)
}

// A bleat is a nasal note that wobbles as it falls.
pub fn bleat() {
  context = speaker() else return
  (now, seconds) = (context.current_time, 0.7)
  voice = buzz(context, 390.0, 1500.0, seconds)
  voice.frequency.linear_ramp_to_value_at_time(320, now + seconds)

  wobble = OscillatorNode(context, frequency: 11)
  depth = GainNode(context, gain: 26)
  wobble.connect(depth)
  depth.connect(voice.frequency)
  wobble.start(now)
  wobble.stop(now + seconds)
}

// Plays a rough tone through a mouth that rings at `resonance` hertz.
fn buzz(context: AudioContext, pitch: F64, resonance: F64, seconds: F64) -> OscillatorNode {
  now = context.current_time
  tone = OscillatorNode(context, frequency: pitch, type: :sawtooth)
  mouth = BiquadFilterNode(context, frequency: resonance, type: :bandpass)
  volume = GainNode(context)
  volume.gain.set_value_at_time(0, now)
  volume.gain.linear_ramp_to_value_at_time(0.18, now + seconds * 0.15)
  volume.gain.linear_ramp_to_value_at_time(0, now + seconds)
  tone.connect(mouth)
  mouth.connect(volume)
  volume.connect(context.destination)
  tone.start(now)
  tone.stop(now + seconds)
  tone
}

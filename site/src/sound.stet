// The yard's noises, each made of a few fading tones.
import browser
import storage

pub table Noise | pitches: List<F64>                | seconds: F64 | volume: F64 {
  lever         | [190.0, 410.0]                    | 0.07         | 0.08
  clink         | [1320.0, 1975.0]                  | 0.35         | 0.08
  crash         | [62.0, 87.0, 131.0, 233.0, 349.0] | 0.5          | 0.14
  groan         | [311.0, 330.0]                    | 0.7          | 0.1
  whistle       | [587.0, 740.0, 880.0]             | 1.8          | 0.07
}

live muting = storage.slot("muted", false)
pub live is_muted = @muting.value

// A browser allows sound only after a click or a key press, so this waits for the first release.
var audio: AudioContext? = none

pub fn toggle() {
  @muting.set(not @is_muted)
  prepare()
}

pub fn prepare() {
  if @is_muted { return }
  if @audio is none and window.supports("AudioContext") { @audio = AudioContext() }
}

pub fn make(noise: Noise) {
  if @is_muted { return }
  context = @audio else return
  now = context.current_time
  volume = GainNode(context)
  volume.gain.set_value_at_time(noise.volume, now)
  volume.gain.exponential_ramp_to_value_at_time(0.001, now + noise.seconds)
  volume.connect(context.destination)
  for pitch in noise.pitches {
    tone = OscillatorNode(context, frequency: pitch, type: :triangle)
    tone.connect(volume)
    tone.start(now)
    tone.stop(now + noise.seconds)
  }
}

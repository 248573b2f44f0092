// The game's few sounds, which are all made from sliding tones.
import browser
import storage

pub type Sound = hop(bounce: Int) | bump(bounce: Int) | peel | put_on | wilt | boarded | missed

live muted = storage.slot("muted", false)
pub live is_muted = @muted.value

// A browser allows sound only after a click or a key press, so this is made for the first note.
var audio: AudioContext? = none

pub fn toggle() { @muted.set(not @is_muted) }

pub fn play(sound: Sound) {
  if @is_muted { return }
  match sound {
    :hop(bounce) => tone(170.0, 300.0 + 4.0 * F64(bounce), 0.2)
    :bump(bounce) => tone(120.0, 50.0 + 3.0 * F64(bounce), 0.16)
    :peel => tone(1100.0, 220.0, 0.22)
    :put_on => tone(220.0, 1100.0, 0.22)
    :wilt => tone(420.0, 130.0, 0.8)
    :boarded => chime([523.0, 659.0, 784.0, 1047.0])
    :missed => chime([392.0, 311.0, 233.0])
  }
}

fn chime(pitches: [F64]) {
  for i, pitch in pitches { tone(pitch, pitch, 0.9, delay: 0.2 * F64(i)) }
}

fn tone(from: F64, to: F64, seconds: F64, delay: F64 = 0.0) {
  if @audio is none and window.supports("AudioContext") { @audio = AudioContext() }
  context = @audio else return
  start = context.current_time + delay

  wave = OscillatorNode(context, type: :triangle)
  wave.frequency.set_value_at_time(from, start)
  wave.frequency.exponential_ramp_to_value_at_time(to, start + seconds)
  volume = GainNode(context)
  volume.gain.set_value_at_time(0.2, start)
  volume.gain.exponential_ramp_to_value_at_time(0.001, start + seconds)

  wave.connect(volume)
  volume.connect(context.destination)
  wave.start(start)
  wave.stop(start + seconds)
}

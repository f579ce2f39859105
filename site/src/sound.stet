// The noises of the building site, each made from a few sliding tones.
import browser
import ./saves
import ./settle { Event }

// A browser allows sound only after a click or a key press, so this is made for the first noise.
var audio: AudioContext? = none

pub fn play(event: Event) {
  match event {
    :move(:pump(_)) => {
      for click in 0..3 {
        tone(:square, 900.0, 400.0, 0.025, delay: 0.05 * F64(click), volume: 0.03)
      }

      tone(:triangle, 110.0, 190.0, 0.22)
    }
    :move(:let_down(_)) => tone(:triangle, 190.0, 110.0, 0.22)
    :move(:crib(_)) => {
      for knock in 0..3 {
        tone(:triangle, 240.0, 150.0, 0.05, delay: 0.08 * F64(knock))
      }
    }
    :move(:chock(_)) => tone(:triangle, 420.0, 220.0, 0.07)
    :move(:unchock(_)) => tone(:triangle, 220.0, 420.0, 0.07)
    :crack => {
      for snap in 0..5 {
        tone(:sawtooth, 2600.0, 180.0, 0.04, delay: 0.028 * F64(snap))
      }
    }
    :roll => {
      for bump in 0..7 { tone(:triangle, 95.0, 70.0, 0.08, delay: 0.055 * F64(bump)) }
    }
    :sink => tone(:sine, 220.0, 45.0, 0.45, volume: 0.3)
  }
}

pub fn play_fanfare() {
  for index, pitch in [392.0, 523.25, 659.25, 783.99] {
    tone(:triangle, pitch, pitch, 0.7, delay: 0.11 * F64(index))
  }
}

// Pitches are in hertz, and times in seconds.
fn tone(
  wave: OscillatorType,
  from: F64,
  to: F64,
  length: F64,
  delay: F64 = 0.0,
  volume: F64 = 0.12,
) {
  if saves.is_muted { return }
  if @audio is none and window.supports("AudioContext") { @audio = AudioContext() }
  context = @audio else return
  start = context.current_time + delay

  oscillator = OscillatorNode(context, type: wave)
  oscillator.frequency.set_value_at_time(from, start)
  oscillator.frequency.exponential_ramp_to_value_at_time(to, start + length)
  fade = GainNode(context)
  fade.gain.set_value_at_time(volume, start)
  fade.gain.exponential_ramp_to_value_at_time(0.001, start + length)

  oscillator.connect(fade)
  fade.connect(context.destination)
  oscillator.start(start)
  oscillator.stop(start + length)
}

// The game's few sounds, which are all made of short tones.
import browser
import storage
import ./rules/road { Stars }
import ./rules/trip { Move }

// Stet's notice of a failed save would cover the choices, and this isn't worth a warning.
live muting = storage.slot("muted", false, shows_notice: false)

pub live is_muted = @muting.value

// A browser allows sound only after a click or a key press, so this is made for the first tone.
var audio: AudioContext? = none

pub fn toggle() { @muting.set(not @is_muted) }

pub fn play_move(move: Move) {
  match move {
    :pull_in => for tick in 0..4 {
      click(if tick % 2 == 0 { 1100.0 } else { 800.0 }, F64(tick) * 0.24)
    }
    :take_photo => {
      click(2400.0, 0.0)
      click(1500.0, 0.09)
      for notch in 0..6 { click(320.0, 0.4 + F64(notch) * 0.045) }
    }
    :drive_past | :leave => {}
  }
}

// A chime climbs one note of a pentatonic scale for each star.
pub fn play_rating(stars: Stars) {
  for step, semitones in [0, 2, 4, 7, 9, 12, 14, 16, 19, 24][..stars] {
    frequency = 261.63 * (F64(semitones) / 12.0).exp2()
    tone(:triangle, frequency, F64(step) * 0.07, if step == stars - 1 { 0.9 } else { 0.25 }, 0.12)
  }
}

fn click(frequency: F64, delay: F64) { tone(:square, frequency, delay, 0.035, 0.05) }

// The delay and the length are in seconds.
fn tone(wave: OscillatorType, frequency: F64, delay: F64, length: F64, loudness: F64) {
  if @is_muted { return }
  if @audio is none and window.supports("AudioContext") { @audio = AudioContext() }
  context = @audio else return
  start = context.current_time + delay
  source = OscillatorNode(context, frequency: frequency, type: wave)
  volume = GainNode(context)
  volume.gain.set_value_at_time(loudness, start)
  volume.gain.exponential_ramp_to_value_at_time(0.001, start + length)
  source.connect(volume)
  volume.connect(context.destination)
  source.start(start)
  source.stop(start + length)
}

// The knock of wood on wood, and a few notes for each ruling.
import browser
import storage
import ./rules/referee { Ruling }

live muted = storage.slot("muted", false)
pub live is_muted = @muted.value

// A browser allows sound only after a click or a key press, so this is made for the first knock.
var audio: AudioContext? = none

pub fn toggle() { @muted.set(not @is_muted) }

// `force` is from 0 to 1.
pub fn knock(force: F64) {
  loudness = 0.04 + 0.3 * force
  tone(620.0, loudness, 0.0, 0.07)
  tone(1480.0, loudness / 2.0, 0.0, 0.035)
}

pub fn announce(ruling: Ruling) {
  for i, pitch in tune(ruling) { tone(pitch, 0.1, 0.11 * F64(i), 0.6) }
}

table tune(ruling: Ruling) -> List<F64> {
  :fresh_ball(_) => [659.3]
  :hoop(_)       => [659.3, 880.0]
  :complete      => [440.0, 554.4, 659.3, 880.0, 1108.7]
  :ended(_)      => [293.7, 220.0]
}

// The times are in seconds.
fn tone(pitch: F64, loudness: F64, delay: F64, lasts: F64) {
  if @is_muted { return }
  if @audio is none and window.supports("AudioContext") { @audio = AudioContext() }
  context = @audio else return
  start = context.current_time + delay
  wave = OscillatorNode(context, frequency: pitch, type: :triangle)
  volume = GainNode(context)
  volume.gain.set_value_at_time(loudness, start)
  volume.gain.exponential_ramp_to_value_at_time(0.001, start + lasts)
  wave.connect(volume)
  volume.connect(context.destination)
  wave.start(start)
  wave.stop(start + lasts)
}

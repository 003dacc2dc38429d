// Stone thuds for a fall, and a lyre for a rise. All of it is made on the spot, from plain tones.
import browser
import ./court { Move }
import ./poses
import ./saved

// A pentatonic scale, in hertz, with a note for each drum of the longest line.
const scale = [293.7, 329.6, 392.0, 440.0, 523.3, 587.3, 659.3, 784.0]

// A browser allows sound only after a click or a key press, so this is made for the first move.
var audio: AudioContext? = none

// The move is shown over `seconds`, and the sounds keep time with it.
pub fn of_move(move: Move, seconds: F64) {
  for index in 1..move.line.length() {
    level = F64(index)
    match move.motion {
      :fall => thud(120.0 + 18.0 * level, delay: seconds * poses.impact + 0.03 * (level - 1.0))
      :rise => pluck(scale[index - 1], delay: seconds * 0.2 + 0.11 * level)
    }
  }
}

pub fn of_refusal() { thud(85.0, delay: 0.0) }

pub fn of_victory(delay: F64) {
  for index, note in [196.0, 293.7, 392.0, 493.9, 587.3, 784.0] {
    pluck(note, delay: delay + 0.09 * F64(index), length: 2.2)
  }
}

fn thud(frequency: F64, delay: F64 = 0.0) {
  tone(frequency, frequency * 0.35, delay, 0.22, 0.3)
  tone(frequency * 5.3, frequency * 2.0, delay, 0.05, 0.06)
}

fn pluck(frequency: F64, delay: F64 = 0.0, length: F64 = 0.9) {
  tone(frequency, frequency, delay, length, 0.11)
  tone(frequency * 2.0, frequency * 2.0, delay, length / 3.0, 0.03)
}

// A tone that slides from one frequency to another as it dies away.
fn tone(from: F64, to: F64, delay: F64, length: F64, loudness: F64) {
  if saved.progress.is_muted { return }
  if @audio is none and window.supports("AudioContext") { @audio = AudioContext() }
  context = @audio else return
  start = context.current_time + delay
  source = OscillatorNode(context, type: :triangle)
  source.frequency.set_value_at_time(from, start)
  source.frequency.exponential_ramp_to_value_at_time(to, start + length)
  volume = GainNode(context, gain: 0.0)
  volume.gain.set_value_at_time(0.0, start)
  volume.gain.linear_ramp_to_value_at_time(loudness, start + 0.005)
  volume.gain.exponential_ramp_to_value_at_time(0.001, start + length)
  source.connect(volume)
  volume.connect(context.destination)
  source.start(start)
  source.stop(start + length)
}

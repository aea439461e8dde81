// A few noises for the verdicts, made as they're needed.
import browser
import storage
import ./interview
import ./rules/verdict { Verdict }

// These match the moments when the style sheet brings the stamp down.
const stamp_seconds = 0.68
const late_stamp_seconds = 1.18

live muted = storage.slot("three-children-one-coat.muted", false)
pub live is_muted = @muted.value

// A browser allows sound only after a click or a key press, so this is made for the first note.
var audio: AudioContext? = none

pub fn toggle() { @muted.set(not @is_muted) }

task accompany {
  restart on interview.ruling

  verdict = interview.ruling else return
  if not @is_muted {
    for note in tune(verdict) { play(note) }
  }
}

// A note slides from one pitch to another, in hertz. Its times are in seconds.
data Note { from: F64, to: F64, delay: F64, length: F64 }

fn thud(delay: F64) -> Note { Note { from: 150.0, to: 45.0, delay, length: 0.16 } }

fn tune(verdict: Verdict) -> List<Note> {
  match verdict {
    :tumbled => [
      Note { from: 950.0, to: 180.0, delay: 0.0, length: 0.85 },
      thud(0.85),
      thud(late_stamp_seconds),
    ]
    :refused => [thud(stamp_seconds), Note { from: 165.0, to: 130.0, delay: 0.9, length: 0.5 }]
    :approved(stars) => [thud(stamp_seconds)].list() + List.filled_by(stars, chime)
  }
}

// Each star rings a little higher than the last.
fn chime(index: Int) -> Note {
  pitch = 528.0 + 132.0 * F64(index)
  Note { from: pitch, to: pitch, delay: 0.9 + 0.14 * F64(index), length: 0.7 }
}

fn play(note: Note) {
  if @audio is none and window.supports("AudioContext") { @audio = AudioContext() }
  context = @audio else return
  start = context.current_time + note.delay
  end = start + note.length
  tone = OscillatorNode(context, type: :triangle)
  tone.frequency.set_value_at_time(note.from, start)
  tone.frequency.exponential_ramp_to_value_at_time(note.to, end)
  volume = GainNode(context)
  volume.gain.set_value_at_time(0.2, start)
  volume.gain.exponential_ramp_to_value_at_time(0.005, end)
  tone.connect(volume)
  volume.connect(context.destination)
  tone.start(start)
  tone.stop(end)
}

// Plays each cue as a few short notes.
import browser
import ./cues { Cue }

const note_seconds = 0.07

// A browser allows sound only after a click or a key press, so this is made for the first note.
var audio: AudioContext? = none

table pitches(cue: Cue) -> List<F64> {
  :swing    => [220.0, 294.0]
  :card     => [784.0]
  :holdup   => [587.0, 494.0, 587.0]
  :shutter  => [1568.0, 1175.0]
  :blockage => [165.0, 147.0, 131.0, 131.0]
}

pub fn play(cue: Cue) {
  if @audio is none and window.supports("AudioContext") { @audio = AudioContext() }
  context = @audio else return
  for i, pitch in pitches(cue) {
    start = context.current_time + F64(i) * note_seconds
    end = start + 2.5 * note_seconds
    tone = OscillatorNode(context, frequency: pitch, type: :triangle)
    volume = GainNode(context)
    volume.gain.set_value_at_time(0.15, start)
    volume.gain.exponential_ramp_to_value_at_time(0.001, end)
    tone.connect(volume)
    volume.connect(context.destination)
    tone.start(start)
    tone.stop(end)
  }
}

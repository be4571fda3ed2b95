// Plays notes. It's a port, so that a test can listen.
import browser
import ./music { Note, Voice }

const middle_c_hertz = 261.63

pub port Speaker {
  play(note: Note)
}

// A browser allows sound only after a click or a key, so the context is made for the first note.
var audio: AudioContext? = none

pub data WebAudio {}

pub WebAudio is Speaker {
  fn play(self, note: Note) { chime(note) }
}

table wave_of(voice: Voice) -> OscillatorType {
  :chime => :triangle
  :reed  => :square
}

// A square wave sounds much louder than a triangle of the same height.
table gain_of(voice: Voice) -> F64 {
  :chime => 1.0
  :reed  => 0.4
}

fn chime(note: Note) {
  if @audio is none and window.supports("AudioContext") { @audio = AudioContext() }
  context = @audio else return
  start = context.current_time + note.delay
  frequency = middle_c_hertz * (F64(note.pitch) / 12.0).exp2()
  tone = OscillatorNode(context, frequency: frequency, type: wave_of(note.voice))
  volume = GainNode(context, gain: 0.0)
  volume.gain.set_value_at_time(0.0, start)
  volume.gain.linear_ramp_to_value_at_time(note.volume * gain_of(note.voice), start + 0.008)
  volume.gain.exponential_ramp_to_value_at_time(0.0005, start + note.seconds)
  tone.connect(volume)
  volume.connect(context.destination)
  tone.start(start)
  tone.stop(start + note.seconds)
}

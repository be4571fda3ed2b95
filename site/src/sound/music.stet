// What a show sounds like. Each beat's note follows the light's height, so a figure has its own
// tune.
import ../rules/pose { Hand }
import ../rules/score { Score, Timing }
import ../rules/show { Show }

pub type Voice = chime | reed

// A pitch is in semitones above middle C.
pub data Note {
  pitch: Int,
  volume: F64 = 0.14,
  seconds: F64 = 1.4,
  delay: F64 = 0.0,
  voice: Voice = :chime,
}

const pentatonic = [-5, -3, 0, 2, 4, 7, 9, 12, 14, 16]
const height_per_note = 92.0

pub fn for_beat(current: Show) -> List<Note> {
  if current.phase == :counting { return [Note { pitch: 19, volume: 0.1, seconds: 0.15 }] }
  degree = F64(pentatonic.size) / 2.0 - current.dance.now().outer.light().y / height_per_note
  [Note { pitch: pentatonic[degree.to_int_clamped(0, pentatonic.size - 1)], volume: 0.09 }]
}

// The partner answers in another voice, a fourth lower, so that both hands at once make a chord.
pub fn for_press(hand: Hand, timing: Timing) -> List<Note> {
  if hand == :outer { return chimes_for(timing) }
  chimes_for(timing).map(note => Note { ..note, pitch: note.pitch - 5, voice: :reed })
}

fn chimes_for(timing: Timing) -> List<Note> {
  match timing {
    :exact => [Note { pitch: 24 }, Note { pitch: 31, volume: 0.07, delay: 0.05 }]
    :early | :late => [Note { pitch: 24, seconds: 0.7 }]
    :stray => [Note { pitch: -6, seconds: 0.3 }]
  }
}

// A closed figure gets a chord, which climbs higher with each star.
pub fn for_ending(earned: Score) -> List<Note> {
  match earned.ending {
    :closed => strum([-12, -5, 0, 4, 7, 12, 16, 19, 24][..3 + 2 * earned.stars()])
    :open => strum([2, -3])
    :tangled => strum([-10, -11, -17])
  }
}

fn strum(pitches: [Int]) -> List<Note> {
  List.filled_by(pitches.size, i => Note {
    pitch: pitches[i],
    volume: 0.1,
    seconds: 2.5,
    delay: 0.09 * F64(i),
  })
}

// Says which poi didn't come home, for the verdict and for the composer's advice.
import ../rules/circle { degrees }
import ../rules/pose { OpenEnd }
import ../rules/routine { Routine }

// This follows "the", as in "outer poi ended 60° from its start, and the partner 120°". In a solo,
// only the outer poi can be left open, so that's just "poi".
pub fn describe(plan: Routine, ends: [OpenEnd], verb: Str) -> Text {
  noun = if plan.is_duet() { ends[0].hand.noun } else { "poi" }
  first = "{noun} {verb} {degrees(ends[0].steps)}° from its start"
  other = ends.get(1) else return first
  "{first}, and the {other.hand.noun} {degrees(other.steps)}°"
}

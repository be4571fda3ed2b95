// The player's choice of cord for the outer poi. Another length can tangle a routine, so a figure
// is checked again on it, and keeps its own cord if it fails.
import ./figure { Figure }
import ./poi { CordLength }
import ./pose { Hand }
import ./routine { Routine }
import ./show

pub table CordChoice | label: Str {
  short              | "Short"
  usual              | "Usual"
  long               | "Long"
}

pub fn CordChoice.length_for(self, plan: Routine) -> CordLength {
  match self {
    :short => poi.shortest_cord
    :usual => plan.cord
    :long => poi.longest_cord
  }
}

pub fn CordChoice.fitted_to(self, usual: Frozen<Figure>) -> Frozen<Figure> {
  claim if self == :usual { result == usual }
  claim if self == :short { result == restrung(usual, 120) }
  claim if self == :long { result == restrung(usual, 200) }

  restrung(usual, @length_for(usual.plan))
}

// The figure on a cord of this length, or as it was if it could tangle on that.
pub fn restrung(usual: Frozen<Figure>, length: CordLength) -> Frozen<Figure> {
  spec wanted = Routine { ..usual.plan, cord: length }
  claim if Figure.check(wanted) succeeds { result.plan == wanted } else { result == usual }

  if length == usual.plan.cord { return usual }
  Frozen.of(Figure.check(Routine { ..usual.plan, cord: length }) catch _ { return usual })
}

// The player needn't learn a figure again for another cord.
pub proof fn cord_keeps_the_time(usual: Frozen<Figure>, choice: CordChoice, hand: Hand, tick: Int) {
  claim if choice.fitted_to(usual) returns target {
    target.plan.form == usual.plan.form
      and show.beat_ms(target.plan) == show.beat_ms(usual.plan)
      and target.plan.rings(hand).has(tick) == usual.plan.rings(hand).has(tick)
  }
}

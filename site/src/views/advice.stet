// What the composer says of a routine, and how to mend one that's refused.
import ../rules/composing
import ../rules/figure { Flaw }
import ../rules/poi { Turns }
import ../rules/pose { Hand, OpenEnd }
import ../rules/routine { Routine, petals_at }
import ./open_ends

const no_room = "It leaves no room for a slip."
const spread_arms = "Set the arms nearer to 180° apart."
const flip_a_beat = "Try flipping another beat."

pub fn describe(plan: Routine, found: Flaw?) -> Text {
  flaw = found else return "It closes, and the cords never meet."
  match flaw {
    :tangled(tick) => "It tangles in beat {plan.form.beat_number(tick)}. {spread_arms}"
    :open(ends) => "The {open_ends.describe(plan, ends, "ends")}. {way_to_close(plan, ends)}"
    :could_tangle(tick) => {
      beat = plan.form.beat_number(tick)
      "{no_room} A slip could make the cords meet in beat {beat}. {spread_arms}"
    }
    :could_be_open(hands) =>
      "{no_room} A slip could leave {named(plan, hands)} open. {way_to_settle(plan, hands)}"
  }
}

fn named(plan: Routine, hands: [Hand]) -> Text {
  if not plan.is_duet() { return "it" }
  if hands is [hand] { "the {hand.noun}" } else { "both poi" }
}

fn way_to_close(plan: Routine, ends: [OpenEnd]) -> Text {
  hands = ends.map(end => end.hand)
  speeds = settings(hands, hand => composing.closing_turns(plan, hand)) else return flip_a_beat
  if plan.is_duet() { "Try {speeds}." } else { "It would close at {speeds}." }
}

// A faster poi's wrist makes up a slip sooner.
fn way_to_settle(plan: Routine, hands: [Hand]) -> Text {
  speeds = settings(
    hands,
    hand => composing.closing_turns(plan, hand).filter(turns => turns > plan.flower(hand).turns),
  ) else return flip_a_beat
  "Try {speeds}."
}

// Gives each hand's speeds in the words of its slider.
fn settings(hands: [Hand], speeds_of: fn(Hand) -> List<Turns>) -> Text? {
  var parts = List<Text>()
  for hand in hands {
    parts.push(match hand {
      :outer => "{try listed(speeds_of(hand).map(turns => Int(turns)))} turns a lap"
      :partner => "{try listed(speeds_of(hand).map(turns => petals_at(turns)))} petals"
    })
  }

  parts.join(", and ")
}

fn listed(numbers: [Int]) -> Text? {
  var words = numbers.map(number => "{number}")
  last = try words.pop()
  if words.is_empty() { last } else { "{words.join(", ")} or {last}" }
}

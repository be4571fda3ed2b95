// What the page says of a finished dance.
import ../game
import ../rules/circle
import ../rules/performance { Ending, Performance }
import ../rules/pose { OpenEnd }
import ../rules/score { Score }

table headline(ending: Ending) -> Str {
  :closed  => "Closed"
  :open    => "Left open"
  :tangled => "Tangled"
}

pub view Verdict(earned: Score) {
  <p class="verdict">
    <strong>"{headline(earned.ending)} · {earned.percent_traced}% traced"</strong>
    <Stars count={earned.stars()}/>
  </p>
  <p class="reason">"{misses(earned.missed_rings)}{reason(earned, game.current.dance)}"</p>
}

pub view Stars(count: Int) {
  <span class="stars" role="img" aria-label="{count} of 3 stars">
    for star in 1..=3 { <span class.is-won={star <= count}>"★"</span> }
  </span>
}

fn misses(missed: Int) -> Text {
  if missed == 0 { "" } else { "You missed {missed.with_noun("ring", "rings")}. " }
}

fn reason(earned: Score, dance: Performance) -> Text {
  match earned.ending {
    :tangled => "The cords met in beat {dance.target.plan.form.beat_number(dance.tick())}."
    :open => what_stayed_open(dance.now().open_ends(dance.poses[0]), dance.target.plan.is_duet())
    :closed if earned.missed_rings > 0 => "A star needs a press for every ring."
    :closed => match score.percent_for_star.get(earned.stars()) {
      some(needed) => "The next star is at {needed}%."
      none => "Beautifully done."
    }
  }
}

fn what_stayed_open(ends: [OpenEnd], is_duet: Bool) -> Text {
  strayed = "ended {circle.degrees(ends[0].steps)}° from its start"
  if not is_duet { return "The arm came home, but the poi {strayed}." }
  hand = ends[0].hand
  other =
    ends.get(1) else return "The {hand.other().noun} came home, but the {hand.noun} {strayed}."
  "The {hand.noun} {strayed}, and the {other.hand.noun} {circle.degrees(other.steps)}°."
}

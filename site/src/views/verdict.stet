// What the page says of a finished dance.
import ../game
import ../rules/performance { Ending, Performance }
import ../rules/score { Score }
import ./open_ends

table headline(ending: Ending) -> Str {
  :closed  => "Closed"
  :open    => "Left open"
  :tangled => "Tangled"
}

pub view Verdict(earned: Score) {
  <p class="verdict">
    <strong>"{headline(earned.ending)} · {earned.percent_traced}% traced"</strong>
    <Stars count={earned.stars()}/>
  </p>
  <p class="reason">"{misses(earned.missed_rings)}{reason(earned, game.current.dance)}"</p>
}

pub view Stars(count: Int) {
  <span class="stars" role="img" aria-label="{count} of 3 stars">
    for star in 1..=3 { <span class.is-won={star <= count}>"★"</span> }
  </span>
}

fn misses(missed: Int) -> Text {
  if missed == 0 { "" } else { "You missed {missed.with_noun("ring", "rings")}. " }
}

fn reason(earned: Score, dance: Performance) -> Text {
  match earned.ending {
    :tangled => "The cords met in beat {dance.target.plan.form.beat_number(dance.tick())}."
    :open => what_came_home(dance)
    :closed if earned.missed_rings > 0 => "A star needs a press for every ring."
    :closed => match score.percent_for_star.get(earned.stars()) {
      some(needed) => "The next star is at {needed}%."
      none => "Beautifully done."
    }
  }
}

fn what_came_home(dance: Performance) -> Text {
  (plan, ends) = (dance.target.plan, dance.now().open_ends(dance.poses[0]))
  strayed = open_ends.describe(plan, ends, "ended")
  [end] = ends else return "The {strayed}."
  home = if plan.is_duet() { end.hand.other().noun } else { "arm" }
  "The {home} came home, but the {strayed}."
}

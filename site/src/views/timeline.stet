// The routine's beats in a row for each hand, with its rings on them and the player's presses
// below.
import ../game
import ../rules/pose { Hand }

fn percent_at(tick: Int) -> F64 {
  (100.0 * F64(tick) / F64(game.plan.form.ticks())).round_to(2)
}

pub view Timeline() {
  for hand in game.plan.played_hands() { <Row hand={hand}/> }
}

view Row(hand: Hand) {
  live presses = game.presses(hand)

  <div class="timeline hand-{hand.name}" aria-hidden="true">
    for beat in 0..game.plan.form.beats() {
      <span
        class="beat"
        class.loops={game.plan.spin_in(hand, beat) == :loops}
        class.petals={game.plan.spin_in(hand, beat) == :petals}
      ></span>
    }
    for ring in game.plan.rings(hand) {
      <span class="ring" style.left="{percent_at(ring)}%"></span>
    }
    for i, press in @presses key i {
      <span class="press timing-{press.timing.name}" style.left="{percent_at(press.tick)}%"></span>
    }
    <span class="playhead" style.left="{percent_at(game.current.poses().size - 1)}%"></span>
  </div>
}

// Carries the rules over from whole steps to places on the stage. Nothing here runs in the page.
import ./circle { Point, Step, direction, steps_between, steps_per_turn, wrap }
import ./poi { Poi, glides }

part proofs/geometry

// The furthest that anything can move in a tick, across the stage or up and down it.
const stride = 7.2

fn is_within(limit: F64, a: Point, b: Point) -> Bool {
  (a.x - b.x).abs() <= limit and (a.y - b.y).abs() <= limit
}

// A light is always its cord's length from its hand, but for rounding.
pub proof fn cord_is_taut(swung: Poi) {
  claim ((swung.light() - swung.hand()).length() - F64(swung.cord)).abs() <= 1e-6

  circle_is_smooth(swung.arm_step)
  circle_is_smooth(swung.step)
  keeps_length(shape_of(swung), F64(swung.reach), F64(swung.cord))
}

pub proof fn nothing_jumps(before: Poi, after: Poi) {
  require glides(before, after)

  claim is_within(stride, before.hand(), after.hand())
  claim is_within(stride, before.light(), after.light())

  shape_changes_little(before, after)
  moves_little(shape_of(before), shape_of(after), F64(before.reach), F64(before.cord))
}

// Carries the rules over from whole steps to places on the stage. Nothing here runs in the page.
import ./circle { Point, Step, direction, steps_between, steps_per_turn, wrap }
import ./poi { Poi, glides }
import ./pose { Pose, clearance, follows }

part proofs/geometry

// The furthest that anything can move in a tick, across the stage or up and down it.
const stride = 7.2

fn is_within(limit: F64, a: Point, b: Point) -> Bool {
  (a.x - b.x).abs() <= limit and (a.y - b.y).abs() <= limit
}

// A light is always its cord's length from its hand, but for rounding.
pub proof fn cord_is_taut(swung: Poi) {
  claim ((swung.light() - swung.hand()).length() - F64(swung.cord)).abs() <= 1e-6

  circle_is_smooth(swung.arm_step)
  circle_is_smooth(swung.step)
  keeps_length(shape_of(swung), F64(swung.reach), F64(swung.cord))
}

pub proof fn nothing_jumps(before: Poi, after: Poi) {
  require glides(before, after)

  claim is_within(stride, before.hand(), after.hand())
  claim is_within(stride, before.light(), after.light())

  shape_changes_little(before, after)
  moves_little(shape_of(before), shape_of(after), F64(before.reach), F64(before.cord))
}

// The place on a cord that's this far from the hand.
fn bead(swung: Poi, along: F64) -> Point { swung.hand() + direction(swung.step) * along }

// Both of these point right, left, down or up. The margin is far more than a tick's path curves.
fn is_same_side(first: Point, second: Point) -> Bool {
  (first.x > 1.0 and second.x > 1.0)
    or (first.x < -1.0 and second.x < -1.0)
    or (first.y > 1.0 and second.y > 1.0)
    or (first.y < -1.0 and second.y < -1.0)
}

// Tangles are only looked for at whole ticks. That misses no crossing, since a place on one cord
// that's clear of a place on the other is still on the same side of it a tick later.
pub proof fn cords_cannot_pass(before: Pose, after: Pose, on_outer: F64, on_partner: F64) {
  spec apart = bead(before.outer, on_outer) - bead(before.partner, on_partner)

  require 0.0 <= on_outer <= F64(before.outer.cord)
    and 0.0 <= on_partner <= F64(before.partner.cord)
  require follows(before, after) and apart.length() >= clearance

  claim is_same_side(apart, bead(after.outer, on_outer) - bead(after.partner, on_partner))

  bead_moves_little(before.outer, after.outer, on_outer)
  bead_moves_little(before.partner, after.partner, on_partner)
  gap_outlasts_two_strides(
    bead(before.outer, on_outer),
    bead(after.outer, on_outer),
    bead(before.partner, on_partner),
    bead(after.partner, on_partner),
  )
}

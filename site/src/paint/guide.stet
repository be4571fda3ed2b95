// What the player follows: the faint target, and rings that close in on its corners.
import browser
import ../rules/circle { Point }
import ../rules/figure { Figure }
import ../rules/pose { Hand, Pose }
import ./brush { Brush }
import ./palette { Palette, color, shade }
import ./performer { light_radius }
import ./trail

// A ring takes this many beats to close.
const warning_beats = 2.0

// The outer poi's rings are circles. The partner's are diamonds, which reach further at their tips.
const corner_radius = 17.0
const diamond_tip = 4.0
const ring_width = 3.0
const steps_per_dot = 70
const alarm_hue = 0

pub fn draw_outline(brush: Brush, target: Figure, colors: Palette, width: F64, opacity: F64) {
  for hand in target.plan.played_hands() {
    for stroke in trail.strokes(target.poses, hand) {
      ink = color(colors.hue_of(hand, stroke.spin), lightness: 80, opacity: opacity)
      brush.line(stroke.points, width, ink)
    }
  }
}

// Dots the next beat of the target, since a busy figure crosses itself many times.
pub fn draw_way_ahead(brush: Brush, target: Figure, hand: Hand, tick: Int) {
  span = target.plan.form.ticks_per_beat()
  for ahead in tick..min(tick + span, target.poses.size) {
    if ahead % (steps_per_dot / target.plan.flower(hand).turns) != 0 { continue }
    nearness = 1.0 - F64(ahead - tick) / F64(span)
    brush.dot(target.poses[ahead].poi(hand).light(), 3.2, "rgb(255 255 255 / {nearness})")
  }
}

// Marks the corners that are still to come, each in the color of the spin that follows it.
pub fn draw_rings(brush: Brush, target: Figure, hand: Hand, colors: Palette, tick: Int) {
  for place, ring in target.plan.rings(hand).filter(later => later >= tick) {
    turning = target.poses[ring].poi(hand)
    (corner, hue) = (turning.light(), colors.hue_of(hand, turning.spin))
    brush.dot(corner, 4.5, color(hue, lightness: 85, opacity: 0.8))
    if place == 0 and is_next_visit(target, hand, tick, ring) {
      if target.plan.is_duet() { draw_ring(brush, hand, corner, corner_radius, 13.0, shade) }
      draw_ring(brush, hand, corner, corner_radius, ring_width, "white")
    }

    share_left = F64(ring - tick) / F64(target.plan.form.ticks_per_beat()) / warning_beats
    if share_left < 1.0 {
      ink = color(hue, lightness: 80, opacity: 1.0 - share_left)
      draw_ring(brush, hand, corner, corner_radius + 90.0 * share_left, 4.0, ink)
    }
  }
}

fn draw_ring(brush: Brush, hand: Hand, corner: Point, radius: F64, width: F64, ink: Str) {
  match hand {
    :outer => brush.circle(corner, radius, width, ink)
    :partner => brush.diamond(corner, radius + diamond_tip, width, ink)
  }
}

// A light may run through a corner's place, or brush past it, before it turns there. The white ring
// waits until that's over, so that touching it always means "press".
fn is_next_visit(target: Figure, hand: Hand, tick: Int, ring: Int) -> Bool {
  corner = target.poses[ring].poi(hand).light()
  touching = corner_radius
    + ring_width
    + light_radius
    + if hand == :outer { 0.0 } else { diamond_tip }
  for before in tick..ring - target.plan.form.ticks_per_beat() / 2 {
    if (target.poses[before].poi(hand).light() - corner).length() < touching { return false }
  }

  true
}

// Shows where a dance went wrong: the cords that caught, or the ends that didn't meet.
pub fn draw_flaw(brush: Brush, poses: [Pose]) {
  (first, last) = (poses[0], poses[poses.size - 1])
  if last.is_tangled() {
    for poi in [last.outer, last.partner] { mark(brush, poi.hand(), poi.light()) }
  } else {
    brush.pen.set_line_dash([2.0, 16.0])
    for end in last.open_ends(first) {
      mark(brush, first.poi(end.hand).light(), last.poi(end.hand).light())
    }

    brush.pen.set_line_dash(List<F64>())
  }
}

fn mark(brush: Brush, from: Point, to: Point) {
  brush.line([from, to], 13.0, color(alarm_hue))
  brush.line([from, to], 5.0, "white")
  for end in [from, to] {
    brush.glow(end, 60.0, alarm_hue, 1.0)
    brush.dot(end, 10.0, "white")
  }
}

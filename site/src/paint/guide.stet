// What the player follows: the faint target, and rings that close in on its corners.
import browser
import ../rules/circle { Point }
import ../rules/figure { Figure }
import ../rules/pose { Pose }
import ./brush { Brush }
import ./palette { Palette, color }
import ./performer { light_radius }
import ./trail

// A ring takes this many beats to close.
const warning_beats = 2.0
const corner_radius = 17.0
const ring_width = 3.0
const steps_per_dot = 70
const alarm_hue = 0

pub fn draw_outline(brush: Brush, target: Figure, colors: Palette, width: F64, opacity: F64) {
  for stroke in trail.strokes(target.poses, pose => pose.lead) {
    brush.line(
      stroke.points,
      width,
      color(colors.hue_of(stroke.spin), lightness: 80, opacity: opacity),
    )
  }
}

// Dots the next beat of the target, since a busy figure crosses itself many times.
pub fn draw_way_ahead(brush: Brush, target: Figure, tick: Int) {
  span = target.plan.form.ticks_per_beat()
  for ahead in tick..min(tick + span, target.poses.size) {
    if ahead % (steps_per_dot / target.plan.turns) != 0 { continue }
    nearness = 1.0 - F64(ahead - tick) / F64(span)
    brush.dot(target.poses[ahead].lead.light(), 3.2, "rgb(255 255 255 / {nearness})")
  }
}

// Marks the corners that are still to come, each in the color of the spin that follows it.
pub fn draw_cues(brush: Brush, target: Figure, colors: Palette, tick: Int) {
  for place, cue in target.plan.cues(:lead).filter(later => later >= tick) {
    lead = target.poses[cue].lead
    (corner, hue) = (lead.light(), colors.hue_of(lead.spin))
    brush.dot(corner, 4.5, color(hue, lightness: 85, opacity: 0.8))
    if place == 0 and is_next_visit(target, tick, cue) {
      brush.ring(corner, corner_radius, ring_width, "white")
    }

    share_left = F64(cue - tick) / F64(target.plan.form.ticks_per_beat()) / warning_beats
    if share_left < 1.0 {
      ink = color(hue, lightness: 80, opacity: 1.0 - share_left)
      brush.ring(corner, corner_radius + 90.0 * share_left, 4.0, ink)
    }
  }
}

// A light may run through a corner's place, or brush past it, before it turns there. The white ring
// waits until that's over, so that touching it always means "press".
fn is_next_visit(target: Figure, tick: Int, cue: Int) -> Bool {
  corner = target.poses[cue].lead.light()
  touching = corner_radius + ring_width + light_radius
  for before in tick..cue - target.plan.form.ticks_per_beat() / 2 {
    if (target.poses[before].lead.light() - corner).length() < touching { return false }
  }

  true
}

// Shows where a dance went wrong: the cords that caught, or the two ends that didn't meet.
pub fn draw_flaw(brush: Brush, poses: [Pose]) {
  (first, last) = (poses[0], poses[poses.size - 1])
  if last.is_tangled() {
    for poi in [last.lead, last.partner] { mark(brush, poi.hand(), poi.light()) }
  } else if not last.closes(first) {
    brush.pen.set_line_dash([2.0, 16.0])
    mark(brush, first.lead.light(), last.lead.light())
    brush.pen.set_line_dash(List<F64>())
  }
}

fn mark(brush: Brush, from: Point, to: Point) {
  brush.line([from, to], 13.0, color(alarm_hue))
  brush.line([from, to], 5.0, "white")
  for end in [from, to] {
    brush.glow(end, 60.0, alarm_hue, 1.0)
    brush.dot(end, 10.0, "white")
  }
}

// The long exposure. Light builds up on a canvas, so each frame only has to add what's new.
import browser
import ../rules/poi { Poi }
import ../rules/pose { Pose }
import ../rules/routine { Routine }
import ./brush { Brush }
import ./palette { Palette, color }
import ./trail { Stroke }

// A cord leaves a faint ray each time that it has turned about this far.
const steps_per_ray = 30
const rays_per_glow = 2

// The partner is dimmer, so that the eye stays on the outer poi. A duet gives the partner a
// stronger line, but no more haze, which would burn out the middle of the flower.
const partner_brightness = 0.5
const duet_line = 0.8

pub type Film { brush: Brush, colors: Palette, partner_line: F64, exposed_to: Int = 0 }

pub fn Film.new(canvas: HTMLCanvasElement, pixels: Int, plan: Routine) -> Film {
  partner_line = if plan.is_duet() { duet_line } else { partner_brightness }
  Film { brush: Brush(canvas, pixels), colors: palette.of(plan.form), partner_line }
}

// Paints a whole dance at once, and returns the brush for drawing over it.
pub fn develop(
  canvas: HTMLCanvasElement,
  pixels: Int,
  plan: Routine,
  poses: [Pose],
) -> ignorable Brush {
  var exposure = Film(canvas, pixels, plan)
  exposure.expose(poses)
  exposure.brush
}

pub fn Film.canvas(self) -> HTMLCanvasElement { @brush.pen.canvas }

// Takes all the poses of a dance so far. If there are fewer than before, it has begun again.
pub fn Film.expose(edit self, poses: [Pose]) {
  if poses.size <= @exposed_to {
    @brush.wipe()
    @exposed_to = 0
  }

  @brush.blend(:lighter)
  for tick in @exposed_to + 1..poses.size {
    (outer, partner) = (poses[tick].outer, poses[tick].partner)
    @add_haze(outer, tick, @colors.hue_of(:outer, outer.spin), 1.0)
    @add_haze(partner, tick, @colors.hue_of(:partner, partner.spin), partner_brightness)
  }

  // Keeping the lighter color, where adding would double it, hides the joins between frames.
  @brush.blend(:lighten)
  fresh = poses[@exposed_to..]
  for stroke in trail.strokes(fresh, :partner) {
    @add_line(stroke, @colors.hue_of(:partner, stroke.spin), @partner_line)
  }

  for stroke in trail.strokes(fresh, :outer) {
    @add_line(stroke, @colors.hue_of(:outer, stroke.spin), 1.0)
  }

  @exposed_to = poses.size - 1
}

fn Film.add_haze(self, poi: Poi, tick: Int, hue: Int, brightness: F64) {
  ticks_per_ray = steps_per_ray / poi.turns
  if tick % ticks_per_ray != 0 { return }
  (hand, light) = (poi.hand(), poi.light())
  ray = color(hue, opacity: 0.11 * brightness)
  for share in [0.85, 0.3] {
    @brush.line([light, light + (hand - light) * share], 1.5, ray)
  }

  if tick % (ticks_per_ray * rays_per_glow) == 0 { @brush.glow(light, 44.0, hue, 0.2 * brightness) }
}

fn Film.add_line(self, stroke: Stroke, hue: Int, brightness: F64) {
  @brush.line(stroke.points, 7.5 * brightness, color(hue))
  @brush.line(stroke.points, 3.0 * brightness, color(hue, lightness: 90))
}

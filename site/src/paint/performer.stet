// The performer, who is a silhouette, and the two poi.
import browser
import ../rules/circle { Point }
import ../rules/poi { Poi }
import ../rules/pose { Hand, Pose }
import ./brush { Brush }
import ./palette { Palette, color, shade }

pub const light_radius = 14.0

const cloth = "#262147"
const rim = "#5d559b"
const floor_y = 486.0
const shoulder_x = 40.0
const arm_length = 280.0

// These are SVG paths.
const dress = """
  M-12-62 L-13-36 C-24-22-50-24-54-2 C-56 40-36 80-34 122 C-60 200-84 340-112 450
  Q0 478 112 450 C84 340 60 200 34 122 C36 80 56 40 54-2 C50-24 24-22 13-36 L12-62Z
  """
const feet = "M-44 450 L-42 474-66 486-24 486-22 450Z M44 450 L42 474 66 486 24 486 22 450Z"
const head = "M0-50 C-38-56-46-130 0-132 C46-130 38-56 0-50Z"
const topknot = "M0-128 C-26-130-22-162 0-162 C22-162 26-130 0-128Z"

pub fn draw_body(brush: Brush, pose: Pose, colors: Palette) {
  for hand in Hand.all {
    draw_floor_glow(brush, pose.poi(hand), colors.hue_of(hand, pose.poi(hand).spin))
  }

  // A slightly larger shape behind the first gives it one unbroken edge.
  draw_silhouette(brush, pose, 5.0, rim)
  draw_silhouette(brush, pose, 1.0, cloth)
}

fn draw_silhouette(brush: Brush, pose: Pose, edge: F64, ink: Str) {
  brush.pen.fill_style = ink
  brush.pen.stroke_style = ink
  brush.pen.line_width = edge
  for outline in [feet, dress, head, topknot] {
    shape = Path2D(outline)
    brush.pen.fill(shape)
    brush.pen.stroke(shape)
  }

  draw_arm(brush, shoulder_x, pose.outer.hand(), edge, ink)
  draw_arm(brush, -shoulder_x, pose.partner.hand(), edge, ink)
}

// The shoulder leans toward the hand, and the elbow trails behind it. Half of the elbow's bend is
// toward the audience, and so isn't seen.
fn draw_arm(brush: Brush, side: F64, hand: Point, edge: F64, ink: Str) {
  shoulder = Point { x: side } + hand * 0.04
  along = hand - shoulder
  bend = max(arm_length.powi(2) - along.length().powi(2), 1600.0).sqrt() / 4.0
  elbow = shoulder + along * 0.5 + Point { x: along.y, y: -along.x } * (bend / along.length())
  brush.line([shoulder, elbow], 24.0 + edge, ink)
  brush.line([elbow, hand], 17.0 + edge, ink)
  brush.dot(hand, 13.0 + edge / 2.0, ink)
}

// A light casts a pool on the floor, which brightens as it swings low.
fn draw_floor_glow(brush: Brush, poi: Poi, hue: Int) {
  light = poi.light()
  nearness = (light.y + floor_y) / (2.0 * floor_y)
  brush.pen.save()
  brush.pen.translate(light.x * 0.5, floor_y)
  brush.pen.scale(1, 0.11)
  brush.glow(Point {}, 280.0, hue, 0.1 + 0.5 * nearness * nearness)
  brush.pen.restore()
}

pub fn draw_poi(brush: Brush, pose: Pose, colors: Palette, is_duet: Bool) {
  partner_hue = colors.hue_of(:partner, pose.partner.spin)
  draw_light(brush, pose.partner, partner_hue, 0.7)

  // In a duet, the partner's light has the shape of its rings.
  if is_duet {
    brush.diamond(pose.partner.light(), light_radius + 3.0, 5.0, shade)
    brush.diamond(pose.partner.light(), light_radius - 2.0, 4.0, color(partner_hue, lightness: 85))
  }

  draw_light(brush, pose.outer, colors.hue_of(:outer, pose.outer.spin), 1.0)
}

fn draw_light(brush: Brush, poi: Poi, hue: Int, size: F64) {
  light = poi.light()
  brush.blend(:lighter)
  brush.line([poi.hand(), light], 3.0, color(hue, lightness: 80, opacity: 0.8))
  brush.glow(light, 60.0 * size, hue, 1.0)
  brush.blend(:source_over)
  brush.dot(light, light_radius * size, color(hue, lightness: 75))
  brush.dot(light, 10.0 * size, "white")
}

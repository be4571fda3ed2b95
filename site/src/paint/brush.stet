// A few strokes that all the drawings share. They take places on the stage, and not pixels.
import browser
import math { tau }
import ../rules/circle { Point }
import ./palette { color }

// The stage is a square of this width, with the performer's chest in its middle.
pub const stage_width = 1040.0

pub data Brush { pen: CanvasRenderingContext2D }

// Sizes the canvas, which also wipes it, and fits the stage to it.
pub fn Brush.new(canvas: HTMLCanvasElement, pixels: Int) -> Brush {
  canvas.width = pixels
  canvas.height = pixels
  pen = canvas.get_context("2d") else panic("this browser can't draw on a canvas")
  scale = F64(pixels) / stage_width
  pen.scale(scale, scale)
  pen.translate(stage_width / 2.0, stage_width / 2.0)
  pen.line_cap = :round
  pen.line_join = :round
  Brush { pen }
}

pub fn Brush.wipe(self) {
  @pen.clear_rect(-stage_width / 2.0, -stage_width / 2.0, stage_width, stage_width)
}

pub fn Brush.blend(self, mode: GlobalCompositeOperation) { @pen.global_composite_operation = mode }

pub fn Brush.layer(self, mode: GlobalCompositeOperation, opacity: F64, draw: fn()) {
  @pen.save()
  @blend(mode)
  @pen.global_alpha = opacity
  draw()
  @pen.restore()
}

pub fn Brush.cover_with(self, canvas: HTMLCanvasElement) {
  @pen.draw_image(canvas, -stage_width / 2.0, -stage_width / 2.0, stage_width, stage_width)
}

pub fn Brush.line(self, points: [Point], width: F64, ink: Str) {
  @pen.begin_path()
  for point in points { @pen.line_to(point.x, point.y) }
  @stroke(width, ink)
}

pub fn Brush.circle(self, center: Point, radius: F64, width: F64, ink: Str) {
  @trace_circle(center, radius)
  @stroke(width, ink)
}

// A square that stands on a corner, which is `radius` from its center.
pub fn Brush.diamond(self, center: Point, radius: F64, width: F64, ink: Str) {
  @pen.begin_path()
  for (x, y) in [(0.0, -radius), (radius, 0.0), (0.0, radius), (-radius, 0.0)] {
    @pen.line_to(center.x + x, center.y + y)
  }

  @pen.close_path()
  @stroke(width, ink)
}

pub fn Brush.dot(self, center: Point, radius: F64, ink: Str) {
  @trace_circle(center, radius)
  @pen.fill_style = ink
  @pen.fill()
}

pub fn Brush.glow(self, center: Point, radius: F64, hue: Int, strength: F64) {
  falloff = @pen.create_radial_gradient(center.x, center.y, 0, center.x, center.y, radius)
  falloff.add_color_stop(0, color(hue, opacity: strength))
  falloff.add_color_stop(0.35, color(hue, opacity: strength * 0.35))
  falloff.add_color_stop(1, color(hue, opacity: 0.0))
  @trace_circle(center, radius)
  @pen.fill_style = falloff
  @pen.fill()
}

fn Brush.trace_circle(self, center: Point, radius: F64) {
  @pen.begin_path()
  @pen.arc(center.x, center.y, radius, 0, tau)
}

fn Brush.stroke(self, width: F64, ink: Str) {
  @pen.line_width = width
  @pen.stroke_style = ink
  @pen.stroke()
}

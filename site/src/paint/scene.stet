// Puts together each frame of one show.
import browser
import ../rules/figure { Figure }
import ../rules/pose { Pose }
import ../rules/show { Show }
import ./brush { Brush }
import ./film { Film }
import ./guide
import ./palette { Palette, color }
import ./performer

// The exposure is kept dim during a dance, so that the cords and the target can be seen through it.
const dancing_exposure = 0.42
const demonstration_exposure = 0.8

// The newest part of a trail is bright, for as far as the poi turns in this many steps.
const tail_steps = 1000
const ticks_per_tail_piece = 4

pub type Scene { brush: Brush, outline: HTMLCanvasElement, exposure: Film, colors: Palette }

pub fn Scene.new(canvas: HTMLCanvasElement, pixels: Int, target: Figure) -> Scene {
  colors = palette.of(target.plan.form)
  outline = document.create_element("canvas")
  guide.draw_outline(Brush(outline, pixels), target, colors, 3.0, 0.36)
  exposure = Film(document.create_element("canvas"), pixels, colors)
  Scene { brush: Brush(canvas, pixels), outline, exposure, colors }
}

// As the picture develops, everything else fades from it.
pub fn Scene.draw(edit self, current: Show) {
  poses = current.poses()
  tick = poses.size - 1
  presence = 1.0 - current.developed
  dimmed = if current.phase == :watching { demonstration_exposure } else { dancing_exposure }
  @exposure.expose(poses)

  @brush.wipe()
  @brush.layer(:source_over, presence, () => {
    performer.draw_body(@brush, poses[tick], @colors)
    @brush.cover_with(@outline)
  })

  @brush.layer(
    :lighter,
    dimmed * presence + current.developed,
    () => @brush.cover_with(@exposure.canvas()),
  )
  @brush.layer(:source_over, presence, () => {
    @draw_tail(poses)
    guide.draw_cues(@brush, current.dance.target.value, @colors, tick)
    performer.draw_poi(@brush, poses[tick], @colors)
  })

  if current.dance.ending() is not none { guide.draw_flaw(@brush, poses) }
}

fn Scene.draw_tail(self, poses: [Pose]) {
  length = tail_steps / poses[0].lead.turns
  for age in 0..min(length, poses.size - ticks_per_tail_piece) by ticks_per_tail_piece {
    newer = poses[poses.size - 1 - age].lead
    older = poses[poses.size - 1 - age - ticks_per_tail_piece].lead
    freshness = 1.0 - F64(age) / F64(length)
    ink = color(@colors.hue_of(older.spin), lightness: 76, opacity: freshness)
    @brush.line([older.light(), newer.light()], 3.0 + 9.0 * freshness, ink)
  }
}

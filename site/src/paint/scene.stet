// Puts together each frame of one show.
import browser
import ../rules/figure { Figure }
import ../rules/pose { Hand, Pose }
import ../rules/show { Show }
import ./brush { Brush }
import ./film { Film }
import ./guide
import ./palette { Palette, color }
import ./performer
import ./trail

// The exposure is kept dim during a dance, so that the cords and the target can be seen through it.
const dancing_exposure = 0.55
const demonstration_exposure = 0.8

// A duet has twice as much to see through it.
const duet_dimming = 0.7

// The newest part of a trail is bright, for as far as the poi turns in this many steps.
const tail_steps = 1000
const tail_coats = 10

pub type Scene { brush: Brush, outline: HTMLCanvasElement, exposure: Film, colors: Palette }

pub fn Scene.new(canvas: HTMLCanvasElement, pixels: Int, target: Figure) -> Scene {
  colors = palette.of(target.plan.form)
  outline = document.create_element("canvas")
  guide.draw_outline(Brush(outline, pixels), target, colors, 3.0, 0.36)
  exposure = Film(document.create_element("canvas"), pixels, target.plan)
  Scene { brush: Brush(canvas, pixels), outline, exposure, colors }
}

// As the picture develops, everything else fades from it.
pub fn Scene.draw(edit self, current: Show) {
  poses = current.poses()
  tick = poses.size - 1
  presence = 1.0 - current.developed
  var dimmed = if current.phase == :watching { demonstration_exposure } else { dancing_exposure }
  if current.plan().is_duet() { dimmed *= duet_dimming }
  @exposure.expose(poses)

  @brush.wipe()
  @brush.layer(:source_over, presence, () => {
    performer.draw_body(@brush, poses[tick], @colors)
    @brush.cover_with(@outline)
  })

  @brush.layer(
    :lighter,
    dimmed * presence + current.developed,
    () => @brush.cover_with(@exposure.canvas()),
  )
  @brush.layer(:source_over, presence, () => {
    target = current.dance.target.value
    hands = target.plan.played_hands()
    for hand in hands { @draw_tail(poses, hand) }
    for hand in hands {
      guide.draw_way_ahead(@brush, target, hand, tick)
      guide.draw_rings(@brush, target, hand, @colors, tick)
    }

    performer.draw_poi(@brush, poses[tick], @colors, target.plan.is_duet())
  })

  if current.dance.ending() is not none { guide.draw_flaw(@brush, poses) }
}

// Each coat is shorter and wider than the last, which tapers the tail.
fn Scene.draw_tail(self, poses: [Pose], hand: Hand) {
  for coat in 0..tail_coats {
    ticks = tail_steps / poses[0].poi(hand).turns * (tail_coats - coat) / tail_coats
    for stroke in trail.strokes(poses[max(poses.size - ticks, 0)..], hand) {
      ink = color(@colors.hue_of(hand, stroke.spin), lightness: 76, opacity: 0.25)
      @brush.line(stroke.points, 4.0 + F64(coat), ink)
    }
  }
}

import browser
import ./paint/brush { Brush }
import ./paint/film { Film }
import ./paint/palette
import ./paint/performer
import ./rules/repertoire { Piece }

fn paint(canvas: HTMLCanvasElement) {
  target = Piece.lotus.figure()
  colors = palette.of(target.plan.form)
  var exposure = Film(document.create_element("canvas"), 800, colors)
  exposure.expose(target.poses[..=3000])
  stage = Brush(canvas, 800)
  performer.draw_body(stage, target.poses[3000], colors)
  stage.blend(:lighter)
  stage.cover_with(exposure.canvas())
  performer.draw_poi(stage, target.poses[3000], colors)
}

view Page() {
  <main class="dark">
    <canvas role="img" aria-label="The stage" on.mount={paint(element)}></canvas>
  </main>
}

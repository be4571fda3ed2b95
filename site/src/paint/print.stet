// A dance's long exposure as a picture to keep, on a night sky and with a caption.
import browser
import ../rules/performance { Performance }
import ./brush { Brush, stage_width }
import ./film
import ./palette { night_sky }

const pixels = 1600

pub fn make(dance: Performance, title: Str) -> HTMLCanvasElement {
  exposure = document.create_element("canvas")
  film.develop(exposure, pixels, dance.target.plan, dance.poses)

  paper = document.create_element("canvas")
  printer = Brush(paper, pixels)
  printer.pen.fill_style = night_sky
  printer.pen.fill_rect(-stage_width / 2.0, -stage_width / 2.0, stage_width, stage_width)
  printer.cover_with(exposure)
  printer.pen.font = "italic 18px Palatino, Georgia, serif"
  printer.pen.text_align = :center
  printer.pen.fill_style = "#a9a3cc"
  printer.pen.fill_text("{title}  ·  Petals of Light", 0, stage_width / 2.0 - 20.0)
  paper
}

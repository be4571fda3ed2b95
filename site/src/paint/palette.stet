// The colors of the lights. The outer poi's loops are always golden, and each form has its own for
// the rest.
import ../rules/poi { Spin }
import ../rules/pose { Hand }
import ../rules/routine { Form }

// These are in degrees.
pub data Hues { loops: Int, petals: Int }

// The partner only draws loops in a duet.
pub data Palette { outer: Hues, partner: Hues }

pub table of(form: Form) -> Palette {
  :single    => Palette { outer: hues(40, 330), partner: hues(235, 185) }
  :twofold   => Palette { outer: hues(44, 165), partner: hues(310, 255) }
  :threefold => Palette { outer: hues(38, 280), partner: hues(210, 160) }
  :fourfold  => Palette { outer: hues(46, 355), partner: hues(150, 205) }
  :fivefold  => Palette { outer: hues(34, 320), partner: hues(145, 200) }
  :sixfold   => Palette { outer: hues(44, 200), partner: hues(335, 285) }
}

fn hues(loops: Int, petals: Int) -> Hues { Hues { loops, petals } }

pub fn Palette.hue_of(self, hand: Hand, spin: Spin) -> Int {
  own = if hand == :outer { @outer } else { @partner }
  if spin == :loops { own.loops } else { own.petals }
}

// The page has this as --night-sky in style.css, since it needs it before any code has run.
pub const night_sky = "#06050f"

// Two trails can burn the middle of a duet white, so a ring or a light there needs a dark edge.
// It's the sky, at an opacity of 80%.
pub const shade = "{night_sky}cc"

pub fn color(hue: Int, lightness: Int = 60, opacity: F64 = 1.0) -> Text {
  "hsl({hue} 100% {lightness}% / {opacity})"
}

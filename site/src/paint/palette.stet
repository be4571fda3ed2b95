// The colors of the lights. The outer poi's loops are always golden, and each form has its own for
// the rest.
import ../rules/poi { Spin }
import ../rules/pose { Hand }
import ../rules/routine { Form }

// These are hues, in degrees. The partner only draws loops in a duet.
pub data Palette { loops: Int, petals: Int, partner: Int, partner_loops: Int }

pub table of(form: Form) -> Palette {
  :single    => Palette { loops: 40, petals: 330, partner: 185, partner_loops: 235 }
  :twofold   => Palette { loops: 44, petals: 165, partner: 255, partner_loops: 310 }
  :threefold => Palette { loops: 38, petals: 280, partner: 160, partner_loops: 210 }
  :fourfold  => Palette { loops: 46, petals: 355, partner: 205, partner_loops: 150 }
  :fivefold  => Palette { loops: 34, petals: 320, partner: 200, partner_loops: 145 }
  :sixfold   => Palette { loops: 44, petals: 200, partner: 285, partner_loops: 335 }
}

pub fn Palette.hue_of(self, hand: Hand, spin: Spin) -> Int {
  (loops, petals) = if hand == :outer { (@loops, @petals) } else { (@partner_loops, @partner) }
  if spin == :loops { loops } else { petals }
}

// Two trails can burn the middle of a duet white, so a ring or a light there needs a dark edge.
pub const shade = "rgb(6 5 15 / 0.8)"

pub fn color(hue: Int, lightness: Int = 60, opacity: F64 = 1.0) -> Text {
  "hsl({hue} 100% {lightness}% / {opacity})"
}

// Gives the style sheets the hues of a form's lights, for everything that's inside it.
import ../paint/palette
import ../rules/routine { Form }

pub view Tinted(form: Form, children: view(), ...div) {
  live colors = palette.of(form)

  <div
    style.--loops={@colors.outer.loops}
    style.--petals={@colors.outer.petals}
    style.--partner-loops={@colors.partner.loops}
    style.--partner-petals={@colors.partner.petals}
    ...
  >
    children()
  </div>
}

// Petals of Light. The rules are in rules/, the drawing is in paint/, and the markup is in views/.
import widgets/toasts
import ./game
import ./keys
import ./paint/palette
import ./views/controls { Controls }
import ./views/gallery { Gallery }
import ./views/stage { Stage }
import ./views/timeline { Timeline }

view Page() {
  live colors = palette.of(game.plan.form)

  <main
    class="dark theater"
    style.--loops={@colors.loops}
    style.--petals={@colors.petals}
    style.--partner={@colors.partner}
    on.keydown={keys.press(event)}
  >
    <header><h1>"Petals " <i>"of"</i> " Light"</h1></header>
    <div class="house"><Stage key={game.show_number}/><Timeline/></div>
    <div class="wings"><Controls/><Gallery/></div>
    <toasts.ToastList/>
  </main>
}

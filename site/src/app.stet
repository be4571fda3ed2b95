// Petals of Light. The rules are in rules/, the drawing is in paint/, and the markup is in views/.
import widgets/toasts
import ./game
import ./keys
import ./paint/palette
import ./sound/speaker { Speaker, WebAudio }
import ./views/canvases
import ./views/controls { Controls }
import ./views/gallery { Gallery }
import ./views/masthead { Masthead }
import ./views/stage { Stage }
import ./views/timeline { Timeline }

with Speaker = WebAudio {}

view Page() {
  live colors = palette.of(game.plan.form)

  <main
    class="dark theater"
    style.--loops={@colors.outer.loops}
    style.--petals={@colors.outer.petals}
    style.--partner-loops={@colors.partner.loops}
    style.--partner-petals={@colors.partner.petals}
    on.mount={canvases.count_losses()}
    on.keydown={keys.press(event)}
  >
    <Masthead/>
    <div class="house"><Stage key={game.show_number}/><Timeline/></div>
    <div id="wings" class="wings"><Controls/><Gallery/></div>
    <toasts.ToastList/>
  </main>
}

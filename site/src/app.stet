// Petals of Light. The rules are in rules/, the drawing is in paint/, and the markup is in views/.
import widgets/toasts
import ./game
import ./keys
import ./sound/speaker { Speaker, WebAudio }
import ./views/canvases
import ./views/controls { Controls }
import ./views/gallery { Gallery }
import ./views/masthead { Masthead }
import ./views/stage { Stage }
import ./views/timeline { Timeline }
import ./views/tinted { Tinted }

with Speaker = WebAudio {}

view Page() {
  <main class="dark" on.mount={canvases.count_losses()} on.keydown={keys.press(event)}>
    <Tinted class="theater" form={game.plan.form}>
      <Masthead/>
      <div class="house"><Stage key={game.show_number}/><Timeline/></div>
      <div id="wings" class="wings"><Controls/><Gallery/></div>
      <toasts.ToastList/>
    </Tinted>
  </main>
}

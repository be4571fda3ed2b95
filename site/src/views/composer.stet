// A dialog for writing a routine of one's own. It can't be performed until it passes the check.
import browser
import icons { Icon }
import widgets/dialog
import ../drafting
import ../game
import ../paint/film
import ../paint/guide
import ../rules/composing
import ../rules/figure { Figure, Flaw }
import ../rules/notation
import ../rules/routine { Routine }
import ./advice
import ./canvases
import ./routine_fields { RoutineFields }
import ./tinted { Tinted }

const preview_pixels = 720

type Review = sound(Figure) | flawed(Flaw)

fn review(plan: Routine) -> Review {
  :sound(Figure.check(plan) catch flaw { return :flawed(flaw) })
}

pub view ComposeButton() {
  var is_open = false

  // A slider that goes in the middle of a drag never says that the drag has ended.
  fn close() {
    drafting.settle()
    @is_open = false
  }

  <button
    on.click={
      game.pause()
      @is_open = true
    }
  >
    <Icon name={icons.flower}/>"Compose"
  </button>
  if @is_open {
    <Composer on.close={close()}/>
  }
}

view Composer(on.close) {
  live plan = drafting.plan
  live outcome = review(@plan)
  live flaw = if @outcome is :flawed(found) { some(found) } else { none }

  fn surprise() {
    drafting.change(composing.invent(Random.below(1_000_000_000), is_duet: @plan.is_duet()).plan)
  }

  fn perform() {
    :sound(target) = @outcome else return
    game.perform(target)
    on.close()
  }

  <dialog.Dialog class="composer" aria-label="Compose a figure" on.close={on.close()}>
    <Tinted class="desk" form={@plan.form}>
      <h2>"Compose a figure"</h2>
      <div class="proof">
        <canvas
          role="img"
          aria-label="Your figure"
          key={(notation.write(@plan), canvases.losses)}
          on.mount={paint(element, @plan, @flaw)}
        ></canvas>
        <p role="status" class.is-flawed={@flaw is not none}>{advice.describe(@plan, @flaw)}</p>
      </div>
      <RoutineFields/>
      <footer>
        <button on.click={surprise()}>
          <Icon name={icons.dices}/>"Surprise me"
        </button>
        <button disabled={not drafting.can_undo} on.click={drafting.undo()}>
          <Icon name={icons.undo_2}/>"Undo"
        </button>
        <button class="ghost" on.click={on.close()}>"Close"</button>
        <button class="primary grand" disabled={@flaw is not none} on.click={perform()}>
          "Perform it"
        </button>
      </footer>
    </Tinted>
  </dialog.Dialog>
}

fn paint(canvas: HTMLCanvasElement, plan: Routine, flaw: Flaw?) {
  var poses = plan.rehearse()
  if flaw is some(:tangled(tick)) { poses.truncate(tick + 1) }
  guide.draw_flaw(film.develop(canvas, preview_pixels, plan, poses), poses)
}

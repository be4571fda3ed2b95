// A dialog for writing a routine of one's own. It can't be performed until it passes the check.
import browser
import icons { Icon }
import widgets/dialog
import ../drafting
import ../game
import ../paint/film
import ../paint/guide
import ../paint/palette
import ../rules/circle
import ../rules/composing
import ../rules/figure { Figure, Flaw }
import ../rules/notation
import ../rules/poi { Turns }
import ../rules/pose { Hand, OpenEnd }
import ../rules/routine { Routine, petals_at }
import ./canvases
import ./routine_fields { RoutineFields }

const preview_pixels = 720

type Review = sound(Figure) | flawed(Flaw)

fn review(plan: Routine) -> Review {
  :sound(Figure.check(plan) catch flaw { return :flawed(flaw) })
}

pub view ComposeButton() {
  var is_open = false

  // A slider that goes in the middle of a drag never says that the drag has ended.
  fn close() {
    drafting.settle()
    @is_open = false
  }

  <button
    on.click={
      game.pause()
      @is_open = true
    }
  >
    <Icon name={icons.flower}/>"Compose"
  </button>
  if @is_open {
    <Composer on.close={close()}/>
  }
}

view Composer(on.close) {
  live plan = drafting.plan
  live outcome = review(@plan)
  live colors = palette.of(@plan.form)

  fn surprise() {
    drafting.change(composing.invent(Random.below(1_000_000_000), is_duet: @plan.is_duet()).plan)
  }

  fn perform() {
    :sound(target) = @outcome else return
    game.perform(target)
    on.close()
  }

  <dialog.Dialog class="composer" aria-label="Compose a figure" on.close={on.close()}>
    <div
      class="desk"
      style.--loops={@colors.outer.loops}
      style.--petals={@colors.outer.petals}
      style.--partner-loops={@colors.partner.loops}
      style.--partner-petals={@colors.partner.petals}
    >
      <h2>"Compose a figure"</h2>
      <div class="proof">
        <canvas
          role="img"
          aria-label="Your figure"
          key={(notation.write(@plan), canvases.losses)}
          on.mount={paint(element, @plan, @outcome)}
        ></canvas>
        <p role="status" class.is-flawed={@outcome is :flawed(_)}>{describe(@plan, @outcome)}</p>
      </div>
      <RoutineFields/>
      <footer>
        <button on.click={surprise()}>
          <Icon name={icons.dices}/>"Surprise me"
        </button>
        <button disabled={not drafting.can_undo} on.click={drafting.undo()}>
          <Icon name={icons.undo_2}/>"Undo"
        </button>
        <button class="ghost" on.click={on.close()}>"Close"</button>
        <button class="primary grand" disabled={@outcome is :flawed(_)} on.click={perform()}>
          "Perform it"
        </button>
      </footer>
    </div>
  </dialog.Dialog>
}

fn paint(canvas: HTMLCanvasElement, plan: Routine, outcome: Review) {
  var poses = plan.rehearse()
  if outcome is :flawed(:tangled(tick)) { poses.truncate(tick + 1) }
  guide.draw_flaw(film.develop(canvas, preview_pixels, plan, poses), poses)
}

const no_room = "It leaves no room for a slip."
const spread_arms = "Set the arms nearer to 180° apart."

fn describe(plan: Routine, outcome: Review) -> Text {
  match outcome {
    :sound(_) => "It closes, and the cords never meet."
    :flawed(:tangled(tick)) => "It tangles in beat {plan.form.beat_number(tick)}. {spread_arms}"
    :flawed(:open(ends)) => "{what_is_open(plan, ends)} {way_to_close(plan, ends)}"
    :flawed(:could_tangle(tick)) => {
      beat = plan.form.beat_number(tick)
      "{no_room} A slip could make the cords meet in beat {beat}. {spread_arms}"
    }
    :flawed(:could_be_open(hands)) =>
      "{no_room} A slip could leave {named(plan, hands)} open. {way_to_settle(plan, hands)}"
  }
}

fn what_is_open(plan: Routine, ends: [OpenEnd]) -> Text {
  noun = if plan.is_duet() { ends[0].hand.noun } else { "poi" }
  first = "The {noun} ends {circle.degrees(ends[0].steps)}° from its start"
  other = ends.get(1) else return "{first}."
  "{first}, and the {other.hand.noun} {circle.degrees(other.steps)}°."
}

fn named(plan: Routine, hands: [Hand]) -> Text {
  if not plan.is_duet() { return "it" }
  if hands is [hand] { "the {hand.noun}" } else { "both poi" }
}

const flip_a_beat = "Try flipping another beat."

fn way_to_close(plan: Routine, ends: [OpenEnd]) -> Text {
  hands = ends.map(end => end.hand)
  speeds = settings(hands, hand => composing.closing_turns(plan, hand)) else return flip_a_beat
  if plan.is_duet() { "Try {speeds}." } else { "It would close at {speeds}." }
}

// A faster poi's wrist makes up a slip sooner.
fn way_to_settle(plan: Routine, hands: [Hand]) -> Text {
  speeds = settings(
    hands,
    hand => composing.closing_turns(plan, hand).filter(turns => turns > plan.flower(hand).turns),
  ) else return flip_a_beat
  "Try {speeds}."
}

// Gives each hand's speeds in the words of its slider.
fn settings(hands: [Hand], speeds_of: fn(Hand) -> List<Turns>) -> Text? {
  var parts = List<Text>()
  for hand in hands {
    parts.push(match hand {
      :outer => "{try listed(speeds_of(hand).map(turns => Int(turns)))} turns a lap"
      :partner => "{try listed(speeds_of(hand).map(turns => petals_at(turns)))} petals"
    })
  }

  parts.join(", and ")
}

fn listed(numbers: [Int]) -> Text? {
  var words = numbers.map(number => "{number}")
  last = try words.pop()
  if words.is_empty() { last } else { "{words.join(", ")} or {last}" }
}

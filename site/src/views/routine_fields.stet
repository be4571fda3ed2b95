// The composer's controls, one for each part of a routine.
import ../drafting
import ../rules/composing
import ../rules/poi
import ../rules/pose { Hand }
import ../rules/routine { Facing, Form, Routine, petals_at, turns_for }

pub view RoutineFields() {
  live plan = drafting.plan

  <div class="fields">
    <label>
      "Form"
      <select value={@plan.form} on.change={drafting.change(composing.in_form(@plan, value))}>
        for form in Form.all { <option value={form.name}>{form.label}</option> }
      </select>
    </label>
    <label>
      "Facing"
      <select value={@plan.facing} on.change={drafting.change(Routine { ..@plan, facing: value })}>
        <option value={Facing.inward.name}>"Inward"</option>
        <option value={Facing.outward.name}>"Outward"</option>
      </select>
    </label>
    <Phrase hand={Hand.outer} title="Outer poi" beat_name="Beat"/>
    <Phrase hand={Hand.partner} title="Partner" beat_name="Partner's beat"/>
    for setting in Setting.all { <Slider setting={setting}/> }
  </div>
}

view Phrase(hand: Hand, title: Str, beat_name: Str) {
  <div class="phrase hand-{hand.name}" role="group" aria-labelledby="phrase-{hand.name}">
    <p id="phrase-{hand.name}">
      "{title}: flip beats between "
      <b class="loops">"loops"</b> " and " <b class="petals">"petals"</b>
    </p>
    for beat, spin in drafting.plan.flower(hand).phrase key beat {
      <button
        class="plain"
        class.loops={spin == :loops}
        class.petals={spin == :petals}
        aria-label="{beat_name} {beat + 1}: {spin.name}"
        on.click={drafting.change(composing.with_beat_flipped(drafting.plan, hand, beat))}
      ></button>
    }
  </div>
}

// The parts of a routine that are numbers. Each has a slider, which runs over its whole type.
table Setting | label: Str         | least: Int            | most: Int           | step: Int {
  turns       | "Turns a lap"      | poi.fewest_turns      | poi.most_turns      | 1
  cord        | "Cord length"      | poi.shortest_cord     | poi.longest_cord    | 5
  petals      | "Partner's petals" | routine.fewest_petals | routine.most_petals | 1
  hours       | "Arms apart"       | routine.fewest_hours  | routine.most_hours  | 1
}

fn Setting.amount_in(self, plan: Routine) -> Int {
  match self {
    :turns => plan.outer.turns
    :cord => plan.cord
    :petals => petals_at(plan.partner.turns)
    :hours => plan.partner_ahead
  }
}

fn Setting.changed_in(self, plan: Routine, amount: Int) -> Routine {
  match self {
    :turns => composing.with_turns(plan, :outer, amount)
    :cord => Routine { ..plan, cord: amount }
    :petals => composing.with_turns(plan, :partner, turns_for(amount))
    :hours => Routine { ..plan, partner_ahead: amount }
  }
}

fn Setting.shown(self, amount: Int) -> Text {
  if self == :hours { "{amount * 360 / routine.hours_per_turn}°" } else { "{amount}" }
}

const moving_keys = [
  "ArrowLeft", "ArrowRight", "ArrowUp", "ArrowDown", "Home", "End", "PageUp", "PageDown",
]

// A drag usually ends with a change event, but not if it's canceled or is still being held. So a
// pointer or a key that's about to move a slider begins by settling whatever came before.
view Slider(setting: Setting) {
  live amount = setting.amount_in(drafting.plan)

  <label
    on.change={drafting.settle()}
    on.touchcancel={drafting.settle()}
    on.pointerdown={drafting.settle()}
    on.keydown={if moving_keys.has(event.key) { drafting.settle() }}
  >
    <span>
      {setting.label}<span class="amount" aria-hidden="true">{setting.shown(@amount)}</span>
    </span>
    <input
      type="range"
      min={setting.least}
      max={setting.most}
      step={setting.step}
      value={@amount}
      on.input={drafting.drag_to(setting.changed_in(drafting.plan, value))}
    />
  </label>
}

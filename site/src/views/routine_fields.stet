// The composer's controls, one for each part of a routine.
import ../drafting
import ../rules/composing
import ../rules/pose { Hand }
import ../rules/routine { Facing, Form, Routine, petals_at, turns_for }

pub view RoutineFields() {
  live plan = drafting.plan
  live petals = petals_at(@plan.partner.turns)

  <div class="fields">
    <label>
      "Form"
      <select value={@plan.form} on.change={drafting.change(composing.in_form(@plan, value))}>
        for form in Form.all { <option value={form.name}>{form.label}</option> }
      </select>
    </label>
    <label>
      "Facing"
      <select value={@plan.facing} on.change={drafting.change(Routine { ..@plan, facing: value })}>
        <option value={Facing.inward.name}>"Inward"</option>
        <option value={Facing.outward.name}>"Outward"</option>
      </select>
    </label>
    <Phrase hand={Hand.outer} title="Outer poi" beat_name="Beat"/>
    <Phrase hand={Hand.partner} title="Partner" beat_name="Partner's beat"/>
    <Slider name="Turns a lap" shown="{@plan.outer.turns}" on.settle={drafting.settle()}>
      <input
        type="range"
        min="2"
        max="10"
        value={@plan.outer.turns}
        on.input={drafting.drag_to(composing.with_turns(@plan, :outer, value))}
      />
    </Slider>
    <Slider name="Cord length" shown="{@plan.cord}" on.settle={drafting.settle()}>
      <input
        type="range"
        min="120"
        max="200"
        step="5"
        value={@plan.cord}
        on.input={drafting.drag_to(Routine { ..@plan, cord: value })}
      />
    </Slider>
    <Slider name="Partner's petals" shown="{@petals}" on.settle={drafting.settle()}>
      <input
        type="range"
        min="3"
        max="8"
        value={@petals}
        on.input={drafting.drag_to(composing.with_turns(@plan, :partner, turns_for(value)))}
      />
    </Slider>
    <Slider name="Arms apart" shown="{@plan.partner_ahead * 30}°" on.settle={drafting.settle()}>
      <input
        type="range"
        min="1"
        max="11"
        value={@plan.partner_ahead}
        on.input={drafting.drag_to(Routine { ..@plan, partner_ahead: value })}
      />
    </Slider>
  </div>
}

view Phrase(hand: Hand, title: Str, beat_name: Str) {
  <div class="phrase hand-{hand.name}" role="group" aria-labelledby="phrase-{hand.name}">
    <p id="phrase-{hand.name}">
      "{title}: flip beats between "
      <b class="loops">"loops"</b> " and " <b class="petals">"petals"</b>
    </p>
    for beat, spin in drafting.plan.flower(hand).phrase key beat {
      <button
        class="plain"
        class.loops={spin == :loops}
        class.petals={spin == :petals}
        aria-label="{beat_name} {beat + 1}: {spin.name}"
        on.click={drafting.change(composing.with_beat_flipped(drafting.plan, hand, beat))}
      ></button>
    }
  </div>
}

const moving_keys = [
  "ArrowLeft", "ArrowRight", "ArrowUp", "ArrowDown", "Home", "End", "PageUp", "PageDown",
]

// A drag usually ends with a change event, but not if it's canceled or is still being held. So a
// pointer or a key that's about to move a slider begins by settling whatever came before.
view Slider(name: Str, shown: Str, children: view(), on.settle) {
  <label
    on.change={on.settle()}
    on.touchcancel={on.settle()}
    on.pointerdown={on.settle()}
    on.keydown={if moving_keys.has(event.key) { on.settle() }}
  >
    <span>{name}<span class="amount" aria-hidden="true">{shown}</span></span>
    children()
  </label>
}

// The composer's controls, one for each part of a routine.
import ../rules/composing
import ../rules/routine { Facing, Form, Routine }

pub view RoutineFields(edit draft: Routine) {
  <div class="fields">
    <label>
      "Form"
      <select value={@draft.form} on.change={@draft = composing.in_form(@draft, value)}>
        for form in Form.all { <option value={form.name}>{form.label}</option> }
      </select>
    </label>
    <label>
      "Facing"
      <select value={edit @draft.facing}>
        <option value={Facing.inward.name}>"Inward"</option>
        <option value={Facing.outward.name}>"Outward"</option>
      </select>
    </label>
    <Phrase draft={edit @draft}/>
    <Slider name="Turns a lap" shown="{@draft.turns}">
      <input type="range" min="2" max="10" value={edit @draft.turns}/>
    </Slider>
    <Slider name="Cord length" shown="{@draft.cord}">
      <input type="range" min="120" max="200" step="5" value={edit @draft.cord}/>
    </Slider>
    <Slider name="Partner's petals" shown="{@draft.partner_petals}">
      <input type="range" min="3" max="8" value={edit @draft.partner_petals}/>
    </Slider>
    <Slider name="Arms apart" shown="{@draft.partner_ahead * 30}°">
      <input type="range" min="1" max="11" value={edit @draft.partner_ahead}/>
    </Slider>
  </div>
}

view Phrase(edit draft: Routine) {
  <div class="phrase" role="group" aria-labelledby="phrase">
    <p id="phrase">
      "Flip each beat between " <b class="loops">"loops"</b> " and " <b class="petals">"petals"</b>
    </p>
    for beat, spin in @draft.phrase key beat {
      <button
        class="plain"
        class.loops={spin == :loops}
        class.petals={spin == :petals}
        aria-label="Beat {beat + 1}: {spin.name}"
        on.click={@draft = composing.with_beat_flipped(@draft, beat)}
      ></button>
    }
  </div>
}

view Slider(name: Str, shown: Str, children: view()) {
  <label>
    <span>{name}<span class="amount" aria-hidden="true">{shown}</span></span>
    children()
  </label>
}

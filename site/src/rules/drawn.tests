// Inputs that several of the rules' tests share.
import random { Rng }
import ./composing
import ./figure { Figure }
import ./notation
import ./poi { Spin }
import ./routine { Facing, Form, Routine }

// The figure that a link gives. It fails with the routine's flaw, if it has one.
pub fn linked(written: Str) -> Frozen<Figure> {
  Frozen.of(Figure.check(notation.must_parse(written)))
}

// Any solo that the composer or a link can give, so long as perfect presses would close it.
pub fn drawn_routine(edit rng: Rng) -> Routine {
  loop {
    form = Form.all[rng.below(Form.all.size)]
    plan = Routine {
      form,
      phrase: List.filled_by(form.phrase_beats, _ => Spin.all[rng.below(2)]),
      turns: 2 + rng.below(9),
      cord: 120 + rng.below(81),
      facing: Facing.all[rng.below(2)],
      partner_petals: 3 + rng.below(6),
      partner_ahead: 1 + rng.below(11),
      partner_phrase: form.all_petals(),
    }

    if composing.closing_turns(plan, :outer).has(plan.turns) { return plan }
  }
}

// The same for a duet.
pub fn drawn_duet(edit rng: Rng) -> Routine {
  solo = drawn_routine(edit rng)
  loop {
    plan = Routine {
      ..solo,
      partner_petals: 3 + rng.below(6),
      partner_phrase: List.filled_by(solo.form.phrase_beats, _ => Spin.all[rng.below(2)]),
    }

    closes = composing.closing_turns(plan, :partner).has(plan.turns_of(:partner))
    if plan.is_duet() and closes { return plan }
  }
}

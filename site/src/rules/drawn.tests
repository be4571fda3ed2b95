// Inputs that several of the rules' tests share.
import random { Rng }
import ./composing
import ./figure { Figure }
import ./notation
import ./poi { Spin }
import ./routine { Facing, Flower, Form, Routine, turns_for }

// The figure that a link gives. It fails with the routine's flaw, if it has one.
pub fn linked(written: Str) -> Frozen<Figure> {
  Frozen.of(Figure.check(notation.must_parse(written)))
}

// Any solo that the composer or a link can give, so long as perfect presses would close it.
pub fn drawn_routine(edit rng: Rng) -> Routine {
  loop {
    form = Form.all[rng.below(Form.all.size)]
    plan = Routine {
      form,
      outer: Flower { phrase: drawn_phrase(edit rng, form), turns: 2 + rng.below(9) },
      cord: 120 + rng.below(81),
      facing: Facing.all[rng.below(2)],
      partner: Flower { phrase: form.all_petals(), turns: turns_for(3 + rng.below(6)) },
      partner_ahead: 1 + rng.below(11),
    }

    if composing.closing_turns(plan, :outer).has(plan.outer.turns) { return plan }
  }
}

// The same for a duet.
pub fn drawn_duet(edit rng: Rng) -> Routine {
  solo = drawn_routine(edit rng)
  loop {
    turns = turns_for(3 + rng.below(6))
    plan = Routine { ..solo, partner: Flower { phrase: drawn_phrase(edit rng, solo.form), turns } }
    if plan.is_duet() and composing.closing_turns(plan, :partner).has(turns) { return plan }
  }
}

fn drawn_phrase(edit rng: Rng, form: Form) -> List<Spin> {
  List.filled_by(form.phrase_beats, _ => Spin.all[rng.below(2)])
}

// Inputs and questions that several of the rules' tests share.
import random { Rng }
import ./composing
import ./figure { Figure, Flaw }
import ./notation
import ./poi { Spin, Turns }
import ./routine { Facing, Flower, Form, Routine, turns_for }

// The figure that a link gives. It fails with the routine's flaw, if it has one.
pub fn linked(written: Str) -> Frozen<Figure> {
  Frozen.of(Figure.check(notation.must_parse(written)))
}

pub fn flaw_in(plan: Routine) -> Flaw? {
  _ = Figure.check(plan) catch flaw { return flaw }
  none
}

// How many ticks out an exact press can be. That's worth 20°, or 200 steps, and a poi that's going
// the wrong way loses twice its speed in each tick. It's kept apart from `slip.most_ticks`, which
// it checks.
pub fn largest_slip(turns: Turns) -> Int { 200 / (2 * turns) }

// Any solo that the composer or a link can give, so long as perfect presses would close it.
pub fn drawn_solo(edit rng: Rng) -> Routine {
  loop {
    form = Form.all[rng.below(Form.all.size)]
    plan = Routine {
      form,
      outer: Flower { phrase: drawn_phrase(edit rng, form), turns: 2 + rng.below(9) },
      cord: 120 + rng.below(81),
      facing: Facing.all[rng.below(2)],
      partner: Flower { phrase: form.all_petals(), turns: turns_for(3 + rng.below(6)) },
      partner_ahead: 1 + rng.below(11),
    }

    if composing.closing_turns(plan, :outer).has(plan.outer.turns) { return plan }
  }
}

// The same for a duet.
pub fn drawn_duet(edit rng: Rng) -> Routine {
  solo = drawn_solo(edit rng)
  loop {
    turns = turns_for(3 + rng.below(6))
    plan = Routine { ..solo, partner: Flower { phrase: drawn_phrase(edit rng, solo.form), turns } }
    if plan.is_duet() and composing.closing_turns(plan, :partner).has(turns) { return plan }
  }
}

pub fn drawn_routine(edit rng: Rng, is_duet: Bool) -> Routine {
  if is_duet { drawn_duet(edit rng) } else { drawn_solo(edit rng) }
}

fn drawn_phrase(edit rng: Rng, form: Form) -> List<Spin> {
  List.filled_by(form.phrase_beats, _ => Spin.all[rng.below(2)])
}

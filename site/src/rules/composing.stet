// Helps with writing a routine. These only propose, and Figure.check decides.
import random { Rng }
import ./circle { wrap }
import ./figure { Figure }
import ./notation
import ./poi { Spin, Turns }
import ./pose { Hand }
import ./routine { Facing, Flower, Form, Routine, fewest_petals, most_petals, turns_for }

pub fn first_draft() -> Routine { notation.must_parse("threefold.LLLLLLPP.5.190.outward.3.5") }

// Stretches or squeezes both phrases to fit, and gives the partner a flower of the same symmetry.
pub fn in_form(plan: Routine, form: Form) -> Routine {
  Routine {
    ..plan,
    form,
    outer: Flower { phrase: fitted(plan.outer.phrase, form), turns: plan.outer.turns },
    partner: Flower { phrase: fitted(plan.partner.phrase, form), turns: matching_turns(form) },
  }
}

fn fitted(phrase: [Spin], form: Form) -> List<Spin> {
  List.filled_by(form.phrase_beats, beat => phrase[beat * phrase.size / form.phrase_beats])
}

fn matching_turns(form: Form) -> Turns {
  turns_for(if form.repeats < fewest_petals { 6 } else { form.repeats })
}

pub fn with_beat_flipped(plan: Routine, hand: Hand, beat: Int) -> Routine {
  var flower: Flower = copy plan.flower(hand)
  flower.phrase[beat] = flower.phrase[beat].opposite()
  with_flower(plan, hand, flower)
}

pub fn with_turns(plan: Routine, hand: Hand, turns: Turns) -> Routine {
  with_flower(plan, hand, Flower { ..plan.flower(hand), turns })
}

fn with_flower(plan: Routine, hand: Hand, flower: Flower) -> Routine {
  match hand {
    :outer => Routine { ..plan, outer: flower }
    :partner => Routine { ..plan, partner: flower }
  }
}

// The speeds at which this poi's phrase would bring it back to its start.
pub fn closing_turns(plan: Routine, hand: Hand) -> List<Turns> {
  var found = List<Turns>()
  for turns in poi.fewest_turns..=routine.most_turns_for(hand) {
    if wrap(turns * net_ticks(plan, hand) * plan.form.repeats) == 0 { found.push(turns) }
  }

  found
}

// How many more ticks of a phrase are spent in loops than in petals.
fn net_ticks(plan: Routine, hand: Hand) -> Int {
  plan.flower(hand).phrase.sum(spin => spin.sign) * plan.form.ticks_per_beat()
}

// Every phrase draws the same shape if it turns the poi as far round as it turns the arm.
fn is_symmetric(plan: Routine, hand: Hand) -> Bool {
  wrap(plan.flower(hand).turns * net_ticks(plan, hand))
    == wrap(plan.form.ticks() / plan.form.repeats)
}

fn is_worth_dancing(plan: Routine, hand: Hand) -> Bool {
  is_symmetric(plan, hand) and not plan.rings(hand).is_empty()
}

// Tries routines at random until one is symmetric and passes the check.
pub fn invent(seed: Int, is_duet: Bool = false) -> Figure {
  var rng = random.new(seed)
  form = Form.all[rng.below(Form.all.size)]
  loop {
    solo = propose(edit rng, form)
    if not is_worth_dancing(solo, :outer) { continue }
    plan = if is_duet { propose_partner(edit rng, solo) } else { solo }
    return Figure.check(plan) catch _ { continue }
  }
}

// In every form, some speed and phrase give the partner a symmetric flower with rings.
fn propose_partner(edit rng: Rng, solo: Routine) -> Routine {
  loop {
    phrase = propose_phrase(edit rng, solo.form)
    petals = fewest_petals + rng.below(most_petals - fewest_petals + 1)
    plan = Routine { ..solo, partner: Flower { phrase, turns: turns_for(petals) } }
    if is_worth_dancing(plan, :partner) { return plan }
  }
}

fn propose_phrase(edit rng: Rng, form: Form) -> List<Spin> {
  var phrase = List<Spin>(), spin = Spin.all[rng.below(2)]
  for _ in 0..form.phrase_beats {
    phrase.push(spin)
    if rng.chance(0.2) { spin = spin.opposite() }
  }

  phrase
}

fn propose(edit rng: Rng, form: Form) -> Routine {
  Routine {
    form,
    outer: Flower { phrase: propose_phrase(edit rng, form), turns: 4 + rng.below(7) },
    partner: Flower { phrase: form.all_petals(), turns: matching_turns(form) },
    cord: 150 + 10 * rng.below(6),
    facing: Facing.all[rng.below(2)],
    partner_ahead: 2 + rng.below(3),
  }
}

// Helps with writing a routine. These only propose, and Figure.check decides.
import random { Rng }
import ./circle { wrap }
import ./figure { Figure }
import ./notation
import ./poi { Spin, Turns }
import ./pose { Hand }
import ./routine { Facing, Form, Routine }

pub fn first_draft() -> Routine { notation.must_parse("threefold.LLLLLLPP.5.190.outward.3.5") }

// Stretches or squeezes both phrases to fit, and gives the partner a flower of the same symmetry.
pub fn in_form(plan: Routine, form: Form) -> Routine {
  Routine {
    ..plan,
    form,
    phrase: fitted(plan.phrase, form.phrase_beats),
    partner_petals: matching_petals(form),
    partner_phrase: fitted(plan.partner_phrase, form.phrase_beats),
  }
}

fn fitted(phrase: [Spin], beats: Int) -> List<Spin> {
  List.filled_by(beats, beat => phrase[beat * phrase.size / beats])
}

fn matching_petals(form: Form) -> Int {
  if form.repeats < 3 { 6 } else { form.repeats }
}

pub fn with_beat_flipped(plan: Routine, hand: Hand, beat: Int) -> Routine {
  var phrase: List<Spin> = plan.phrase_of(hand)
  phrase[beat] = phrase[beat].opposite()
  if hand == :outer {
    Routine { ..plan, phrase }
  } else {
    Routine { ..plan, partner_phrase: phrase }
  }
}

// The speeds at which this poi's phrase would bring it back to its start.
pub fn closing_turns(plan: Routine, hand: Hand) -> List<Turns> {
  // The partner draws one more petal than it makes turns, and has eight at most.
  fastest = if hand == :outer { 10 } else { 7 }
  var found = List<Turns>()
  for turns in 2..=fastest {
    if wrap(turns * net_ticks(plan, hand) * plan.form.repeats) == 0 { found.push(turns) }
  }

  found
}

// How many more ticks of a phrase are spent in loops than in petals.
fn net_ticks(plan: Routine, hand: Hand) -> Int {
  plan.phrase_of(hand).sum(spin => spin.sign) * plan.form.ticks_per_beat()
}

// Every phrase draws the same shape if it turns the poi as far round as it turns the arm.
fn is_symmetric(plan: Routine, hand: Hand) -> Bool {
  wrap(plan.turns_of(hand) * net_ticks(plan, hand)) == wrap(plan.form.ticks() / plan.form.repeats)
}

fn is_worth_dancing(plan: Routine, hand: Hand) -> Bool {
  is_symmetric(plan, hand) and not plan.rings(hand).is_empty()
}

// Tries routines at random until one is symmetric and passes the check.
pub fn invent(seed: Int, is_duet: Bool = false) -> Figure {
  var rng = random.new(seed)
  form = Form.all[rng.below(Form.all.size)]
  loop {
    solo = propose(edit rng, form)
    if not is_worth_dancing(solo, :outer) { continue }
    plan = if is_duet { propose_partner(edit rng, solo) } else { solo }
    return Figure.check(plan) catch _ { continue }
  }
}

// In every form, some speed and phrase give the partner a symmetric flower with rings.
fn propose_partner(edit rng: Rng, solo: Routine) -> Routine {
  loop {
    partner_phrase = propose_phrase(edit rng, solo.form)
    plan = Routine { ..solo, partner_phrase, partner_petals: 3 + rng.below(6) }
    if is_worth_dancing(plan, :partner) { return plan }
  }
}

fn propose_phrase(edit rng: Rng, form: Form) -> List<Spin> {
  var phrase = List<Spin>(), spin = Spin.all[rng.below(2)]
  for _ in 0..form.phrase_beats {
    phrase.push(spin)
    if rng.chance(0.2) { spin = spin.opposite() }
  }

  phrase
}

fn propose(edit rng: Rng, form: Form) -> Routine {
  Routine {
    form,
    phrase: propose_phrase(edit rng, form),
    turns: 4 + rng.below(7),
    cord: 150 + 10 * rng.below(6),
    facing: Facing.all[rng.below(2)],
    partner_petals: matching_petals(form),
    partner_ahead: 2 + rng.below(3),
    partner_phrase: form.all_petals(),
  }
}

// In a tick, a lead's drift changes by its spin and its wrist. A lead that's further clockwise, and
// spins no less that way, is still so a tick later. So no dance passes the two that favor a spin.
part of slip

spec fn drift_of(perfect: Poi, lead: Poi, late: Int) -> Int {
  (lead.spin.sign - perfect.spin.sign) * lead.turns * late - lead.owed
}

spec fn spans(found: [Drift], plan: Routine, perfect: [Pose], behind: [Poi], ahead: [Poi]) -> Bool {
  require found.size == perfect.size and perfect.size == behind.size and behind.size == ahead.size

  every tick, drift in found {
    drift.low == drift_of(perfect[tick].lead, behind[tick], ticks_late(plan, tick))
      and drift.high == drift_of(perfect[tick].lead, ahead[tick], ticks_late(plan, tick))
  }
}

spec fn made_up(lead: Poi) -> Int { lead.owed.clamp(1 - lead.turns, lead.turns - 1) }

// What a tick does to the steps that are owed, with or without a reversal at its end.
spec fn is_wrist_move(before: Poi, after: Poi, late: Int) -> Bool {
  after.turns == before.turns
    and after.owed
      == before.owed - made_up(before) + (after.spin.sign - before.spin.sign) * before.turns * late
}

spec fn favors(favored: Spin, plan: Routine, leads: [Poi]) -> Bool {
  leads.size == plan.form.ticks() + 1
    and leads[0] == plan.opening().lead
    and every tick in 1..leads.size {
      leads[tick].spin == spin_favoring(favored, plan, tick)
        and is_wrist_move(leads[tick - 1], leads[tick], ticks_late(plan, tick))
    }
}

pub spec fn is_allowed(plan: Routine, spin: Spin, tick: Size) -> Bool {
  spin == spin_favoring(:loops, plan, tick) or spin == spin_favoring(:petals, plan, tick)
}

pub spec fn is_next(plan: Routine, before: Pose, after: Pose, tick: Size) -> Bool {
  require tick > 0

  is_allowed(plan, before.lead.spin, tick - 1)
    and pose.is_in_same_place(before.advanced(), after)
    and is_wrist_move(before.lead, after.lead, ticks_late(plan, tick))
}

// These are the poses of a dance so far, whose lead only ever spins as exact presses allow.
pub spec fn keeps_time(plan: Routine, poses: [Pose]) -> Bool {
  1 <= poses.size <= plan.form.ticks() + 1
    and poses[0] == plan.opening()
    and every tick in 1..poses.size { is_next(plan, poses[tick - 1], poses[tick], tick) }
}

pub spec fn is_turned(moment: Pose, perfect: Pose, steps: Int) -> Bool {
  lead = moment.lead
  moment.partner == perfect.partner
    and lead.step == (perfect.lead.step + steps).floor_mod(steps_per_turn)
    and lead == Poi { ..perfect.lead, step: lead.step, spin: lead.spin, owed: lead.owed }
}

// The steps that a lead gains on the perfect one in the next tick.
spec fn gain(perfect: Poi, lead: Poi) -> Int {
  (lead.spin.sign - perfect.spin.sign) * lead.turns + made_up(lead)
}

proof fn drift_moves(
  perfect: Poi,
  next_perfect: Poi,
  lead: Poi,
  next: Poi,
  late: Int,
  next_late: Int,
) {
  require lead.spin == perfect.spin or next_late == late + 1
  require next_perfect.spin == perfect.spin or next_late == 0
  require is_wrist_move(lead, next, next_late)

  claim drift_of(next_perfect, next, next_late)
    == drift_of(perfect, lead, late) + gain(perfect, lead)
}

proof fn keeps_order(perfect: Poi, behind: Poi, ahead: Poi, late: Int) {
  require behind.turns == ahead.turns and behind.spin.sign <= ahead.spin.sign
  require drift_of(perfect, behind, late) <= drift_of(perfect, ahead, late)

  claim drift_of(perfect, behind, late) + gain(perfect, behind)
    <= drift_of(perfect, ahead, late) + gain(perfect, ahead)
}

proof fn stays_turned(perfect: Pose, before: Pose, steps: Int) {
  require perfect.lead.owed == 0 and is_turned(before, perfect, steps)

  claim is_turned(before.advanced(), perfect.advanced(), steps + gain(perfect.lead, before.lead))
}

pub proof fn has_a_choice_only_near_a_cue(plan: Routine, favored: Spin, tick: Size) {
  spec (beat, most) = (plan.form.nearest_beat_tick(tick), most_ticks(plan.turns))

  require tick < plan.form.ticks()

  claim spin_favoring(favored, plan, tick)
    == if is_cue(plan, :lead, beat) and -most <= tick - beat < most {
      favored
    } else {
      plan.spin_at(:lead, tick)
    }

  prove 10 <= most <= 50
}

// A lead only spins against the perfect one well within a beat, and that only turns on one.
proof fn keeps_to_the_beat(plan: Routine, perfect: [Pose], spin: Spin, tick: Size) {
  require is_rehearsal(perfect, plan) and tick < plan.form.ticks()
  require is_allowed(plan, spin, tick)

  claim spin == perfect[tick].lead.spin or ticks_late(plan, tick + 1) == ticks_late(plan, tick) + 1
  claim perfect[tick + 1].lead.spin == perfect[tick].lead.spin or ticks_late(plan, tick + 1) == 0

  prove perfect[tick].lead.spin == plan.spin_at(:lead, tick)
  prove perfect[tick + 1] == plan.pose_after(perfect[tick], tick + 1)
}

proof fn follows_its_favorite(favored: Spin, plan: Routine, leads: [Poi], tick: Size) {
  require favors(favored, plan, leads) and tick < plan.form.ticks()

  claim leads[tick].spin == spin_favoring(favored, plan, tick)
  claim is_wrist_move(leads[tick], leads[tick + 1], ticks_late(plan, tick + 1))

  if tick > 0 { return }
  has_a_choice_only_near_a_cue(plan, favored, 0)
  prove plan.form.nearest_beat_tick(0) == 0
}

proof fn owes_nothing(plan: Routine, perfect: [Pose], tick: Size) {
  require is_rehearsal(perfect, plan) and tick < perfect.size

  claim perfect[tick].lead.owed == 0

  if tick == 0 { return }
  owes_nothing(plan, perfect, tick - 1)
  prove perfect[tick] == plan.pose_after(perfect[tick - 1], tick)
}

proof fn ignores_reversals(
  moment: Pose,
  reversed: Pose,
  perfect: Pose,
  reversed_perfect: Pose,
  steps: Int,
) {
  require is_turned(moment, perfect, steps)
  require pose.is_in_same_place(moment, reversed)
    and pose.is_in_same_place(perfect, reversed_perfect)

  claim is_turned(reversed, reversed_perfect, steps)
}

proof fn lies_between(
  plan: Routine,
  perfect: [Pose],
  behind: [Poi],
  ahead: [Poi],
  poses: [Pose],
  tick: Size,
) {
  require is_rehearsal(perfect, plan) and keeps_time(plan, poses) and tick < poses.size
  require favors(:petals, plan, behind) and favors(:loops, plan, ahead)

  spec (lead, late) = (perfect[tick].lead, ticks_late(plan, tick))
  spec steps = drift_of(lead, poses[tick].lead, late)
  claim drift_of(lead, behind[tick], late) <= steps <= drift_of(lead, ahead[tick], late)
  claim is_turned(poses[tick], perfect[tick], steps)
  claim behind[tick].turns == lead.turns and ahead[tick].turns == lead.turns

  if tick == 0 { return }
  last = tick - 1
  lies_between(plan, perfect, behind, ahead, poses, last)
  owes_nothing(plan, perfect, last)
  (was, was_late) = (perfect[last].lead, ticks_late(plan, last))
  has_a_choice_only_near_a_cue(plan, :loops, last)
  has_a_choice_only_near_a_cue(plan, :petals, last)
  follows_its_favorite(:petals, plan, behind, last)
  follows_its_favorite(:loops, plan, ahead, last)
  keeps_to_the_beat(plan, perfect, behind[last].spin, last)
  keeps_to_the_beat(plan, perfect, ahead[last].spin, last)
  keeps_to_the_beat(plan, perfect, poses[last].lead.spin, last)

  // All three drifts move by their gains, and that keeps the dance between the other two.
  drift_moves(was, lead, behind[last], behind[tick], was_late, late)
  drift_moves(was, lead, ahead[last], ahead[tick], was_late, late)
  drift_moves(was, lead, poses[last].lead, poses[tick].lead, was_late, late)
  keeps_order(was, behind[last], poses[last].lead, was_late)
  keeps_order(was, poses[last].lead, ahead[last], was_late)
  stays_turned(perfect[last], poses[last], drift_of(was, poses[last].lead, was_late))
  ignores_reversals(
    poses[last].advanced(),
    poses[tick],
    perfect[last].advanced(),
    perfect[tick],
    steps,
  )
}

pub proof fn stays_within_drifts(
  plan: Routine,
  perfect: [Pose],
  found: [Drift],
  poses: [Pose],
  tick: Size,
) {
  require is_rehearsal(perfect, plan) and found == drifts(plan, perfect)
  require keeps_time(plan, poses) and tick < poses.size

  claim any steps in found[tick].low..=found[tick].high {
    is_turned(poses[tick], perfect[tick], steps)
  }

  (behind, ahead) = (rehearse_favoring(:petals, plan), rehearse_favoring(:loops, plan))
  lies_between(plan, perfect, behind, ahead, poses, tick)
}

// The tick of the press that answers this beat, or the beat's own if it needs none.
spec fn answer(plan: Routine, presses: [Size], beat: Int) -> Int {
  presses.first_where(tick => plan.form.nearest_beat_tick(tick) == beat) else beat
}

// A faultless dance spins against its phrase between a cue and its press, whichever comes first.
pub spec fn faultless_spin(plan: Routine, presses: [Size], tick: Size) -> Spin {
  beat = plan.form.nearest_beat_tick(tick)
  is_between = (tick < beat) != (tick < answer(plan, presses, beat))
  if is_between { plan.spin_at(:lead, tick).opposite() } else { plan.spin_at(:lead, tick) }
}

proof fn is_answered_once(plan: Routine, presses: [Size], tick: Size) {
  require is_faultless(plan, presses)

  spec beat = plan.form.nearest_beat_tick(tick)
  spec pressed = answer(plan, presses, beat)
  claim (pressed - beat).abs() <= most_ticks(plan.turns)
    and (is_cue(plan, :lead, beat) or pressed == beat)
  claim presses.count(press => press == tick)
    == if is_cue(plan, :lead, beat) and pressed == tick { 1 } else { 0 }
}

pub proof fn faultless_spin_is_allowed(plan: Routine, presses: [Size], tick: Size) {
  require is_faultless(plan, presses) and tick < plan.form.ticks()

  claim is_allowed(plan, faultless_spin(plan, presses, tick), tick)

  is_answered_once(plan, presses, tick)
  has_a_choice_only_near_a_cue(plan, :loops, tick)
}

pub proof fn faultless_spin_obeys_presses(plan: Routine, presses: [Size], tick: Size) {
  require is_faultless(plan, presses) and tick < plan.form.ticks()

  spec before = if tick == 0 {
    plan.opening().lead.spin
  } else {
    faultless_spin(plan, presses, tick - 1)
  }

  claim (faultless_spin(plan, presses, tick) != before)
    == (presses.count(press => press == tick) % 2 == 1)

  is_answered_once(plan, presses, tick)
  if tick > 0 {
    is_answered_once(plan, presses, tick - 1)
    beats_are_far_apart(plan, tick)
  }
}

proof fn beats_are_far_apart(plan: Routine, tick: Size) {
  require tick > 0

  spec (late, was_late) = (ticks_late(plan, tick), ticks_late(plan, tick - 1))
  claim late == was_late + 1 or (was_late > 51 and late < -51)
  claim late == 0 or plan.spin_at(:lead, tick) == plan.spin_at(:lead, tick - 1)
  claim 0 < most_ticks(plan.turns) <= 50
}

pub spec fn is_searched_fully(perfect: Pose, drift: Drift) -> Bool {
  perfect.tangles_within(drift.low, drift.high)
    or every steps in drift.low..=drift.high { not perfect.turned(steps).is_tangled() }
}

pub proof fn is_clear_within(moment: Pose, perfect: Pose, drift: Drift) {
  require any steps in drift.low..=drift.high { is_turned(moment, perfect, steps) }

  claim if drift == Drift {} { moment.is_tangled() == perfect.is_tangled() }
  claim if is_searched_fully(perfect, drift) and moment.is_tangled() {
    perfect.tangles_within(drift.low, drift.high)
  }
}

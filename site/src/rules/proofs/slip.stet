// In a tick, a poi's drift changes by its spin and its wrist. A poi that's further clockwise, and
// spins no less that way, is still so a tick later. So no dance passes the two that favor a spin.
part of slip

spec fn drift_of(perfect: Poi, swung: Poi, late: Int) -> Int {
  (swung.spin.sign - perfect.spin.sign) * swung.turns * late - swung.owed
}

spec fn spans(
  found: [Drift],
  plan: Routine,
  hand: Hand,
  perfect: [Pose],
  behind: [Poi],
  ahead: [Poi],
) -> Bool {
  require found.size == perfect.size and perfect.size == behind.size and behind.size == ahead.size

  every tick, drift in found {
    drift.low == drift_of(perfect[tick].poi(hand), behind[tick], ticks_late(plan, tick))
      and drift.high == drift_of(perfect[tick].poi(hand), ahead[tick], ticks_late(plan, tick))
  }
}

spec fn made_up(swung: Poi) -> Int { swung.owed.clamp(1 - swung.turns, swung.turns - 1) }

// What a tick does to the steps that are owed, with or without a reversal at its end.
spec fn is_wrist_move(before: Poi, after: Poi, late: Int) -> Bool {
  after.turns == before.turns
    and after.owed
      == before.owed - made_up(before) + (after.spin.sign - before.spin.sign) * before.turns * late
}

spec fn favors(favored: Spin, plan: Routine, hand: Hand, path: [Poi]) -> Bool {
  path.size == plan.form.ticks() + 1
    and path[0] == plan.opening().poi(hand)
    and every tick in 1..path.size {
      path[tick].spin == spin_favoring(favored, plan, hand, tick)
        and is_wrist_move(path[tick - 1], path[tick], ticks_late(plan, tick))
    }
}

pub spec fn is_allowed(plan: Routine, hand: Hand, spin: Spin, tick: Size) -> Bool {
  spin == spin_favoring(:loops, plan, hand, tick)
    or spin == spin_favoring(:petals, plan, hand, tick)
}

pub spec fn is_next(plan: Routine, hand: Hand, before: Poi, after: Poi, tick: Size) -> Bool {
  require tick > 0

  is_allowed(plan, hand, before.spin, tick - 1)
    and poi.is_in_same_place(before.advanced(), after)
    and is_wrist_move(before, after, ticks_late(plan, tick))
}

// These are the poses of a dance so far, in which this poi only ever spins as exact presses allow.
pub spec fn keeps_time(plan: Routine, hand: Hand, poses: [Pose]) -> Bool {
  1 <= poses.size <= plan.form.ticks() + 1
    and poses[0].poi(hand) == plan.opening().poi(hand)
    and every tick in 1..poses.size {
      is_next(plan, hand, poses[tick - 1].poi(hand), poses[tick].poi(hand), tick)
    }
}

pub spec fn is_turned(swung: Poi, perfect: Poi, steps: Int) -> Bool {
  swung.step == (perfect.step + steps).floor_mod(steps_per_turn)
    and swung == Poi { ..perfect, step: swung.step, spin: swung.spin, owed: swung.owed }
}

// The steps that a poi gains on the perfect one in the next tick.
spec fn gain(perfect: Poi, swung: Poi) -> Int {
  (swung.spin.sign - perfect.spin.sign) * swung.turns + made_up(swung)
}

proof fn drift_moves(
  perfect: Poi,
  next_perfect: Poi,
  swung: Poi,
  next: Poi,
  late: Int,
  next_late: Int,
) {
  require swung.spin == perfect.spin or next_late == late + 1
  require next_perfect.spin == perfect.spin or next_late == 0
  require is_wrist_move(swung, next, next_late)

  claim drift_of(next_perfect, next, next_late)
    == drift_of(perfect, swung, late) + gain(perfect, swung)
}

proof fn keeps_order(perfect: Poi, behind: Poi, ahead: Poi, late: Int) {
  require behind.turns == ahead.turns and behind.spin.sign <= ahead.spin.sign
  require drift_of(perfect, behind, late) <= drift_of(perfect, ahead, late)

  claim drift_of(perfect, behind, late) + gain(perfect, behind)
    <= drift_of(perfect, ahead, late) + gain(perfect, ahead)
}

proof fn stays_turned(perfect: Poi, before: Poi, steps: Int) {
  require perfect.owed == 0 and is_turned(before, perfect, steps)

  claim is_turned(before.advanced(), perfect.advanced(), steps + gain(perfect, before))
}

pub proof fn has_a_choice_only_near_a_ring(plan: Routine, hand: Hand, favored: Spin, tick: Size) {
  spec (beat, most) = (plan.form.nearest_beat_tick(tick), most_ticks(plan.flower(hand).turns))

  require tick < plan.form.ticks()

  claim spin_favoring(favored, plan, hand, tick)
    == if has_ring_at(plan, hand, beat) and -most <= tick - beat < most {
      favored
    } else {
      plan.spin_at(hand, tick)
    }

  prove 10 <= most <= 50
}

// A poi only spins against the perfect one well within a beat, and that only turns on one.
proof fn keeps_to_the_beat(plan: Routine, hand: Hand, perfect: [Pose], spin: Spin, tick: Size) {
  require is_rehearsal(perfect, plan) and tick < plan.form.ticks()
  require is_allowed(plan, hand, spin, tick)

  claim spin == perfect[tick].poi(hand).spin
    or ticks_late(plan, tick + 1) == ticks_late(plan, tick) + 1
  claim perfect[tick + 1].poi(hand).spin == perfect[tick].poi(hand).spin
    or ticks_late(plan, tick + 1) == 0

  prove perfect[tick].poi(hand).spin == plan.spin_at(hand, tick)
  prove perfect[tick + 1] == plan.pose_after(perfect[tick], tick + 1)
}

proof fn follows_its_favorite(favored: Spin, plan: Routine, hand: Hand, path: [Poi], tick: Size) {
  require favors(favored, plan, hand, path) and tick < plan.form.ticks()

  claim path[tick].spin == spin_favoring(favored, plan, hand, tick)
  claim is_wrist_move(path[tick], path[tick + 1], ticks_late(plan, tick + 1))

  if tick > 0 { return }
  has_a_choice_only_near_a_ring(plan, hand, favored, 0)
  prove plan.form.nearest_beat_tick(0) == 0
}

proof fn owes_nothing(plan: Routine, hand: Hand, perfect: [Pose], tick: Size) {
  require is_rehearsal(perfect, plan) and tick < perfect.size

  claim perfect[tick].poi(hand).owed == 0

  if tick == 0 { return }
  owes_nothing(plan, hand, perfect, tick - 1)
  prove perfect[tick] == plan.pose_after(perfect[tick - 1], tick)
}

proof fn unplayed_keeps_to_petals(
  plan: Routine,
  hand: Hand,
  perfect: [Pose],
  path: [Poi],
  favored: Spin,
  tick: Size,
) {
  require is_rehearsal(perfect, plan) and favors(favored, plan, hand, path)
  require not plan.is_played(hand) and tick < path.size

  claim perfect[tick].poi(hand).spin == :petals
    and path[tick].spin == :petals
    and path[tick].owed == 0

  if tick == 0 { return }
  unplayed_keeps_to_petals(plan, hand, perfect, path, favored, tick - 1)
  prove perfect[tick] == plan.pose_after(perfect[tick - 1], tick)
}

proof fn unplayed_never_drifts(
  plan: Routine,
  hand: Hand,
  perfect: [Pose],
  path: [Poi],
  favored: Spin,
) {
  require is_rehearsal(perfect, plan) and favors(favored, plan, hand, path)
  require not plan.is_played(hand)

  claim every tick in 0..path.size {
    drift_of(perfect[tick].poi(hand), path[tick], ticks_late(plan, tick)) == 0
  } by {
    unplayed_keeps_to_petals(plan, hand, perfect, path, favored, tick)
  }
}

proof fn ignores_reversals(
  moment: Poi,
  reversed: Poi,
  perfect: Poi,
  reversed_perfect: Poi,
  steps: Int,
) {
  require is_turned(moment, perfect, steps)
  require poi.is_in_same_place(moment, reversed) and poi.is_in_same_place(perfect, reversed_perfect)

  claim is_turned(reversed, reversed_perfect, steps)
}

proof fn lies_between(
  plan: Routine,
  hand: Hand,
  perfect: [Pose],
  behind: [Poi],
  ahead: [Poi],
  poses: [Pose],
  tick: Size,
) {
  require is_rehearsal(perfect, plan) and keeps_time(plan, hand, poses) and tick < poses.size
  require favors(:petals, plan, hand, behind) and favors(:loops, plan, hand, ahead)

  spec (swung, late) = (perfect[tick].poi(hand), ticks_late(plan, tick))
  spec steps = drift_of(swung, poses[tick].poi(hand), late)
  claim drift_of(swung, behind[tick], late) <= steps <= drift_of(swung, ahead[tick], late)
  claim is_turned(poses[tick].poi(hand), perfect[tick].poi(hand), steps)
  claim behind[tick].turns == swung.turns and ahead[tick].turns == swung.turns

  if tick == 0 { return }
  last = tick - 1
  lies_between(plan, hand, perfect, behind, ahead, poses, last)
  owes_nothing(plan, hand, perfect, last)
  (was, was_late) = (perfect[last].poi(hand), ticks_late(plan, last))

  // The dance behind favors petals, and the one ahead loops. All three keep to the beat.
  has_a_choice_only_near_a_ring(plan, hand, :loops, last)
  has_a_choice_only_near_a_ring(plan, hand, :petals, last)
  follows_its_favorite(:petals, plan, hand, behind, last)
  follows_its_favorite(:loops, plan, hand, ahead, last)
  keeps_to_the_beat(plan, hand, perfect, behind[last].spin, last)
  keeps_to_the_beat(plan, hand, perfect, ahead[last].spin, last)
  keeps_to_the_beat(plan, hand, perfect, poses[last].poi(hand).spin, last)

  // All three drifts move by their gains, and that keeps the dance between the other two.
  drift_moves(was, swung, behind[last], behind[tick], was_late, late)
  drift_moves(was, swung, ahead[last], ahead[tick], was_late, late)
  drift_moves(was, swung, poses[last].poi(hand), poses[tick].poi(hand), was_late, late)
  keeps_order(was, behind[last], poses[last].poi(hand), was_late)
  keeps_order(was, poses[last].poi(hand), ahead[last], was_late)
  stays_turned(was, poses[last].poi(hand), drift_of(was, poses[last].poi(hand), was_late))
  ignores_reversals(
    poses[last].poi(hand).advanced(),
    poses[tick].poi(hand),
    was.advanced(),
    swung,
    steps,
  )
}

pub proof fn stays_within_drifts(
  plan: Routine,
  hand: Hand,
  perfect: [Pose],
  found: [Drift],
  poses: [Pose],
  tick: Size,
) {
  require is_rehearsal(perfect, plan) and found == drifts(plan, hand, perfect)
  require keeps_time(plan, hand, poses) and tick < poses.size

  claim is_within(poses[tick].poi(hand), perfect[tick].poi(hand), found[tick])

  (behind, ahead) = (rehearse_favoring(:petals, plan, hand), rehearse_favoring(:loops, plan, hand))
  lies_between(plan, hand, perfect, behind, ahead, poses, tick)
}

// The tick of the press that answers this beat, or the beat's own if it needs none.
spec fn answer(plan: Routine, presses: [Int], beat: Int) -> Int {
  presses.first_where(tick => plan.form.nearest_beat_tick(tick) == beat) else beat
}

// A faultless dance spins against its phrase between a ring and its press, whichever comes first.
pub spec fn faultless_spin(plan: Routine, hand: Hand, presses: [Int], tick: Size) -> Spin {
  beat = plan.form.nearest_beat_tick(tick)
  is_between = (tick < beat) != (tick < answer(plan, presses, beat))
  if is_between { plan.spin_at(hand, tick).opposite() } else { plan.spin_at(hand, tick) }
}

proof fn is_answered_once(plan: Routine, hand: Hand, presses: [Int], tick: Size) {
  require is_faultless(plan, hand, presses)

  spec beat = plan.form.nearest_beat_tick(tick)
  spec pressed = answer(plan, presses, beat)
  claim (pressed - beat).abs() <= most_ticks(plan.flower(hand).turns)
    and (has_ring_at(plan, hand, beat) or pressed == beat)
  claim presses.count(press => press == tick)
    == if has_ring_at(plan, hand, beat) and pressed == tick { 1 } else { 0 }
}

pub proof fn faultless_spin_is_allowed(plan: Routine, hand: Hand, presses: [Int], tick: Size) {
  require is_faultless(plan, hand, presses) and tick < plan.form.ticks()

  claim is_allowed(plan, hand, faultless_spin(plan, hand, presses, tick), tick)

  is_answered_once(plan, hand, presses, tick)
  has_a_choice_only_near_a_ring(plan, hand, :loops, tick)
}

pub proof fn faultless_spin_obeys_presses(plan: Routine, hand: Hand, presses: [Int], tick: Size) {
  require is_faultless(plan, hand, presses) and tick < plan.form.ticks()

  spec before = if tick == 0 {
    plan.opening().poi(hand).spin
  } else {
    faultless_spin(plan, hand, presses, tick - 1)
  }

  claim (faultless_spin(plan, hand, presses, tick) != before)
    == (presses.count(press => press == tick) % 2 == 1)

  is_answered_once(plan, hand, presses, tick)
  if tick > 0 {
    is_answered_once(plan, hand, presses, tick - 1)
    beats_are_far_apart(plan, hand, tick)
  }
}

proof fn beats_are_far_apart(plan: Routine, hand: Hand, tick: Size) {
  require tick > 0

  spec (late, was_late) = (ticks_late(plan, tick), ticks_late(plan, tick - 1))
  claim late == was_late + 1 or (was_late > 51 and late < -51)
  claim late == 0 or plan.spin_at(hand, tick) == plan.spin_at(hand, tick - 1)
  claim 0 < most_ticks(plan.flower(hand).turns) <= 50
}

pub spec fn is_searched_fully(perfect: Pose, outer: Drift, partner: Drift) -> Bool {
  perfect.tangles_within(outer, partner) or every outer_steps in outer.low..=outer.high {
    every partner_steps in partner.low..=partner.high {
      not perfect.turned(outer_steps, partner_steps).is_tangled()
    }
  }
}

pub spec fn is_within(swung: Poi, perfect: Poi, drift: Drift) -> Bool {
  any steps in drift.low..=drift.high { is_turned(swung, perfect, steps) }
}

pub proof fn is_clear_within(moment: Pose, perfect: Pose, outer: Drift, partner: Drift) {
  require is_within(moment.outer, perfect.outer, outer)
  require is_within(moment.partner, perfect.partner, partner)

  claim if outer == Drift {} and partner == Drift {} { moment.is_tangled() == perfect.is_tangled() }
  claim if is_searched_fully(perfect, outer, partner) and moment.is_tangled() {
    perfect.tangles_within(outer, partner)
  }
}

// A poi that obeys the same presses in two dances agrees at each tick, by induction. If both poi
// do, the dances end together. A target is such a dance, whose presses are its rings.
part of performance

proof fn press_is_obeyed(
  target: Figure,
  hand: Hand,
  presses: [Int],
  before: [Pose],
  after: [Pose],
) {
  spec now = before.size - 1

  require 0 < before.size <= target.poses.size and after.size == before.size
  require is_shaped_by(target, hand, presses, before)
  require every earlier in 0..now { after[earlier] == before[earlier] }

  spec late = now - target.plan.form.nearest_beat_tick(now)

  require is_reversal(before[now].poi(hand), after[now].poi(hand), late)

  claim is_shaped_by(target, hand, presses + [now], after)

  prove every tick in 0..now { obeys_presses(target, hand, presses + [now], after, tick) }

  if reverses_at(presses, now) {
    arrived = if now == 0 {
      target.poses[0].poi(hand)
    } else {
      before[now - 1].poi(hand).advanced()
    }

    reversals_cancel(arrived, before[now].poi(hand), after[now].poi(hand), late)
  }
}

proof fn path_is_kept(target: Figure, hand: Hand, presses: [Int], before: [Pose], after: [Pose]) {
  require before.size <= target.poses.size and after.size == before.size
  require is_shaped_by(target, hand, presses, before)
  require every tick in 0..before.size { after[tick].poi(hand) == before[tick].poi(hand) }

  claim is_shaped_by(target, hand, presses, after)
}

proof fn reversals_cancel(first: Poi, second: Poi, third: Poi, ticks_late: Int) {
  require is_reversal(first, second, ticks_late) and is_reversal(second, third, ticks_late)

  claim third == first
}

proof fn cut_off_agrees(presses: [Int], made: [Int], end: Int, tick: Int) {
  require is_cut_off(presses, made, end) and tick < end

  claim reverses_at(made, tick) == reverses_at(presses, tick)
}

proof fn obeys_at(dance: Performance, hand: Hand, tick: Int) {
  require 0 <= tick <= dance.tick()

  claim obeys_presses(dance.target.value, hand, dance.presses.ticks(hand), dance.poses, tick)
}

// However many presses there are, what the wrist owes can't overflow.
proof fn owes_little(dance: Performance, hand: Hand, tick: Int) {
  require 0 <= tick <= dance.tick()

  claim dance.poses[tick].poi(hand).owed.abs() <= routine.most_owed_for_a_reversal * (tick + 1)

  if tick > 0 { owes_little(dance, hand, tick - 1) }
  obeys_at(dance, hand, tick)
}

proof fn agree_at(dance: Performance, again: Performance, hand: Hand, tick: Int) {
  spec (presses, made) = (dance.presses.ticks(hand), again.presses.ticks(hand))

  require again.target == dance.target and is_cut_off(presses, made, again.tick())
  require 0 <= tick <= dance.tick() and tick <= again.tick()

  claim poi.is_in_same_place(again.poses[tick].poi(hand), dance.poses[tick].poi(hand))
  claim if tick < again.tick() or made == presses {
    again.poses[tick].poi(hand) == dance.poses[tick].poi(hand)
  }

  if tick > 0 { agree_at(dance, again, hand, tick - 1) }
  if tick < again.tick() { cut_off_agrees(presses, made, again.tick(), tick) }
  obeys_at(dance, hand, tick)
  obeys_at(again, hand, tick)
}

proof fn end_alike(dance: Performance, again: Performance) {
  require again.target == dance.target and has_made(again, dance.presses)
  require dance.ending() is not none and again.ending() is not none

  claim again == dance

  end = min(dance.tick(), again.tick())
  agree_at(dance, again, :outer, end)
  agree_at(dance, again, :partner, end)
  prove again.poses[end].is_tangled() == dance.poses[end].is_tangled()
  prove again.tick() == dance.tick()
  prove every press in dance.presses.outer { press < end }
  prove every press in dance.presses.partner { press < end }
  prove again.presses.outer.size == dance.presses.outer.size
  prove again.presses.partner.size == dance.presses.partner.size
  prove every tick in 0..=end { again.poses[tick] == dance.poses[tick] } by {
    agree_at(dance, again, :outer, tick)
    agree_at(dance, again, :partner, tick)
  }
}

proof fn is_on_target_at(dance: Performance, hand: Hand, tick: Int) {
  spec (target, rings) = (dance.target.value, dance.target.plan.rings(hand))
  spec made = dance.presses.ticks(hand)

  require is_cut_off(rings, made, dance.tick()) and 0 <= tick <= dance.tick()

  claim poi.is_in_same_place(dance.poses[tick].poi(hand), target.poses[tick].poi(hand))
  claim if tick < dance.tick() or made == rings {
    dance.poses[tick].poi(hand) == target.poses[tick].poi(hand)
  }

  if tick < dance.tick() { cut_off_agrees(rings, made, dance.tick(), tick) }
  if tick > 0 { is_on_target_at(dance, hand, tick - 1) }
  target_obeys_rings(target, hand, rings, tick)
  obeys_at(dance, hand, tick)
}

proof fn target_obeys_rings(target: Figure, hand: Hand, rings: [Int], tick: Int) {
  require 0 <= tick < target.poses.size
  require reverses_at(rings, tick) == routine.has_ring_at(target.plan, hand, tick)

  claim obeys_presses(target, hand, rings, target.poses, tick)

  if tick == 0 { return }
  prove target.poses[tick] == target.plan.pose_after(target.poses[tick - 1], tick)
  figure.keeps_to_its_phrase(target, hand, tick - 1)
  if routine.has_ring_at(target.plan, hand, tick) {
    form = target.plan.form
    prove form.nearest_beat_tick(tick) == tick
  }
}

proof fn rings_are_a_take(plan: Routine) { claim is_take(plan, perfect_presses(plan)) }

proof fn ends_on_target(dance: Performance) {
  spec (target, rings) = (dance.target.value, perfect_presses(dance.target.plan))

  require has_made(dance, rings) and dance.ending() is not none

  claim dance.poses == target.poses and dance.presses == rings and dance.ending() == :closed

  end = dance.tick()
  is_on_target_at(dance, :outer, end)
  is_on_target_at(dance, :partner, end)
  prove dance.poses[end].is_tangled() == target.poses[end].is_tangled()
  prove end == target.plan.form.ticks()
  prove dance.presses.outer.size == rings.outer.size
  prove dance.presses.partner.size == rings.partner.size
  prove dance.presses == rings
  prove every tick in 0..=end { dance.poses[tick] == target.poses[tick] } by {
    is_on_target_at(dance, :outer, tick)
    is_on_target_at(dance, :partner, tick)
  }

  prove dance.poses == target.poses
}

// So far, this hand has made the presses of a faultless dance.
spec fn is_faultless_so_far(dance: Performance, hand: Hand, presses: [Int]) -> Bool {
  slip.is_faultless(dance.target.plan, hand, presses)
    and is_cut_off(presses, dance.presses.ticks(hand), dance.tick())
}

proof fn spins_faultlessly(dance: Performance, hand: Hand, presses: [Int], tick: Size) {
  spec plan = dance.target.plan

  require is_faultless_so_far(dance, hand, presses) and tick < dance.tick()

  claim dance.poses[tick].poi(hand).spin == slip.faultless_spin(plan, hand, presses, tick)

  if tick > 0 { spins_faultlessly(dance, hand, presses, tick - 1) }
  cut_off_agrees(presses, dance.presses.ticks(hand), dance.tick(), tick)
  slip.faultless_spin_obeys_presses(plan, hand, presses, tick)
  obeys_at(dance, hand, tick)
}

proof fn keeps_time_at(dance: Performance, hand: Hand, presses: [Int], tick: Size) {
  spec (plan, poses) = (dance.target.plan, dance.poses)

  require is_faultless_so_far(dance, hand, presses) and 0 < tick <= dance.tick()

  claim slip.is_next(plan, hand, poses[tick - 1].poi(hand), poses[tick].poi(hand), tick)

  spins_faultlessly(dance, hand, presses, tick - 1)
  slip.faultless_spin_is_allowed(plan, hand, presses, tick - 1)
  obeys_at(dance, hand, tick)
}

proof fn ends_within_drifts(dance: Performance, hand: Hand, presses: [Int]) {
  spec (target, poses, end) = (dance.target.value, dance.poses, dance.tick())

  require is_faultless_so_far(dance, hand, presses)

  spec drifts = slip.drifts(target.plan, hand, target.poses)
  claim poses[0].poi(hand) == target.poses[0].poi(hand)
  claim slip.is_within(dance.now().poi(hand), target.poses[end].poi(hand), drifts[end])

  prove not presses.has(0)

  prove not reverses_at(dance.presses.ticks(hand), 0)
  prove every tick in 1..poses.size {
    slip.is_next(target.plan, hand, poses[tick - 1].poi(hand), poses[tick].poi(hand), tick)
  } by {
    keeps_time_at(dance, hand, presses, tick)
  }

  slip.stays_within_drifts(target.plan, hand, target.poses, drifts, poses, end)
}

proof fn faultless_is_in_order(plan: Routine, hand: Hand, presses: [Int]) {
  require slip.is_faultless(plan, hand, presses)

  claim is_in_order(presses)
}

proof fn faultless_is_a_take(plan: Routine, presses: Presses) {
  require is_faultless(plan, presses)

  claim is_take(plan, presses)

  // A solo's partner has no rings, and so no presses. Each hand's are in the order of its rings.
  faultless_is_in_order(plan, :outer, presses.outer)
  faultless_is_in_order(plan, :partner, presses.partner)
}

proof fn ends_closed(dance: Performance, presses: Presses) {
  spec (target, end) = (dance.target.value, dance.tick())

  require is_faultless(target.plan, presses) and has_made(dance, presses)
  require dance.ending() is not none

  claim dance.ending() != :open
  claim if figure.is_searched_fully(target) { dance.ending() == :closed }

  ends_within_drifts(dance, :outer, presses.outer)
  ends_within_drifts(dance, :partner, presses.partner)
  slip.is_clear_within(
    dance.now(),
    target.poses[end],
    slip.drifts(target.plan, :outer, target.poses)[end],
    slip.drifts(target.plan, :partner, target.poses)[end],
  )
}

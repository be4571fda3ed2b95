// Two dances that obey the same presses agree at each tick, by induction, and so end together.
// A target is such a dance, whose presses are its cues.
part of performance

proof fn press_is_obeyed(target: Figure, presses: [Int], before: [Pose], after: [Pose], tick: Int) {
  spec now = before.size - 1

  require 0 <= tick < before.size <= target.poses.size and after.size == before.size
  require obeys_presses(target, presses, before, tick)
  require every earlier in 0..now { after[earlier] == before[earlier] }

  spec late = now - target.plan.form.nearest_beat_tick(now)

  require is_reversal(before[now], after[now], late)

  claim obeys_presses(target, presses + [now], after, tick)

  if tick == now and reverses_at(presses, tick) {
    arrived = if now == 0 { target.poses[0] } else { before[now - 1].advanced() }
    reversals_cancel(arrived, before[now], after[now], late)
  }
}

proof fn reversals_cancel(first: Pose, second: Pose, third: Pose, ticks_late: Int) {
  require is_reversal(first, second, ticks_late) and is_reversal(second, third, ticks_late)

  claim third == first
}

proof fn cut_off_agrees(presses: [Int], made: [Int], end: Int, tick: Int) {
  require is_cut_off(presses, made, end) and tick < end

  claim reverses_at(made, tick) == reverses_at(presses, tick)
}

proof fn agree_at(dance: Performance, again: Performance, tick: Int) {
  require again.target == dance.target and is_cut_off(dance.presses, again.presses, again.tick())
  require 0 <= tick <= dance.tick() and tick <= again.tick()

  claim pose.is_in_same_place(again.poses[tick], dance.poses[tick])
  claim if tick < again.tick() or again.presses == dance.presses {
    again.poses[tick] == dance.poses[tick]
  }

  if tick > 0 { agree_at(dance, again, tick - 1) }
  if tick < again.tick() {
    cut_off_agrees(dance.presses, again.presses, again.tick(), tick)
  }

  prove obeys_presses(dance.target.value, dance.presses, dance.poses, tick)
  prove obeys_presses(again.target.value, again.presses, again.poses, tick)
}

proof fn end_alike(dance: Performance, again: Performance) {
  require again.target == dance.target and is_cut_off(dance.presses, again.presses, again.tick())
  require dance.ending() is not none and again.ending() is not none

  claim again == dance

  end = min(dance.tick(), again.tick())
  agree_at(dance, again, end)
  prove again.poses[end].is_tangled() == dance.poses[end].is_tangled()
  prove again.tick() == dance.tick()
  prove every press in dance.presses { press < end }
  prove again.presses.size == dance.presses.size
  prove every tick in 0..=end { again.poses[tick] == dance.poses[tick] } by {
    agree_at(dance, again, tick)
  }
}

proof fn is_on_target_at(dance: Performance, tick: Int) {
  spec (target, cues) = (dance.target.value, dance.target.plan.cues(:lead))

  require is_cut_off(cues, dance.presses, dance.tick()) and 0 <= tick <= dance.tick()

  claim pose.is_in_same_place(dance.poses[tick], target.poses[tick])
  claim if tick < dance.tick() or dance.presses == cues { dance.poses[tick] == target.poses[tick] }

  if tick < dance.tick() { cut_off_agrees(cues, dance.presses, dance.tick(), tick) }
  if tick > 0 { is_on_target_at(dance, tick - 1) }
  target_obeys_cues(target, cues, tick)
  prove obeys_presses(target, dance.presses, dance.poses, tick)
}

proof fn target_obeys_cues(target: Figure, cues: [Int], tick: Int) {
  require 0 <= tick < target.poses.size
  require reverses_at(cues, tick) == routine.is_cue(target.plan, :lead, tick)

  claim obeys_presses(target, cues, target.poses, tick)

  if tick == 0 { return }
  prove target.poses[tick] == target.plan.pose_after(target.poses[tick - 1], tick)
  figure.keeps_to_its_phrase(target, :lead, tick - 1)
  if routine.is_cue(target.plan, :lead, tick) {
    form = target.plan.form
    prove form.nearest_beat_tick(tick) == tick
  }
}

proof fn ends_on_target(dance: Performance) {
  spec (target, cues) = (dance.target.value, dance.target.plan.cues(:lead))

  require is_cut_off(cues, dance.presses, dance.tick()) and dance.ending() is not none

  claim dance.poses == target.poses and dance.presses == cues and dance.ending() == :closed

  end = dance.tick()
  is_on_target_at(dance, end)
  prove dance.poses[end].is_tangled() == target.poses[end].is_tangled()
  prove end == target.plan.form.ticks()
  prove dance.presses.size == cues.size
  prove dance.presses == cues
  prove every tick in 0..=end { dance.poses[tick] == target.poses[tick] } by {
    is_on_target_at(dance, tick)
  }

  prove dance.poses == target.poses
}

proof fn spins_faultlessly(dance: Performance, presses: [Size], tick: Size) {
  spec plan = dance.target.plan

  require slip.is_faultless(plan, :lead, presses)
    and is_cut_off(presses, dance.presses, dance.tick())
  require tick < dance.tick()

  claim dance.poses[tick].lead.spin == slip.faultless_spin(plan, :lead, presses, tick)

  if tick > 0 { spins_faultlessly(dance, presses, tick - 1) }
  cut_off_agrees(presses, dance.presses, dance.tick(), tick)
  slip.faultless_spin_obeys_presses(plan, :lead, presses, tick)
  prove obeys_presses(dance.target.value, dance.presses, dance.poses, tick)
}

proof fn keeps_time_at(dance: Performance, presses: [Size], tick: Size) {
  spec plan = dance.target.plan

  require slip.is_faultless(plan, :lead, presses)
    and is_cut_off(presses, dance.presses, dance.tick())
  require 0 < tick <= dance.tick()

  claim slip.is_next(plan, :lead, dance.poses[tick - 1].lead, dance.poses[tick].lead, tick)

  spins_faultlessly(dance, presses, tick - 1)
  slip.faultless_spin_is_allowed(plan, :lead, presses, tick - 1)
  prove obeys_presses(dance.target.value, dance.presses, dance.poses, tick)
}

proof fn ends_within_drifts(dance: Performance, presses: [Size]) {
  spec (target, end) = (dance.target.value, dance.tick())

  require slip.is_faultless(target.plan, :lead, presses) and is_cut_off(presses, dance.presses, end)

  spec drift = slip.drifts(target.plan, :lead, target.poses)[end]
  claim dance.poses[0] == target.poses[0]
  claim any steps in drift.low..=drift.high {
    slip.is_turned(dance.now().lead, target.poses[end].lead, steps)
  }

  prove not presses.has(0) by {
    slip.faultless_spin_obeys_presses(target.plan, :lead, presses, 0)
  }

  prove every tick in 1..dance.poses.size {
    slip.is_next(target.plan, :lead, dance.poses[tick - 1].lead, dance.poses[tick].lead, tick)
  } by {
    keeps_time_at(dance, presses, tick)
  }

  slip.stays_within_drifts(
    target.plan,
    :lead,
    target.poses,
    slip.drifts(target.plan, :lead, target.poses),
    dance.poses,
    end,
  )
}

proof fn faultless_is_in_order(plan: routine.Routine, presses: [Size]) {
  require slip.is_faultless(plan, :lead, presses)

  claim is_in_order(presses)
}

proof fn ends_closed(dance: Performance, presses: [Size]) {
  spec (target, end) = (dance.target.value, dance.tick())

  require slip.is_faultless(target.plan, :lead, presses) and is_cut_off(presses, dance.presses, end)
  require dance.ending() is not none

  claim dance.ending() != :open
  claim if figure.is_searched_fully(target) { dance.ending() == :closed }

  ends_within_drifts(dance, presses)
  slip.is_clear_within(
    dance.now(),
    target.poses[end],
    slip.drifts(target.plan, :lead, target.poses)[end],
    slip.drifts(target.plan, :partner, target.poses)[end],
  )
}

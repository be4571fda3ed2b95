// A Figure is a routine that has been checked. It's the only thing that can be a target, and
// `Figure.check` is the only way to make one.
import ./pose { Hand, OpenEnd, Pose, follows }
import ./routine { Routine }
import ./slip { Drift }

pub type Figure { pub readonly plan: Routine, pub readonly poses: List<Pose> }
  claim routine.is_rehearsal(@poses, @plan)
  claim every tick in 1..@poses.size { follows(@poses[tick - 1], @poses[tick]) }
  claim every moment in @poses { not moment.is_tangled() }
  claim @poses[@poses.size - 1].closes(@poses[0])
  claim allows_for_slips(@poses, slip.drifts(@plan, @poses))

// No slip lasts to the end, and no tangle is found as far as one can go.
spec fn allows_for_slips(poses: [Pose], drifts: [Drift]) -> Bool {
  drifts.last() == Drift {} and every tick, drift in drifts { not could_tangle(poses[tick], drift) }
}

// Says that the search for tangles stepped over none. That rests on measuring the gap, so it's only
// tested.
pub spec fn is_searched_fully(target: Figure) -> Bool {
  every tick, drift in slip.drifts(target.plan, target.poses) {
    slip.is_searched_fully(target.poses[tick], drift)
  }
}

// A target spins as its phrases say, at every tick.
pub proof fn keeps_to_its_phrase(target: Figure, hand: Hand, tick: Int) {
  require 0 <= tick < target.plan.form.ticks()

  claim target.poses[tick].poi(hand).spin == target.plan.spin_at(hand, tick)
}

// The first two happen with perfect presses, and the others with some that are called exact.
pub type Flaw = tangled(tick: Int) | open(List<OpenEnd>) | could_tangle(tick: Int) | could_be_open

pub fn Figure.check(plan: Routine) -> Figure {
  spec danced = plan.rehearse()
  claim succeeds
    == (danced[danced.size - 1].closes(danced[0])
      and every moment in danced { not moment.is_tangled() }
      and allows_for_slips(danced, slip.drifts(plan, danced)))
  claim if succeeds { result.plan == plan }

  poses = plan.rehearse()
  if poses.find_where(moment => moment.is_tangled()) is some(tick) { fail Flaw.tangled(tick) }
  open_ends = poses[poses.size - 1].open_ends(poses[0])
  if not open_ends.is_empty() { fail Flaw.open(open_ends) }

  drifts = slip.drifts(plan, poses)
  for tick, drift in drifts {
    if could_tangle(poses[tick], drift) { fail Flaw.could_tangle(tick) }
  }

  if drifts[drifts.size - 1] != Drift {} { fail Flaw.could_be_open }
  Figure { plan, poses }
}

// With no drift there's only the perfect pose, which has been checked already.
fn could_tangle(perfect: Pose, drift: Drift) -> Bool {
  drift != Drift {} and perfect.tangles_within(drift.low, drift.high)
}

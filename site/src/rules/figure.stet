// A Figure is a routine that has been checked. It's the only thing that can be a target, and
// `Figure.check` is the only way to make one.
import ./pose { Drift, Hand, OpenEnd, Pose, follows }
import ./routine { Routine }
import ./slip

pub type Figure { pub readonly plan: Routine, pub readonly poses: List<Pose> }
  claim routine.is_rehearsal(@poses, @plan)
  claim every tick in 1..@poses.size { follows(@poses[tick - 1], @poses[tick]) }
  claim every moment in @poses { not moment.is_tangled() }
  claim @poses[@poses.size - 1].closes(@poses[0])
  claim allows_for_slips(
    @poses,
    slip.drifts(@plan, :outer, @poses),
    slip.drifts(@plan, :partner, @poses),
  )

// No slip lasts to the end, and no tangle is found as far as both hands can slip at once.
spec fn allows_for_slips(poses: [Pose], outer: [Drift], partner: [Drift]) -> Bool {
  outer.last() == Drift {}
    and partner.last() == Drift {}
    and every tick, perfect in poses { not could_tangle(perfect, outer[tick], partner[tick]) }
}

// Says that the search for tangles stepped over none. That rests on measuring the gap, so it's only
// tested.
pub spec fn is_searched_fully(target: Figure) -> Bool {
  outer = slip.drifts(target.plan, :outer, target.poses)
  partner = slip.drifts(target.plan, :partner, target.poses)
  every tick, perfect in target.poses {
    slip.is_searched_fully(perfect, outer[tick], partner[tick])
  }
}

// A target spins as its phrases say, at every tick.
pub proof fn keeps_to_its_phrase(target: Figure, hand: Hand, tick: Int) {
  require 0 <= tick < target.plan.form.ticks()

  claim target.poses[tick].poi(hand).spin == target.plan.spin_at(hand, tick)

  // This is written out, so that neither hand could be given the other's phrase unnoticed.
  spec beat = tick / target.plan.form.ticks_per_beat() % target.plan.form.phrase_beats
  claim target.poses[tick].outer.spin == target.plan.outer.phrase[beat]
  claim target.poses[tick].partner.spin == target.plan.partner.phrase[beat]
}

// The first two happen with perfect presses, and the others with some that are called exact.
pub type Flaw =
  | tangled(tick: Int)
  | open(List<OpenEnd>)
  | could_tangle(tick: Int)
  | could_be_open(List<Hand>)

pub fn Figure.check(plan: Routine) -> Figure {
  spec danced = plan.rehearse()
  claim succeeds
    == (danced[danced.size - 1].closes(danced[0])
      and every moment in danced { not moment.is_tangled() }
      and allows_for_slips(
        danced,
        slip.drifts(plan, :outer, danced),
        slip.drifts(plan, :partner, danced),
      ))
  claim if succeeds { result.plan == plan }

  poses = plan.rehearse()
  if poses.find_where(moment => moment.is_tangled()) is some(tick) { fail Flaw.tangled(tick) }
  open_ends = poses[poses.size - 1].open_ends(poses[0])
  if not open_ends.is_empty() { fail Flaw.open(open_ends) }

  (outer, partner) = (slip.drifts(plan, :outer, poses), slip.drifts(plan, :partner, poses))
  for tick, perfect in poses {
    if could_tangle(perfect, outer[tick], partner[tick]) { fail Flaw.could_tangle(tick) }
  }

  var unsettled = List<Hand>()
  if outer.last() != Drift {} { unsettled.push(:outer) }
  if partner.last() != Drift {} { unsettled.push(:partner) }
  if not unsettled.is_empty() { fail Flaw.could_be_open(unsettled) }
  Figure { plan, poses }
}

// With no drift there's only the perfect pose, which has been checked already.
fn could_tangle(perfect: Pose, outer: Drift, partner: Drift) -> Bool {
  (outer != Drift {} or partner != Drift {}) and perfect.tangles_within(outer, partner)
}

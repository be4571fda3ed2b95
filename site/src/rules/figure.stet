// A Figure is a routine that has been checked. It's the only thing that can be a target, and
// `Figure.check` is the only way to make one.
import ./circle { steps_between }
import ./pose { Pose, follows }
import ./routine { Routine }

pub type Figure { pub readonly plan: Routine, pub readonly poses: List<Pose> }
  claim routine.is_rehearsal(@poses, @plan)
  claim every tick in 1..@poses.size { follows(@poses[tick - 1], @poses[tick]) }
  claim every moment in @poses { not moment.is_tangled() }
  claim @poses[@poses.size - 1].closes(@poses[0])

// A target spins as its phrase says, at every tick.
pub proof fn keeps_to_its_phrase(target: Figure, tick: Int) {
  require 0 <= tick < target.plan.form.ticks()

  claim target.poses[tick].lead.spin == target.plan.spin_at(tick)
}

pub type Flaw = tangled(tick: Int) | open(steps_short: Int)

pub fn Figure.check(plan: Routine) -> Figure {
  spec danced = plan.rehearse()
  claim succeeds
    == (danced[danced.size - 1].closes(danced[0])
      and every moment in danced { not moment.is_tangled() })
  claim if succeeds { result.plan == plan }

  poses = plan.rehearse()
  if poses.find_where(moment => moment.is_tangled()) is some(tick) { fail Flaw.tangled(tick) }
  (first, last) = (poses[0], poses[poses.size - 1])
  if not last.closes(first) {
    fail Flaw.open(steps_between(first.lead.step, last.lead.step))
  }

  Figure { plan, poses }
}

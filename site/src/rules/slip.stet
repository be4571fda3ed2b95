// Finds where a dance can go when each press is called exact, but may be a little early or late.
//
// Loops turn the poi clockwise. So the dance that's furthest clockwise, at every tick, is the one
// that goes into loops as early as it may and leaves them as late. The one that favors petals is
// furthest the other way, and all the rest lie between those two.
import ./poi { Poi, Spin, Turns }
import ./pose { Pose }
import ./routine { Routine }

// How early or late a press can be, and still be called exact.
pub fn most_ticks(turns: Turns) -> Int { 100 / turns }

// The lead is from `low` to `high` steps clockwise of where perfect presses would have it.
pub data Drift { low: Int = 0, high: Int = 0 }

// How far the lead can drift at each tick. These are the poses of the routine's perfect dance.
pub fn drifts(plan: Routine, poses: [Pose]) -> List<Drift> {
  (behind, ahead) = (rehearse_favoring(:petals, plan), rehearse_favoring(:loops, plan))
  List.filled_by(poses.size, tick => Drift {
    low: steps_past(poses[tick].lead, behind[tick], ticks_late(plan, tick)),
    high: steps_past(poses[tick].lead, ahead[tick], ticks_late(plan, tick)),
  })
}

fn rehearse_favoring(favored: Spin, plan: Routine) -> List<Poi> {
  var leads: List<Poi> = [plan.opening().lead]
  for tick in 1..=plan.form.ticks() { leads.push(lead_after(favored, plan, leads[tick - 1], tick)) }
  leads
}

fn lead_after(favored: Spin, plan: Routine, before: Poi, tick: Size) -> Poi {
  next = before.advanced()
  if next.spin == spin_favoring(favored, plan, tick) { return next }
  next.reversed(ticks_late(plan, tick))
}

// Near a cue, an exact press leaves a choice of spins.
fn spin_favoring(favored: Spin, plan: Routine, tick: Size) -> Spin {
  earlier = plan.spin_at(max(tick - most_ticks(plan.turns), 0))
  later = plan.spin_at(min(tick + most_ticks(plan.turns), plan.form.ticks() - 1))
  if earlier == later { earlier } else { favored }
}

fn ticks_late(plan: Routine, tick: Size) -> Int { tick - plan.form.nearest_beat_tick(tick) }

// Once it spins the right way, a poi is off the figure by just what its wrist owes.
fn steps_past(perfect: Poi, lead: Poi, late: Int) -> Int {
  if lead.spin == perfect.spin { -lead.owed } else { -lead.reversed(late).owed }
}

// Finds where a dance can go when each press is called exact, but may be a little early or late.
//
// Loops turn the poi clockwise. So the dance that's furthest clockwise, at every tick, is the one
// that goes into loops as early as it may and leaves them as late. The one that favors petals is
// furthest the other way, and all the rest lie between those two. A press only moves its own poi,
// so each hand is followed by itself.
import ./circle { steps_per_turn }
import ./poi { Poi, Spin, Turns }
import ./pose { Drift, Hand, Pose }
import ./routine { Routine, has_ring_at, is_rehearsal }

part proofs/slip

// A light is on the figure while its cord is within 20° of the target's.
pub const tolerance_steps = 20 * steps_per_turn / 360

// How early or late a press can be, and still be called exact. Meanwhile the poi and its target
// spin opposite ways, so in each tick they part by twice its turns.
pub fn most_ticks(turns: Turns) -> Int { tolerance_steps / 2 / turns }

// These are one press for each of a hand's rings, in order, and each is near enough to be called
// exact.
pub spec fn is_faultless(plan: Routine, hand: Hand, presses: [Int]) -> Bool {
  (every tick in presses { tick >= 0 and is_exact(plan, hand, tick) })
    and (every ring in plan.rings(hand) {
      any tick in presses { plan.form.nearest_beat_tick(tick) == ring }
    })
    and every later in 0..presses.size {
      every earlier in 0..later {
        plan.form.nearest_beat_tick(presses[earlier]) < plan.form.nearest_beat_tick(presses[later])
      }
    }
}

pub spec fn is_exact(plan: Routine, hand: Hand, tick: Size) -> Bool {
  has_ring_at(plan, hand, plan.form.nearest_beat_tick(tick))
    and ticks_late(plan, tick).abs() <= most_ticks(plan.flower(hand).turns)
}

// Every routine has such presses, so a claim about them always says something.
pub proof fn rings_are_faultless(plan: Routine, hand: Hand, presses: [Int]) {
  require presses == plan.rings(hand)

  claim is_faultless(plan, hand, presses)

  prove every ring in presses { plan.form.nearest_beat_tick(ring) == ring }
}

// How far this poi can drift at each tick. These are the poses of the routine's perfect dance.
pub fn drifts(plan: Routine, hand: Hand, poses: [Pose]) -> List<Drift> {
  proved require is_rehearsal(poses, plan)

  claim result.size == poses.size
  claim spans(
    result,
    plan,
    hand,
    poses,
    rehearse_favoring(:petals, plan, hand),
    rehearse_favoring(:loops, plan, hand),
  )

  // Nobody presses for a solo's partner, so there's nothing to rehearse.
  if not plan.is_played(hand) {
    proof unplayed_never_drifts(plan, hand, poses, rehearse_favoring(:petals, plan, hand), :petals)
    proof unplayed_never_drifts(plan, hand, poses, rehearse_favoring(:loops, plan, hand), :loops)
    return List.filled(poses.size, Drift {})
  }

  (behind, ahead) = (rehearse_favoring(:petals, plan, hand), rehearse_favoring(:loops, plan, hand))
  var found = List<Drift>()
  for tick, perfect in poses {
    late = ticks_late(plan, tick)
    found.push(Drift {
      low: i32(steps_past(perfect.poi(hand), behind[tick], late)),
      high: i32(steps_past(perfect.poi(hand), ahead[tick], late)),
    })
  }

  found
}

fn rehearse_favoring(favored: Spin, plan: Routine, hand: Hand) -> List<Poi> {
  claim never panics
  claim favors(favored, plan, hand, result)

  var path: List<Poi> = [plan.opening().poi(hand)]
  for tick in 1..=plan.form.ticks() {
    invariant path.size == tick
      and path[tick - 1].owed.abs() <= routine.most_owed_for_a_reversal * tick

    path.push(poi_after(favored, plan, hand, path[tick - 1], tick))
  }

  path
}

fn poi_after(favored: Spin, plan: Routine, hand: Hand, before: Poi, tick: Size) -> Poi {
  claim result.spin == spin_favoring(favored, plan, hand, tick)
  claim is_wrist_move(before, result, ticks_late(plan, tick))

  next = before.advanced()
  if next.spin == spin_favoring(favored, plan, hand, tick) { return next }
  next.reversed(ticks_late(plan, tick))
}

// Near a ring, an exact press leaves a choice of spins.
fn spin_favoring(favored: Spin, plan: Routine, hand: Hand, tick: Size) -> Spin {
  earlier = plan.spin_at(hand, max(tick - most_ticks(plan.flower(hand).turns), 0))
  later = plan.spin_at(hand, min(tick + most_ticks(plan.flower(hand).turns), plan.form.ticks() - 1))
  if earlier == later { earlier } else { favored }
}

fn ticks_late(plan: Routine, tick: Size) -> Int { tick - plan.form.nearest_beat_tick(tick) }

// Once it spins the right way, a poi is off the figure by just what its wrist owes.
fn steps_past(perfect: Poi, swung: Poi, late: Int) -> Int {
  claim result == drift_of(perfect, swung, late)

  if swung.spin == perfect.spin { -swung.owed } else { -swung.reversed(late).owed }
}

import random
import ./circle { wrap }
import ./drawn { drawn_routine, flaw_in }
import ./figure { Flaw }
import ./notation

// The slow model follows every dance that has one exact press for each ring, and no other.
data Dancer { swung: Poi, presses: Int = 0 }

fn dancers_at(tick: Int, before: Set<Dancer>, rings: [Int]) -> Set<Dancer> {
  var after = Set<Dancer>()
  for dancer in before {
    swung = dancer.swung.advanced()
    ring = rings.get(dancer.presses) else 1_000_000
    is_exact = 2 * swung.turns * (tick - ring).abs() <= 200
    can_wait = 2 * swung.turns * (tick + 1 - ring) <= 200
    if is_exact {
      after.add(Dancer { swung: swung.reversed(tick - ring), presses: dancer.presses + 1 })
    }

    if can_wait { after.add(Dancer { ..dancer, swung }) }
  }

  after
}

// By tick, the steps from the perfect pose at which those dances have this poi. It also expects
// that the drift is exactly that of the furthest two.
fn modeled_steps(plan: Routine, hand: Hand, poses: [Pose]) -> List<List<Int>> {
  (found, rings) = (drifts(plan, hand, poses), plan.rings(hand))
  var dancers = Set.of([Dancer { swung: poses[0].poi(hand) }]), by_tick: List<List<Int>> = [[0]]
  for tick in 1..poses.size {
    dancers = dancers_at(tick, dancers, rings)
    var reached = Set<Int>(), low = 0, high = 0
    for dancer in dancers {
      steps = wrap(dancer.swung.step - poses[tick].poi(hand).step + 1800) - 1800
      reached.add(steps)
      low = min(low, steps)
      high = max(high, steps)
    }

    expect found[tick] == Drift { low: i32(low), high: i32(high) }
    by_tick.push(reached.keys())
  }

  by_tick
}

// Tries every pose of one hand with every pose of the other, unless the partner can't get near. A
// step moves its light by under a quarter of a unit.
fn any_tangle(perfect: Pose, outer: [Int], partner: [Int]) -> Bool {
  reach = 0.25 * F64(partner.map(steps => steps.abs()).max() else panic("nobody is dancing"))
  outer.any(a => {
    perfect.turned(a, 0).cord_gap() < 22.0 + reach
      and partner.any(b => perfect.turned(a, b).is_tangled())
  })
}

fn modeled_flaw(plan: Routine) -> Flaw? {
  poses = plan.rehearse()
  (outer, partner) = (modeled_steps(plan, :outer, poses), modeled_steps(plan, :partner, poses))
  for tick, perfect in poses {
    if any_tangle(perfect, outer[tick], partner[tick]) { return Flaw.could_tangle(tick) }
  }

  match (outer[poses.size - 1] == [0], partner[poses.size - 1] == [0]) {
    (true, true) => none
    (false, true) => Flaw.could_be_open([:outer])
    (true, false) => Flaw.could_be_open([:partner])
    (false, false) => Flaw.could_be_open([:outer, :partner])
  }
}

// The seed is fixed, since the check is allowed to refuse a rare routine that the model wouldn't.
test "the check refuses what a slip can spoil, at the first tick that it can, and nothing else" {
  set_time_limit(120s)

  // Arms that are further apart than these hours never tangle.
  (is_duet, routines, hours, left_open) = each(
    (false, 100, [1, 2, 3, 9, 10, 11], Hand.outer),
    (true, 40, [2, 3, 4, 8, 9, 10], Hand.partner),
  )
  var rng = random.new(1), flaws = List<Flaw?>()
  while flaws.size < routines {
    plan = Routine { ..drawn_routine(edit rng, is_duet), partner_ahead: hours[rng.below(6)] }
    flaw = flaw_in(plan)
    if flaw is some(:tangled(_)) { continue }
    expect (notation.write(plan), flaw) == (notation.write(plan), modeled_flaw(plan))
    flaws.push(flaw)
  }

  expect flaws.has(none) and flaws.has(Flaw.could_be_open([left_open]))
  expect flaws.any(flaw => flaw is some(:could_tangle(_)))
}

test "a duet is refused though neither hand's slips could tangle it alone" {
  set_time_limit(120s)
  plan = notation.must_parse("fourfold.PLLLLL.3.200.inward.4.3.PPPPPL")
  poses = plan.rehearse()
  (outer, partner) = (modeled_steps(plan, :outer, poses), modeled_steps(plan, :partner, poses))
  for tick, perfect in poses {
    expect not any_tangle(perfect, outer[tick], [0]) and not any_tangle(perfect, [0], partner[tick])
  }

  expect flaw_in(plan) is some(:could_tangle(_)) and flaw_in(plan) == modeled_flaw(plan)
}

test "the check agrees with the model when slips pile up from ring to ring, and with no ring" {
  set_time_limit(120s)
  written = each(
    "twofold.PLLLLLLPLPLL.2.120.outward.5.8",
    "twofold.PLPLPPPPPPLP.2.120.outward.5.8",
    "sixfold.LPLP.3.120.inward.4.3",
    "fourfold.PPPLPL.9.170.outward.4.3",
    "sixfold.PPPP.2.120.outward.3.6",
    "sixfold.LPLP.3.120.inward.3.6.PLPL",
    "sixfold.PPPP.2.120.outward.3.6.LLLL",
  )
  plan = notation.must_parse(written)
  expect flaw_in(plan) == modeled_flaw(plan)
}

import random
import ./circle { Step }

fn pose_at(outer_arm: Step, outer: Step, partner_arm: Step, partner: Step) -> Pose {
  Pose {
    outer: Poi { reach: 260, cord: 200, turns: 10, arm_step: outer_arm, step: outer, spin: :loops },
    partner: Poi {
      reach: 140,
      cord: 125,
      turns: 7,
      arm_step: partner_arm,
      step: partner,
      spin: :petals,
    },
  }
}

test "cords that cross are tangled, though all four ends are far apart" {
  // The outer poi hangs down from above the head, and the partner reaches across it from the right.
  crossed = pose_at(0, 1800, 300, 2700)
  expect crossed.cord_gap() == 0.0 and crossed.is_tangled()
}

test "cords that point at each other from opposite sides stop short" {
  facing = pose_at(0, 1800, 1800, 0)
  expect facing.cord_gap().is_near(75.0, 1e-6) and not facing.is_tangled()
}

test "cords tangle when they're 21 apart, and not when they're 23" {
  // The outer poi hangs from 260 above the chest. The partner stands up from 40 below it, to 85
  // above.
  (cord, gap) = each((154, 21.0), (152, 23.0))
  var facing = pose_at(0, 1800, 1800, 0)
  facing.outer.cord = cord
  facing.partner.reach = 40
  expect facing.cord_gap().is_near(gap, 1e-6) and facing.is_tangled() == (gap == 21.0)
}

fn beads_on(poi: Poi) -> List<Point> {
  List.filled_by(51, i => poi.hand() + (poi.light() - poi.hand()) * (F64(i) / 50.0))
}

test "the gap is that of the nearest two beads strung on the cords" (a: Step, b: Step, c: Step) {
  pose = pose_at(0, a, b, c)
  var nearest = F64.infinity()
  others = beads_on(pose.partner)
  for bead in beads_on(pose.outer) {
    for other in others { nearest = min(nearest, (bead - other).length()) }
  }

  // A point of one cord is within 2 of a bead, and a point of the other within 1.25.
  expect nearest - 3.25 <= pose.cord_gap() <= nearest + 1e-6
}

test "a light that's back in place by other steps closes nothing" {
  start = pose_at(0, 900, 1800, 1800)
  mirrored = pose_at(751, 3451, 1800, 1800)
  expect (mirrored.outer.light() - start.outer.light()).length() < 1.0
  expect not mirrored.closes(start)
  expect not pose_at(0, 901, 1800, 1800).closes(start)
  expect not pose_at(1, 900, 1800, 1800).closes(start)
  expect not pose_at(0, 900, 1801, 1800).closes(start)
  expect not pose_at(0, 900, 1800, 1801).closes(start)
  expect start.closes(start)
}

test "the fastest and longest cords are caught as tangled before they ever touch" {
  var crossings = 0
  for partner_arm in 0..circle.steps_per_turn by 300 {
    var pose = pose_at(0, 0, partner_arm, 0)

    // With this much to make up, the outer poi takes 19 steps in every tick.
    pose.outer.owed = 1_000_000
    for _ in 0..circle.steps_per_turn {
      next = pose.advanced()
      if next.cord_gap() == 0.0 and pose.cord_gap() > 0.0 {
        expect pose.is_tangled()
        crossings += 1
      }

      pose = copy next
    }
  }

  expect crossings > 20
}

fn drift(low: Int, high: Int) -> Drift { Drift { low: i32(low), high: i32(high) } }

test "searching a range of steps finds a tangle just when trying each one does" (seed: u32) {
  var rng = random.new(seed)
  for _ in 0..20 {
    arm = rng.below(3600)
    var pose = pose_at(arm, rng.below(3600), wrap(arm + rng.below(1801) - 900), rng.below(3600))
    pose.outer.cord = 120 + rng.below(81)
    low = -rng.below(1800)

    // A range that stops a step short of the first tangle is clear, and one step more isn't.
    var clear_until = low
    while clear_until < low + 3600 and not pose.turned(clear_until, 0).is_tangled() {
      clear_until += 1
    }

    expect not pose.tangles_within(drift(low, clear_until - 1), Drift {})
    expect pose.tangles_within(drift(low, clear_until), Drift {}) == (clear_until < low + 3600)
  }
}

test "searching a range for each poi finds a tangle just when trying each pair does" (seed: u32) {
  set_time_limit(120s)
  var rng = random.new(seed)
  for _ in 0..10 {
    arm = rng.below(3600)
    var pose = pose_at(arm, rng.below(3600), wrap(arm + rng.below(1201) - 600), rng.below(3600))
    pose.outer.cord = 120 + rng.below(81)

    // Turning the outer poi until it nearly catches leaves the answer to the ends of the ranges.
    for _ in 0..360 {
      if 22.0 < pose.cord_gap() < 36.0 { break }
      pose = pose.turned(10, 0)
    }

    // One range is fixed, and the other grows by a step at a time until it takes in a tangle.
    (fixed, way) = (drift(-rng.below(20), rng.below(20)), 2 * rng.below(2) - 1)
    is_outer_fixed = rng.chance(0.5)
    for size in 0..80 {
      grown = drift(min(way * size, 0), max(way * size, 0))
      var has_tangle = false
      for steps in fixed.low..=fixed.high {
        (a, b) = if is_outer_fixed { (steps, way * size) } else { (way * size, steps) }
        if pose.turned(a, b).is_tangled() { has_tangle = true }
      }

      (outer, partner) = if is_outer_fixed { (fixed, grown) } else { (grown, fixed) }
      expect pose.tangles_within(outer, partner) == has_tangle
      if has_tangle { break }
    }
  }
}

// When cords are in line, only rounding puts the ends of one on either side of the other. A partner
// that can be reversed may point either way along the line, wherever its arm is.
test "cords that are in line, on opposite sides of the chest, never seem to cross" {
  set_time_limit(120s)
  (is_outer_inward, is_partner_inward) = (each(true, false), each(true, false))
  for arm in 0..circle.steps_per_turn {
    opposite = wrap(arm + 1800)
    outer = if is_outer_inward { arm } else { opposite }
    var pose = pose_at(opposite, outer, arm, if is_partner_inward { opposite } else { arm })
    for cord in 120..=200 {
      pose.outer.cord = cord
      gap = 400
        - (if is_outer_inward { cord } else { 0 })
        - (if is_partner_inward { 125 } else { 0 })
      expect pose.cord_gap().is_near(F64(gap), 1e-6) and not pose.is_tangled()
    }
  }
}

test "cords that are in line and overlap are tangled, and so is one that ends on the other" {
  for arm in 0..circle.steps_per_turn {
    inward = wrap(arm + 1800)
    expect pose_at(arm, inward, arm, arm).cord_gap() < 1e-6
    expect pose_at(arm, inward, arm, wrap(arm + 900)).cord_gap() < 1e-6
  }
}

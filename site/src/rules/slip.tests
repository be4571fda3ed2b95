import random
import ./circle { wrap }
import ./composing
import ./drawn { drawn_routine }
import ./figure { Figure, Flaw }
import ./notation

// The slow model follows every dance that has one exact press for each cue, and no other.
data Dancer { lead: Poi, presses: Int = 0 }

fn dancers_at(tick: Int, before: Set<Dancer>, cues: [Int]) -> Set<Dancer> {
  var after = Set<Dancer>()
  for dancer in before {
    lead = dancer.lead.advanced()
    cue = cues.get(dancer.presses) else 1_000_000
    is_exact = 2 * lead.turns * (tick - cue).abs() <= 200
    can_wait = 2 * lead.turns * (tick + 1 - cue) <= 200
    if is_exact {
      after.add(Dancer { lead: lead.reversed(tick - cue), presses: dancer.presses + 1 })
    }

    if can_wait { after.add(Dancer { ..dancer, lead }) }
  }

  after
}

// Also expects that the drift at each tick is exactly that of the furthest two dancers.
fn modeled_flaw(plan: Routine) -> Flaw? {
  (poses, cues) = (plan.rehearse(), plan.cues(:lead))
  found = drifts(plan, poses)
  var dancers = Set.of([Dancer { lead: poses[0].lead }])
  for tick in 1..poses.size {
    dancers = dancers_at(tick, dancers, cues)
    var low = 0, high = 0
    for dancer in dancers {
      if Pose { ..poses[tick], lead: dancer.lead }.is_tangled() { return Flaw.could_tangle(tick) }
      steps = wrap(dancer.lead.step - poses[tick].lead.step + 1800) - 1800
      low = min(low, steps)
      high = max(high, steps)
    }

    expect found[tick] == Drift { low, high }
  }

  for dancer in dancers {
    if dancer.lead.step != poses[0].lead.step { return Flaw.could_be_open }
  }

  none
}

fn flaw_in(plan: Routine) -> Flaw? {
  _ = Figure.check(plan) catch flaw { return flaw }
  none
}

// The seed is fixed, since the check is allowed to refuse a rare routine that the model wouldn't.
test "the check refuses what a slip can spoil, at the first tick that it can, and nothing else" {
  set_time_limit(120s)
  var rng = random.new(1), flaws = List<Flaw?>()
  while flaws.size < 100 {
    // Arms that are further apart than this never tangle.
    plan = Routine { ..drawn_routine(edit rng), partner_ahead: [1, 2, 3, 9, 10, 11][rng.below(6)] }
    flaw = flaw_in(plan)
    if flaw is some(:tangled(_)) { continue }
    expect (notation.write(plan), flaw) == (notation.write(plan), modeled_flaw(plan))
    flaws.push(flaw)
  }

  expect flaws.has(none) and flaws.has(Flaw.could_be_open)
  expect flaws.any(flaw => flaw is some(:could_tangle(_)))
}

test "it agrees with the model when slips pile up from cue to cue, and when there's no cue" {
  set_time_limit(120s)
  written = each(
    "twofold.PLLLLLLPLPLL.2.120.outward.5.8",
    "twofold.PLPLPPPPPPLP.2.120.outward.5.8",
    "sixfold.LPLP.3.120.inward.4.3",
    "fourfold.PPPLPL.9.170.outward.4.3",
    "sixfold.PPPP.2.120.outward.3.6",
  )
  plan = notation.parse(written) else panic("bad notation")
  expect flaw_in(plan) == modeled_flaw(plan)
}

test "the composer's advice always makes room for a slip" (seed: u32) {
  var rng = random.new(seed)
  drawn = drawn_routine(edit rng)

  // The slowest poi is the likeliest to be left open.
  plan = Routine { ..drawn, turns: composing.closing_turns(drawn)[0], partner_ahead: 6 }
  expect flaw_in(plan) is none | some(:could_be_open)
  if flaw_in(plan) != Flaw.could_be_open { return }
  faster = composing.closing_turns(plan).filter(turns => turns > plan.turns)
  expect not faster.is_empty()
  for turns in faster { expect flaw_in(Routine { ..plan, turns }) is none }
}

import random
import ./drawn { drawn_routine, largest_slip, linked }
import ./notation
import ./performance { Ending, Presses, replay }
import ./score

test "a routine that closes and keeps its cords apart is a figure" {
  expect linked("single.LLLLLPPPPPPP.6.170.inward.5.6").poses.size == 3601
}

test "the same routine is refused with the partner an hour ahead" {
  expect linked("single.LLLLLPPPPPPP.6.170.inward.5.1") fails Flaw.tangled(_)
}

test "a near miss is refused, though the cords never cross" {
  // At their nearest the cords are 22.2 apart, and with the longer cord 21.2.
  expect linked("single.LLLLLPPPPPPP.6.149.inward.5.3") succeeds
  expect linked("single.LLLLLPPPPPPP.6.150.inward.5.3") fails Flaw.tangled(_)
}

test "a routine that leaves the poi short of its start is refused" {
  // There are two more beats of petals than of loops, each of 300 ticks of 5 steps.
  expect linked("single.LLLLLPPPPPPP.5.170.inward.5.6") fails Flaw.open([
    OpenEnd { hand: :outer, steps: 600 },
  ])
}

test "a duet is refused if its partner is left open, whether or not the outer poi is" {
  expect linked("single.LLLPPPPPPLLL.4.190.inward.5.7.PPLLLLLLPPPP") succeeds

  // The partner has two more beats of petals than of loops, each of 300 ticks of 4 steps.
  expect linked("single.LLLPPPPPPLLL.4.190.inward.5.6.PPLLLLLPPPPP") fails Flaw.open([
    OpenEnd { hand: :partner, steps: 1200 },
  ])
  expect linked("single.LLLLLPPPPPPP.5.170.inward.5.6.PPLLLLLPPPPP") fails Flaw.open([
    OpenEnd { hand: :outer, steps: 600 },
    OpenEnd { hand: :partner, steps: 1200 },
  ])
}

test "a routine is refused if a slip could tangle it or leave it open" {
  // Tick 451 is the first of beat 4.
  expect linked("fourfold.PPPLPL.9.170.outward.4.3") fails Flaw.could_tangle(451..=600)
  expect linked("sixfold.PPPL.2.175.inward.5.5") fails Flaw.could_be_open([:outer])

  // Only a mix of early and late presses leaves this one open.
  expect linked("twofold.PLLLLLLPLPLL.2.120.outward.5.8") fails Flaw.could_be_open([:outer])
}

test "a duet needs room for slips in both hands at once" {
  // Beat 19 has the ticks from 2701 to 2850.
  expect linked("fourfold.PLLLLL.3.200.inward.4.3.PPPPPL") fails Flaw.could_tangle(2701..=2850)
  expect linked("fourfold.PLLLLL.3.200.inward.4.6.PPPPPL") succeeds
  expect linked("sixfold.LLPP.4.160.outward.3.3.LPPL") fails Flaw.could_be_open([:partner])
  expect linked("sixfold.LPPL.2.160.outward.3.6.LPPL") fails Flaw.could_be_open([:outer, :partner])
}

test "a routine with room for a slip is accepted" {
  written = each(
    "fourfold.PPPLPL.9.170.outward.4.6",
    "sixfold.LPPP.2.175.inward.5.5",
    "fivefold.LLLLLPPP.4.180.outward.5.3",
    "threefold.LLLLLLPP.5.190.outward.3.5",
  )
  expect linked(written) succeeds
}

fn ending_with(target: Frozen<Figure>, exact: Presses) -> Ending? {
  dance = replay(target, exact)
  for hand in Hand.all {
    expect score.judge(dance, hand).presses.all(press => press.timing == :exact)
  }

  dance.ending()
}

test "a routine that exact presses would tangle or leave open isn't a figure" {
  (written, slips) = each(
    ("fourfold.PPPLPL.9.170.outward.4.3", List.filled(15, 3)),
    ("sixfold.PPPL.2.175.inward.5.5", List.filled(11, 31)),
    ("twofold.PLLLLLLPLPLL.2.120.outward.5.8", List.filled(7, 0) + [50, -50, 50, -50]),
  )
  var outer = notation.must_parse(written).rings(:outer)
  for i, edit tick in outer { tick += slips[i] }
  ending = ending_with(linked(written), Presses { outer }) catch _ { none }
  expect ending is not (some(:tangled) | some(:open))
}

// Most of these slip as far as an exact press can.
fn exact_presses(edit rng: random.Rng, plan: Routine, hand: Hand) -> List<Int> {
  most = largest_slip(plan.flower(hand).turns)
  plan.rings(hand).map(ring => ring + (rng.below(6 * most + 1) - 3 * most).clamp(-most, most))
}

test "on any solo or duet, one exact press for each ring of each poi closes it" (seed: u32) {
  set_time_limit(120s)
  var rng = random.new(seed)
  for drawn in 0..8 {
    plan = drawn_routine(edit rng, drawn % 2 == 1)
    target = Frozen.of(Figure.check(plan) catch _ { continue })
    for _ in 0..4 {
      outer = exact_presses(edit rng, plan, :outer)
      presses = Presses { outer, partner: exact_presses(edit rng, plan, :partner) }
      written = notation.write(plan)
      expect (written, ending_with(target, presses)) == (written, some(Ending.closed))
    }
  }
}

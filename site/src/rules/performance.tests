import ./composing
import ./drawn { linked }
import ./repertoire { Piece }

test "pressing at every ring dances the target, pose for pose" {
  for piece in Piece.all {
    target = piece.figure()
    dance = replay(target, perfect_presses(target.plan))
    expect dance.poses == target.poses and dance.ending() == :closed
  }
}

test "pressing at every ring dances an invented figure too" (seed: u32) {
  target = Frozen.of(composing.invent(seed))
  dance = replay(target, perfect_presses(target.plan))
  expect dance.poses == target.poses and dance.ending() == :closed
}

test "a linked figure can be danced with a ring on every beat, or with none" {
  (written, rings) =
    each(("fivefold.LPLPLPLP.10.120.inward.8.6", 39), ("sixfold.PPPP.2.120.outward.3.6", 0))
  target = linked(written)
  dance = replay(target, perfect_presses(target.plan))
  expect dance.presses.outer.size == rings
    and dance.poses == target.poses
    and dance.ending() == :closed
}

test "every piece still closes with each press a quarter of a beat out" {
  set_time_limit(120s)
  (even_side, odd_side, partner_side) = (each(-1, 1), each(-1, 1), each(-1, 1))
  for piece in Piece.all {
    target = piece.figure()
    slip = target.plan.form.ticks_per_beat() / 4
    var presses = perfect_presses(target.plan)
    for i, edit tick in presses.outer {
      tick += slip * (if i % 2 == 0 { even_side } else { odd_side })
    }

    for i, edit tick in presses.partner {
      tick += slip * partner_side * (if i % 2 == 0 { even_side } else { odd_side })
    }

    expect (piece, replay(target, presses).ending()) == (piece, some(Ending.closed))
  }
}

test "a press on the wrong beat can leave the figure open" {
  // One beat of loops and 23 of petals leave the poi a quarter turn from its start.
  expect replay(Piece.dogwood.figure(), Presses { outer: [150] }).ending() == :open
}

test "a tangle stops the dance, and later presses do nothing" {
  dance = replay(Piece.dahlia.figure(), Presses { outer: [7000, 7100] })
  expect dance.ending() == :tangled and dance.tick() < 7000 and dance.presses.outer.is_empty()
}

test "however the player presses, a light moves under 8 units a tick on a taut cord" (
  gaps: List<u8>,
) {
  var dance = Performance(Piece.frost.figure())
  for gap in gaps { dance.replay_press(:outer, dance.tick() + gap) }

  for tick in 1..dance.poses.size {
    outer = dance.poses[tick].outer
    expect (outer.light() - dance.poses[tick - 1].outer.light()).length() < 8.0
    expect (outer.light() - outer.hand()).length().is_near(180.0, 1e-9)
  }
}

// The arms are opposite each other, so no press can tangle it.
const open_duet = "threefold.LLLLLPPP.4.190.outward.3.6.PPPPPLLL"

test "pressing at both hands' rings dances a duet, even if they fall on the same ticks" {
  target = linked(each(open_duet, "single.LLLPPPPPPLLL.4.190.inward.5.7.PPLLLLLLPPPP"))
  dance = replay(target, perfect_presses(target.plan))
  expect dance.poses == target.poses and dance.ending() == :closed
}

test "in a duet, each poi goes just where it would with only its own presses" (
  moves: List<(u8, Hand)>,
) {
  target = linked(open_duet)
  var dance = Performance(target)
  for (gap, hand) in moves { dance.replay_press(hand, dance.tick() + gap / 2 * 4) }

  dance.advance_to(7200)
  expect replay(target, dance.presses) == dance
  outer_alone = replay(target, Presses { outer: dance.presses.outer })
  partner_alone = replay(target, Presses { partner: dance.presses.partner })
  for tick in 1..=7200 {
    (before, now) = (dance.poses[tick - 1].partner, dance.poses[tick].partner)
    expect dance.poses[tick].outer == outer_alone.poses[tick].outer
    expect now == partner_alone.poses[tick].partner
    expect (now.light() - before.light()).length() < 1.0 and now.cord == 125
  }
}

test "in a solo, a press for the partner does nothing" {
  target = Piece.lotus.figure()
  expect replay(target, Presses { outer: [1500], partner: [0, 700, 1500] })
    == replay(target, Presses { outer: [1500] })
}

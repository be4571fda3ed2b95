import ./composing
import ./notation
import ./repertoire { Piece }

test "pressing on every cue dances the target, pose for pose" {
  for piece in Piece.all {
    target = piece.figure()
    dance = replay(target, target.plan.cues(:lead))
    expect dance.poses == target.poses and dance.ending() == :closed
  }
}

test "pressing on every cue dances an invented figure too" (seed: u32) {
  target = Frozen.of(composing.invent(seed))
  dance = replay(target, target.plan.cues(:lead))
  expect dance.poses == target.poses and dance.ending() == :closed
}

test "a linked figure can be danced with a cue on every beat, or with none" {
  (written, cues) =
    each(("fivefold.LPLPLPLP.10.120.inward.8.6", 39), ("sixfold.PPPP.2.120.outward.3.6", 0))
  target = Frozen.of(Figure.check(notation.parse(written) else panic("bad notation")))
  dance = replay(target, target.plan.cues(:lead))
  expect dance.presses.size == cues and dance.poses == target.poses and dance.ending() == :closed
}

test "every piece still closes with each press a quarter of a beat out" {
  (even_side, odd_side) = (each(-1, 1), each(-1, 1))
  for piece in Piece.all {
    target = piece.figure()
    slip = target.plan.form.ticks_per_beat() / 4
    var presses = target.plan.cues(:lead)
    for i, edit tick in presses {
      tick += slip * (if i % 2 == 0 { even_side } else { odd_side })
    }

    expect (piece, replay(target, presses).ending()) == (piece, some(Ending.closed))
  }
}

test "a press on the wrong beat can leave the figure open" {
  // One beat of loops and 23 of petals leave the poi a quarter turn from its start.
  expect replay(Piece.dogwood.figure(), [150]).ending() == :open
}

test "a tangle stops the dance, and later presses do nothing" {
  dance = replay(Piece.dahlia.figure(), [7000, 7100])
  expect dance.ending() == :tangled and dance.tick() < 7000 and dance.presses.is_empty()
}

test "however the player presses, a light moves under 8 units a tick on a taut cord" (
  gaps: List<u8>,
) {
  var dance = Performance(Piece.frost.figure())
  for gap in gaps {
    dance.advance_to(dance.tick() + gap)
    dance.reverse()
  }

  for tick in 1..dance.poses.size {
    lead = dance.poses[tick].lead
    expect (lead.light() - dance.poses[tick - 1].lead.light()).length() < 8.0
    expect (lead.light() - lead.hand()).length().is_near(180.0, 1e-9)
  }
}

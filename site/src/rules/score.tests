import ./figure { Figure }
import ./notation
import ./performance { replay }
import ./repertoire { Piece }

test "a perfect dance earns three stars, and standing by earns none" {
  for piece in Piece.all {
    target = piece.figure()
    expect of(replay(target, target.plan.cues(:lead)))
      == Score { ending: :closed, percent_traced: 100 }
    expect of(replay(target, []))?.stars() == 0
  }
}

test "a piece earns three stars whenever every press is called exact" (
  piece: Piece,
  slips: [i8; 12],
) {
  target = piece.figure()
  var presses = target.plan.cues(:lead)

  // A tick more than the largest of these slips would be early or late.
  for i, edit tick in presses { tick += Int(slips[i]) * (100 / target.plan.turns) / 127 }
  dance = replay(target, presses)
  expect judge_presses(dance).all(press => press.timing == :exact) and of(dance)?.stars() == 3
}

test "stars come at 70, 90 and 98 percent" {
  stars = [69, 70, 89, 90, 97, 98, 100].map(
    percent_traced => Score { ending: :closed, percent_traced }.stars()
  )
  expect stars == [0, 1, 1, 2, 2, 3, 3]
}

test "a late press costs the ticks for which the light is off the figure" {
  // The gap grows by 12 steps a tick for 100 ticks, and then shrinks by 5 a tick. So it's over 200
  // for 84 + 199 ticks of the 3600.
  expect percent_traced(replay(Piece.lotus.figure(), [1600])) == 92
}

test "each press is judged against its cue, and a cue is answered only once" {
  // The partner is out of reach here, so the stray presses can't end the dance.
  plan = notation.parse("threefold.LLPPPPPP.7.180.inward.6.6") else panic("bad notation")
  dance = replay(Frozen.of(Figure.check(plan)), [614, 2385, 3015, 3020, 3900])
  expect dance.target.plan.cues(:lead) == [600, 2400, 3000, 4800, 5400]
  expect judge_presses(dance).map(press => press.timing) == [:exact, :early, :late, :stray, :stray]
  expect missed_cues(dance) == 2
}

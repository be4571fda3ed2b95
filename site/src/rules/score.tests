import ./drawn { largest_slip, linked }
import ./performance { Presses, perfect_presses, replay }
import ./repertoire { Piece }

test "a perfect dance earns three stars, and standing by earns none" {
  for piece in Piece.all {
    target = piece.figure()
    expect of(replay(target, perfect_presses(target.plan)))
      == Score { ending: :closed, percent_traced: 100 }
    expect of(replay(target, Presses { outer: [] }))?.stars() == 0
  }
}

test "a piece earns three stars whenever every press is called exact" (
  piece: Piece,
  slips: [i8; 12],
  partner_slips: [i8; 12],
) {
  target = piece.figure()
  var presses = perfect_presses(target.plan)

  // A tick more than the largest of these slips would be early or late.
  for i, edit tick in presses.outer {
    tick += Int(slips[i]) * largest_slip(target.plan.outer.turns) / 127
  }

  for i, edit tick in presses.partner {
    tick += Int(partner_slips[i]) * largest_slip(target.plan.partner.turns) / 127
  }

  dance = replay(target, presses)
  for hand in Hand.all {
    expect judge(dance, hand).presses.all(press => press.timing == :exact)
  }

  expect of(dance)?.stars() == 3
}

test "a duet earns no star from one hand alone" {
  for piece in Piece.all[12..] {
    (target, rings) = (piece.figure(), perfect_presses(piece.plan()))
    expect of(replay(target, Presses { outer: rings.outer }))?.stars() == 0
    expect of(replay(target, Presses { partner: rings.partner }))?.stars() == 0
  }
}

test "stars come at 70, 90 and 98 percent" {
  stars = [69, 70, 89, 90, 97, 98, 100].map(
    percent_traced => Score { ending: :closed, percent_traced }.stars()
  )
  expect stars == [0, 1, 1, 2, 2, 3, 3]
}

test "a late press costs the ticks for which the light is off the figure" {
  // The gap grows by 12 steps a tick for 100 ticks, and then shrinks by 5 a tick. So it's over 200
  // for 84 + 199 ticks of the 3600.
  expect percent_traced(replay(Piece.lotus.figure(), Presses { outer: [1600] })) == 92
}

test "each press is judged against its ring, and a ring is answered only once" {
  // The partner is out of reach here, so the stray presses can't end the dance.
  target = linked("threefold.LLPPPPPP.7.180.inward.6.6")
  dance = replay(target, Presses { outer: [614, 2385, 3015, 3020, 3900] })
  expect dance.target.plan.rings(:outer) == [600, 2400, 3000, 4800, 5400]
  expect judge(dance, :outer).presses.map(press => press.timing)
    == [:exact, :early, :late, :stray, :stray]
  expect missed_rings(dance) == 2
}

// The outer poi's rings are at 900 and 2700, and the partner's at 600 and 2400.
const duet = "single.LLLPPPPPPLLL.4.190.inward.5.7.PPLLLLLLPPPP"

test "a duet is left open by its partner, and only traced while both are on their figures" {
  dance = replay(linked(duet), Presses { outer: [900, 2700], partner: [600] })
  expect of(dance) == Score { ending: :open, percent_traced: 70, missed_rings: 1 }
}

test "a press answers only its own poi's rings" {
  dance = replay(linked(duet), Presses { outer: [600, 900, 2400, 2700] })
  expect judge(dance, :outer).presses.map(press => press.timing) == [:stray, :exact, :stray, :exact]
  expect judge(dance, :partner).presses.is_empty() and missed_rings(dance) == 2
}

test "a press is judged at its own poi's speed" {
  // At 4 turns a lap a press can be 25 ticks out, and at 6 turns 16.
  target = linked("single.LLLPPPPPPLLL.4.190.inward.7.5.PPPPPPLLPPPP")
  dance = replay(target, Presses { outer: [925, 2674], partner: [1816, 2417] })
  expect judge(dance, :outer).presses.map(press => press.timing) == [:exact, :early]
  expect judge(dance, :partner).presses.map(press => press.timing) == [:exact, :late]
  expect dance.ending() == :closed
}

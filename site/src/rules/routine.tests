import ./notation { must_parse }

test "there's a ring wherever the spin changes, between phrases too" {
  expect must_parse("twofold.LLLLLLLPPPPP.6.170.outward.6.3").rings(:outer) == [1050, 1800, 2850]
  expect must_parse("twofold.LLLPPPPPPLLL.6.170.outward.6.3").rings(:outer)
    == [450, 1350, 2250, 3150]
  expect must_parse("sixfold.PPPP.6.170.outward.6.3").rings(:outer).is_empty()
}

test "the opening pose is worked back from the bottom of the circle" {
  // The first ring is at tick 1500, so the bottom comes at 750, after 4500 steps of the poi.
  opening = must_parse("single.LLLLLPPPPPPP.6.170.inward.5.6").opening()
  expect (opening.outer.arm_step, opening.outer.step) == (1050, 2700)
  expect (opening.partner.arm_step, opening.partner.step) == (2850, 3000)
}

test "a routine that begins in the middle of a run begins at the bottom" {
  outer = must_parse("single.LLLPPPPPPLLL.4.190.inward.5.3").opening().outer
  expect (outer.arm_step, outer.step) == (1800, 0)
}

test "a duet's partner starts where a solo's does, and then spins as its own phrase says" {
  solo = must_parse("single.LLLPPPPPPLLL.4.190.inward.5.7")
  duet = must_parse("single.LLLPPPPPPLLL.4.190.inward.5.7.LLPPPPPPLLLL")
  expect duet.is_duet() and not solo.is_duet()
  expect duet.rings(:partner) == [600, 2400] and solo.rings(:partner).is_empty()
  expect duet.opening().partner == Poi { ..solo.opening().partner, spin: :loops }

  // It starts at step 2400, goes on by 4 steps a tick until its first ring, and then goes back.
  poses = duet.rehearse()
  expect [0, 600, 700].map(tick => Int(poses[tick].partner.step)) == [2400, 1200, 800]
  expect poses.map(moment => moment.outer) == solo.rehearse().map(moment => moment.outer)
}

import ./notation

fn checked(text: Str) -> Figure {
  Figure.check(notation.parse(text) else panic("bad notation"))
}

test "a routine that closes and keeps its cords apart is a figure" {
  expect checked("single.LLLLLPPPPPPP.6.170.inward.5.6").poses.size == 3601
}

test "the same routine is refused with the partner an hour ahead" {
  expect checked("single.LLLLLPPPPPPP.6.170.inward.5.1") fails Flaw.tangled(_)
}

test "a near miss is refused, though the cords never cross" {
  // At their nearest the cords are 22.2 apart, and with the longer cord 21.2.
  expect checked("single.LLLLLPPPPPPP.6.149.inward.5.3") succeeds
  expect checked("single.LLLLLPPPPPPP.6.150.inward.5.3") fails Flaw.tangled(_)
}

test "a routine that leaves the poi short of its start is refused" {
  // There are two more beats of petals than of loops, each of 300 ticks of 5 steps.
  expect checked("single.LLLLLPPPPPPP.5.170.inward.5.6") fails Flaw.open(600)
}

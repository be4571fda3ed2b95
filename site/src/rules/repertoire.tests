import ./circle { wrap }
import ./pose { Hand }

fn shared_rings(plan: Routine) -> Int {
  plan.rings(:outer).count(ring => plan.rings(:partner).has(ring))
}

test "six duets follow the twelve solos, and each has rings for both hands" {
  expect Piece.all.size == 18 and Piece.dahlia.next() == :orchid and Piece.columbine.next() is none
  for i, piece in Piece.all {
    plan = piece.plan()
    expect plan.is_duet() == (i >= 12) and plan.rings(:partner).is_empty() == (i < 12)
    expect not plan.rings(:outer).is_empty()
  }
}

test "the first duet never has both rings on a beat, and the last sometimes does" {
  expect shared_rings(Piece.orchid.plan()) == 0
  last = Piece.columbine.plan()
  for hand in Hand.all { expect 0 < shared_rings(last) < last.rings(hand).size }
}

test "both flowers of a duet are the same in a mirror, and when turned by a phrase" {
  for piece in Piece.all[12..] {
    target = piece.figure()
    turn = 3600 / target.plan.form.repeats
    for hand in Hand.all {
      path = target.poses.map(moment => (moment.poi(hand).arm_step, moment.poi(hand).step))
      places = Set.of(path)
      for (arm, cord) in path {
        expect places.has((wrap(-arm), wrap(-cord)))
        expect places.has((wrap(arm + turn), wrap(cord + turn)))
      }
    }
  }
}

import ./routine

const upright = Poi { reach: 260, cord: 170, turns: 4, arm_step: 0, step: 0, spin: :loops }

fn after_ticks(start: Poi, ticks: Int) -> Poi {
  var poi = start
  for _ in 0..ticks { poi = poi.advanced() }
  poi
}

// Counts the times in one lap that the light stops falling toward the middle and heads out again.
fn inward_dips(start: Poi) -> Int {
  var poi = start, was_falling = false, dips = 0
  for _ in 0..circle.steps_per_turn {
    next = poi.advanced()
    is_falling = next.light().length() < poi.light().length()
    if was_falling and not is_falling { dips += 1 }
    was_falling = is_falling
    poi = next
  }

  dips
}

test "four turns a lap draw three loops, or five petals once reversed" {
  expect inward_dips(upright) == 3
  expect inward_dips(upright.reversed(0)) == 5
}

test "at any speed, a poi draws as many petals as a link and the composer say" {
  turns = each(2..=10)
  expect inward_dips(Poi { ..upright, turns, spin: :petals }) == routine.petals_at(turns)
}

test "the light is a cord's length from the hand at every step" {
  for step in 0..circle.steps_per_turn {
    poi = Poi { ..upright, step, arm_step: wrap(step * 7) }
    expect (poi.light() - poi.hand()).length().is_near(170.0, 1e-9)
  }
}

test "a reversal off the beat settles onto the path of one on the beat" {
  late = each(-100, -1, 1, 37, 100)
  on_the_beat = after_ticks(after_ticks(upright, 300).reversed(0), 400)
  expect after_ticks(after_ticks(upright, 300 + late).reversed(late), 400 - late) == on_the_beat
}

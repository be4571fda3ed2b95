import ../rules/composing
import ../rules/poi { CordLength, Spin }
import ../rules/repertoire { Piece }
import ../rules/routine { Facing, Form, Routine }

test "the light is only ever inside the white ring when a press would count for its cue" {
  var rings_held_back = 0
  for piece in Piece.all {
    target = piece.figure()
    var since = 0
    for cue in target.plan.cues(:lead) {
      for tick in since..cue - target.plan.form.ticks_per_beat() / 2 {
        if (target.poses[tick].lead.light() - target.poses[cue].lead.light()).length()
            < corner_radius {
          expect not is_next_visit(target.value, tick, cue)
          rings_held_back += 1
        }
      }

      // Even so, each ring is up a whole beat ahead.
      expect is_next_visit(target.value, cue - target.plan.form.ticks_per_beat(), cue)
      since = cue
    }
  }

  expect rings_held_back > 0
}

// A light is drawn out to 14 from its middle, and a ring to 18.5.
fn touches_ring(target: Figure, tick: Int, cue: Int) -> Bool {
  (target.poses[tick].lead.light() - target.poses[cue].lead.light()).length() <= 32.5
}

test "the Lotus has no white ring up as its light brushes past the corner, long before the cue" {
  target = Piece.lotus.figure()
  expect touches_ring(target.value, 710, 1500)
  expect not is_next_visit(target.value, 710, 1500)
}

fn expect_honest_rings(target: Figure) {
  var since = 0
  for cue in target.plan.cues(:lead) {
    for tick in since..=cue {
      if target.plan.form.nearest_beat_tick(tick) == cue {
        expect is_next_visit(target, tick, cue)
      } else if touches_ring(target, tick, cue) {
        expect not is_next_visit(target, tick, cue)
      }
    }

    since = cue + 1
  }
}

test "a piece's ring is up while a press would count, and the light never touches it sooner" {
  for piece in Piece.all { expect_honest_rings(piece.figure().value) }
}

test "so is a composed figure's" (form: Form, spins: [Spin; 12], cord: CordLength, facing: Facing) {
  phrase = List.filled_by(form.phrase_beats, beat => spins[beat])

  // The partner doesn't change the rings, and opposite the lead it can't tangle.
  plan = Routine {
    form,
    phrase,
    turns: 2,
    cord,
    facing,
    partner_petals: 3,
    partner_ahead: 6,
    partner_phrase: form.all_petals(),
  }

  for turns in composing.closing_turns(plan, :lead) {
    target = Figure.check(Routine { ..plan, turns }) catch :could_be_open(_) { continue }
    expect_honest_rings(target)
  }
}

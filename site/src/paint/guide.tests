import random
import ../rules/composing
import ../rules/cords { CordChoice }
import ../rules/drawn { drawn_duet }
import ../rules/poi { CordLength, Spin }
import ../rules/repertoire { Piece }
import ../rules/routine { Facing, Flower, Form, Routine }

// Returns the ticks at which the light is inside a ring's place too soon.
fn expect_timely_rings(target: Figure, hand: Hand) -> Int {
  var since = 0, held_back = 0
  for ring in target.plan.rings(hand) {
    for tick in since..ring - target.plan.form.ticks_per_beat() / 2 {
      if distance_to_corner(target, hand, tick, ring) < corner_radius {
        expect not is_next_visit(target, hand, tick, ring)
        held_back += 1
      }
    }

    // Even so, each ring is up a whole beat ahead.
    expect is_next_visit(target, hand, ring - target.plan.form.ticks_per_beat(), ring)
    since = ring
  }

  held_back
}

test "the light is only ever inside the white ring when a press would count for it" {
  var rings_held_back = 0
  for piece in Piece.all {
    for hand in Hand.all {
      rings_held_back += expect_timely_rings(piece.figure().value, hand)
    }
  }

  expect rings_held_back > 0
}

fn distance_to_corner(target: Figure, hand: Hand, tick: Int, ring: Int) -> F64 {
  (target.poses[tick].poi(hand).light() - target.poses[ring].poi(hand).light()).length()
}

// A light is drawn out to 14 from its middle, a circle to 18.5 and a diamond to 22.5.
fn touches_ring(target: Figure, hand: Hand, tick: Int, ring: Int) -> Bool {
  distance_to_corner(target, hand, tick, ring) <= if hand == :outer { 32.5 } else { 36.5 }
}

test "the Lotus has no white ring up as its light brushes past the corner, long before its time" {
  target = Piece.lotus.figure()
  expect touches_ring(target.value, :outer, 710, 1500)
  expect not is_next_visit(target.value, :outer, 710, 1500)
}

fn expect_honest_rings(target: Figure, hand: Hand) {
  var since = 0
  for ring in target.plan.rings(hand) {
    for tick in since..=ring {
      if target.plan.form.nearest_beat_tick(tick) == ring {
        expect is_next_visit(target, hand, tick, ring)
      } else if touches_ring(target, hand, tick, ring) {
        expect not is_next_visit(target, hand, tick, ring)
      }
    }

    since = ring + 1
  }
}

test "a piece's ring is up while a press would count, and the light never touches it sooner" {
  for piece in Piece.all {
    for hand in Hand.all { expect_honest_rings(piece.figure().value, hand) }
  }
}

test "on a short or a long cord, a piece's light only touches its ring when a press would count" {
  set_time_limit(120s)
  (choice, piece) = (each(CordChoice.short, CordChoice.long), each(Piece.all))
  target = choice.fitted_to(piece.figure())
  expect_honest_rings(target.value, :outer)
  if (choice, piece) != (CordChoice.short, Piece.jasmine) {
    _ = expect_timely_rings(target.value, :outer)
    return
  }

  // This light creeps up on its first corner, so the ring has to wait until half a beat before.
  expect touches_ring(target.value, :outer, 269, 360)
  expect not is_next_visit(target.value, :outer, 269, 360)
  expect is_next_visit(target.value, :outer, 270, 360)
}

test "a composed figure's light only touches its ring when a press would count" (
  form: Form,
  spins: [Spin; 12],
  cord: CordLength,
  facing: Facing,
) {
  phrase = List.filled_by(form.phrase_beats, beat => spins[beat])

  // The partner doesn't change the rings, and opposite the outer poi it can't tangle.
  plan = Routine {
    form,
    outer: Flower { phrase, turns: 2 },
    partner: Flower { phrase: form.all_petals(), turns: 2 },
    cord,
    facing,
    partner_ahead: 6,
  }

  for turns in composing.closing_turns(plan, :outer) {
    target = Figure.check(composing.with_turns(plan, :outer, turns)) catch :could_be_open(_) {
      continue
    }

    expect_honest_rings(target, :outer)
  }
}

test "in any duet, the partner only touches its ring when a press would count" (seed: u32) {
  var rng = random.new(seed)
  plan = Routine { ..drawn_duet(edit rng), partner_ahead: 6 }
  target = Figure.check(plan) catch :could_be_open(_) { return }
  expect_honest_rings(target, :partner)
}

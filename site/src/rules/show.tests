import ./drawn { linked }
import ./repertoire { Piece }

// This is an eighth of the Lotus's beat, so its frames add up to half beats with no rounding.
const frame_ms = 93.75

fn Show.run_for(edit self, ms: F64, tempo: Tempo) {
  var left_ms = ms
  while left_ms > 0.0 {
    @elapse(min(left_ms, frame_ms), tempo)
    left_ms -= frame_ms
  }
}

// A beat of the Lotus is 750 ms and 300 ticks.
fn lotus_under_way() -> Show {
  var show = Show(Piece.lotus.figure())
  show.begin()
  show.run_for(2250.0, :steady)
  show
}

test "the dance keeps time at each tempo, however the frames fall" {
  (tempo, ticks) = each((Tempo.slow, 240), (Tempo.steady, 400), (Tempo.swift, 600))
  frames = each(9, 30, 144)
  var show = lotus_under_way()
  for _ in 0..frames { show.elapse(1000.0 / F64(frames), tempo) }
  expect show.dance.tick() == ticks
}

test "nothing moves or reverses in a pause, or as the count-in after it begins" {
  var show = lotus_under_way()
  show.run_for(750.0, :steady)
  show.pause()
  show.reverse(:outer)
  show.run_for(5000.0, :steady)
  show.resume()
  show.reverse(:outer)
  show.run_for(2250.0, :steady)
  expect show.phase == :playing and show.dance.tick() == 300 and show.dance.presses.outer.is_empty()
}

// A slow model of whether a press made now would be the first within half a beat of a ring.
fn is_first_near_a_ring(dance: Performance, hand: Hand) -> Bool {
  beat = dance.target.plan.form.ticks_per_beat()
  dance.target.plan.rings(hand).any(ring => {
    -beat <= 2 * (dance.tick() - ring) < beat
      and not dance.presses.ticks(hand).any(tick => -beat <= 2 * (tick - ring) < beat)
  })
}

// The judge of a press that's made with no pause says whether there was a ring for it.
test "a press after a pause is the press that was due before it, or else is nothing" (
  piece: Piece,
  tempo: Tempo,
  moves: [(u8, Hand, u8); 12],
) {
  var show = Show(piece.figure())
  show.begin()
  beat = beat_ms(show.plan()) / tempo.speed
  for (wait, hand, share) in moves {
    show.run_for(beat * F64(wait) / 200.0, tempo)
    if not show.is_under_way() { return }
    var due = copy show.dance
    if show.plan().is_played(hand) { due.reverse(hand) }
    is_for_a_ring = due != show.dance and score.judge(due, hand).presses.last()?.timing != :stray
    expect is_for_a_ring == is_first_near_a_ring(show.dance, hand)

    // Half of the presses fall in the last half beat.
    to_go = if share < 128 { F64(share + 1) / 257.0 } else { F64(share) / 86.0 - 0.98 }
    expected = if is_for_a_ring and share < 128 { due } else { show.dance }
    show.pause()
    show.reverse(hand)
    show.resume()
    show.run_for(beat * (3.0 - to_go), tempo)
    show.reverse(hand)
    expect show.phase == :counting and show.dance == expected
    show.run_for(beat * to_go, tempo)
  }
}

test "the last half beat of a count-in begins 375 ms before the Lotus goes on" {
  (ms, presses) = each((1874.0, 0), (1875.0, 1), (2249.0, 1))
  var show = lotus_under_way()
  show.run_for(3740.0, :steady)
  show.pause()
  show.resume()
  show.run_for(ms, :steady)
  show.reverse(:outer)
  expect show.dance.presses.outer == List.filled(presses, 1496)
}

test "a dance ends in its picture, and beginning again clears it" {
  var show = lotus_under_way()
  show.run_for(9000.0, :steady)
  show.pause()
  expect show.phase == :developing
  show.run_for(1200.0, :steady)
  expect show.phase == :shown and show.poses().size == 3601
  show.begin()
  expect show.poses().size == 1 and show.developed == 0.0
}

test "the demonstration rests on the whole figure, and then starts over" {
  var show = Show(Piece.lotus.figure())
  show.run_for(3000.0, :steady)
  expect show.poses().size == 3601
  show.run_for(2250.0, :steady)
  expect show.poses().size == 301
}

test "a frame that runs past the count-in loses none of the dance" {
  var show = Show(Piece.lotus.figure())
  show.begin()
  show.run_for(2200.0, :steady)
  show.elapse(100.0, :steady)
  expect show.dance.tick() == 20
}

test "time that runs backward takes nothing from the dance" {
  var show = lotus_under_way()
  show.run_for(750.0, :steady)
  var watch = Stopwatch()
  show.catch_up(edit watch, 100.0, :steady)
  show.catch_up(edit watch, 100.0 + each(-1.0, -5000.0, F64.nan()), :steady)
  expect show.poses() == show.dance.target.poses[..=340]
}

test "a duet's beat is as long as its faster poi needs, and a solo's ignores the partner" {
  (written, ms) = each(
    ("single.LLLPPPPPPLLL.4.190.inward.7.5.PPPPPPLLPPPP", 750.0),
    ("single.LLLPPPPPPLLL.4.190.inward.7.5.PPPPPPPPPPPP", 500.0),
    ("single.LLLPPPPPPLLL.8.190.inward.7.6.PPPPPPLLPPPP", 1000.0),
  )
  expect beat_ms(linked(written).plan) == ms
}

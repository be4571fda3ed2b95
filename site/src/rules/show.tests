import ./drawn { linked }
import ./repertoire { Piece }

// A beat of the Lotus is 750 ms and 300 ticks.
fn lotus_under_way() -> Show {
  var show = Show(Piece.lotus.figure())
  show.begin()
  show.elapse(2250.0, :steady)
  show
}

test "the dance keeps time at each tempo, however the frames fall" {
  (tempo, ticks) = each((Tempo.slow, 240), (Tempo.steady, 400), (Tempo.swift, 600))
  frames = each(1, 30, 144)
  var show = lotus_under_way()
  for _ in 0..frames { show.elapse(1000.0 / F64(frames), tempo) }
  expect show.dance.tick() == ticks
}

test "nothing moves or reverses in a pause, or in the count-in after it" {
  var show = lotus_under_way()
  show.elapse(750.0, :steady)
  show.pause()
  show.reverse(:lead)
  show.elapse(5000.0, :steady)
  show.resume()
  show.reverse(:lead)
  show.elapse(2250.0, :steady)
  expect show.phase == :playing and show.dance.tick() == 300 and show.dance.presses.lead.is_empty()
}

test "a dance ends in its picture, and beginning again clears it" {
  var show = lotus_under_way()
  show.elapse(9000.0, :steady)
  show.pause()
  expect show.phase == :developing
  show.elapse(1200.0, :steady)
  expect show.phase == :shown and show.poses().size == 3601
  show.begin()
  expect show.poses().size == 1 and show.developed == 0.0
}

test "the demonstration rests on the whole figure, and then starts over" {
  var show = Show(Piece.lotus.figure())
  show.elapse(3000.0, :steady)
  expect show.poses().size == 3601
  show.elapse(2250.0, :steady)
  expect show.poses().size == 301
}

test "a frame that runs past the count-in loses none of the dance" {
  var show = Show(Piece.lotus.figure())
  show.begin()
  show.elapse(2300.0, :steady)
  expect show.dance.tick() == 20
}

test "time that runs backward takes nothing from the dance" {
  var show = lotus_under_way()
  show.elapse(750.0, :steady)
  var watch = Stopwatch()
  show.catch_up(edit watch, 100.0, :steady)
  show.catch_up(edit watch, 100.0 + each(-1.0, -5000.0, F64.nan()), :steady)
  expect show.poses() == show.dance.target.poses[..=340]
}

test "a duet's beat is as long as its faster poi needs, and a solo's ignores the partner" {
  (written, ms) = each(
    ("single.LLLPPPPPPLLL.4.190.inward.7.5.PPPPPPLLPPPP", 750.0),
    ("single.LLLPPPPPPLLL.4.190.inward.7.5.PPPPPPPPPPPP", 500.0),
    ("single.LLLPPPPPPLLL.8.190.inward.7.6.PPPPPPLLPPPP", 1000.0),
  )
  expect beat_ms(linked(written).plan) == ms
}

import ./pose { Hand }
import ./show { Show, Tempo }
import ./stopwatch { Stopwatch }

test "the album keeps the best take that earned a star" {
  var album = Album {}, kept = List<List<Int>?>()
  for tick in [300, 1600, 1510, 1620] {
    album.offer(:lotus, replay(Piece.lotus.figure(), Presses { lead: [tick] }))
    kept.push(album.presses(:lotus)?.lead)
  }

  expect kept == [none, some([1600]), some([1510]), some([1510])]
  expect album.presses(:lily) is none
}

test "an equal take doesn't replace the first, and one piece's take leaves another's alone" {
  var album = Album {}
  album.offer(:lotus, replay(Piece.lotus.figure(), Presses { lead: [1510] }))
  album.offer(:lily, replay(Piece.lily.figure(), Presses { lead: [900, 2700] }))
  album.offer(:lotus, replay(Piece.lotus.figure(), Presses { lead: [1500] }))
  expect album.presses(:lotus) == Presses { lead: [1510] }
  expect album.presses(:lily) == Presses { lead: [900, 2700] }
}

test "any presses that were saved by hand still replay to an ending" (presses: Presses) {
  expect replay(Piece.lily.figure(), presses).ending() is not none
}

type Move = frames(count: u8, ms: u8) | press(Hand) | pause | resume | change_tempo(Tempo)
type Moves = List<Move> where it.size <= 24

// Counts a dance in, makes these moves, and lets it run to its end.
fn played(piece: Piece, moves: [Move]) -> Performance {
  var current = Show(piece.figure()), watch = Stopwatch(), now_ms = 0.0, tempo = Tempo.swift
  var script: List<Move> = [:frames(15, 100)]
  script.extend(moves)
  script.extend([:resume, :change_tempo(:swift), :frames(255, 120)])
  current.begin()
  for move in script {
    match move {
      :frames(count, ms) => for _ in 0..count {
        now_ms += F64(ms)
        current.catch_up(edit watch, now_ms, tempo)
        watch.mark_frame(now_ms)
      }
      :press(hand) => current.reverse(hand)
      :pause => current.pause()
      :resume => current.resume()
      :change_tempo(chosen) => tempo = chosen
    }
  }

  current.dance
}

fn saved_and_replayed(piece: Piece, dance: Performance) -> Performance {
  var album = Album {}
  album.keep(piece, dance.presses)
  presses = json.decode<Album>(json.encode(album)).presses(piece) else panic("the take was lost")
  replay(piece.figure(), presses)
}

test "a saved take replays to the dance that was played" (piece: Piece, moves: Moves) {
  dance = played(piece, moves)
  expect saved_and_replayed(piece, dance) == dance
}

test "a take replays with presses on its first tick, twice in one tick, and after a pause" {
  dance = played(:lotus, [
    :press(:lead), :frames(3, 50), :press(:lead), :press(:lead), :pause, :press(:lead), :resume,
    :frames(16, 100), :press(:lead),
  ])
  expect dance.presses.lead == [0, 90, 90, 150]
  expect saved_and_replayed(:lotus, dance) == dance
}

test "a duet's take keeps both hands' presses, beside a solo's that was saved before duets" {
  var album = json.decode<Album>(`{"presses_by_piece":{"lotus":[1600]}}`)
  presses = Presses { lead: [900], partner: [1805, 2700] }
  album.offer(:orchid, replay(Piece.orchid.figure(), presses))
  reread = json.decode<Album>(json.encode(album))
  expect reread.presses(:orchid) == presses and reread.presses(:lotus) == Presses { lead: [1600] }
}

import ./pose { Hand }
import ./show { Show, Tempo }
import ./stopwatch { Stopwatch }

test "the album keeps the best take that earned a star" {
  var album = Album {}, kept = List<List<Int>?>()
  for tick in [300, 1600, 1510, 1620] {
    album.offer(:lotus, replay(Piece.lotus.figure(), Presses { outer: [tick] }))
    kept.push(album.best(:lotus)?.presses.outer)
  }

  expect kept == [none, some([1600]), some([1510]), some([1510])]
  expect album.best(:lily) is none
}

test "an equal take doesn't replace the first, and one piece's take leaves another's alone" {
  var album = Album {}
  album.offer(:lotus, replay(Piece.lotus.figure(), Presses { outer: [1510] }))
  album.offer(:lily, replay(Piece.lily.figure(), Presses { outer: [900, 2700] }))
  album.offer(:lotus, replay(Piece.lotus.figure(), Presses { outer: [1500] }))
  expect album.best(:lotus)?.presses == Presses { outer: [1510] }
  expect album.best(:lily)?.presses == Presses { outer: [900, 2700] }
}

test "any presses that were saved by hand still replay to an ending" (presses: Presses) {
  expect replay(Piece.lily.figure(), presses).ending() is not none
}

type Move = frames(count: u8, ms: u8) | press(Hand) | pause | resume | change_tempo(Tempo)
type Moves = List<Move> where it.size <= 24

// Counts a dance in, makes these moves, and lets it run to its end.
fn played(piece: Piece, moves: [Move], choice: CordChoice = :usual) -> Performance {
  var current = Show(choice.fitted_to(piece.figure()))
  var watch = Stopwatch()
  var now_ms = 0.0
  var tempo = Tempo.swift
  var script: List<Move> = [:frames(15, 100)]
  script.extend(moves)
  script.extend([:resume, :change_tempo(:swift), :frames(255, 120)])
  current.begin()
  for move in script {
    match move {
      :frames(count, ms) => for _ in 0..count {
        now_ms += F64(ms)
        current.catch_up(edit watch, now_ms, tempo)
        watch.mark_frame(now_ms)
      }
      :press(hand) => current.reverse(hand)
      :pause => current.pause()
      :resume => current.resume()
      :change_tempo(chosen) => tempo = chosen
    }
  }

  current.dance
}

fn saved_and_replayed(piece: Piece, dance: Performance) -> Performance {
  var album = Album {}
  album.keep(piece, Take.of(dance))
  kept = json.decode<Album>(json.encode(album)).best(piece) else panic("the take was lost")
  kept.replayed(piece)
}

test "a saved take replays to the dance that was played" (
  piece: Piece,
  choice: CordChoice,
  moves: Moves,
) {
  dance = played(piece, moves, choice: choice)
  expect saved_and_replayed(piece, dance) == dance
}

test "a take replays with presses on its first tick, twice in one tick, and after a pause" {
  dance = played(:lotus, [
    :press(:outer), :frames(3, 50), :press(:outer), :press(:outer), :pause, :press(:outer), :resume,
    :frames(16, 100), :press(:outer),
  ])
  expect dance.presses.outer == [0, 90, 90, 150]
  expect saved_and_replayed(:lotus, dance) == dance
}

test "a duet's take keeps both hands' presses, beside a solo's that was saved before duets" {
  var album = json.decode<Album>(`{"presses_by_piece":{"lotus":[1600]}}`)
  presses = Presses { outer: [900], partner: [1805, 2700] }
  album.offer(:orchid, replay(Piece.orchid.figure(), presses))
  reread = json.decode<Album>(json.encode(album))
  expect reread.best(:orchid)?.presses == presses
  expect reread.best(:lotus)?.presses == Presses { outer: [1600] }
}

fn danced_late(piece: Piece, choice: CordChoice, ticks: Int) -> Performance {
  presses = Presses { outer: piece.plan().rings(:outer).map(ring => ring + ticks) }
  replay(choice.fitted_to(piece.figure()), presses)
}

test "a take is judged on its own cord, though it would tangle on the next dance's" {
  (first, next) = (danced_late(:camellia, :short, 60), danced_late(:camellia, :usual, -90))
  expect merit(first) == 81 and merit(next) == 81
  expect replay(next.target, first.presses).ending() == :tangled

  var album = Album {}
  album.offer(:camellia, first)
  album.offer(:camellia, next)
  expect album.best(:camellia) == Take { presses: first.presses, cord: 120 }
}

test "a better take brings its own cord, and an equal one on another cord changes nothing" {
  var album = Album {}, kept = List<Text>()
  for (choice, ticks) in [
    (CordChoice.short, 120),
    (:long, 100),
    (:usual, 0),
    (:long, 0),
    (:short, 0),
  ] {
    album.offer(:lotus, danced_late(:lotus, choice, ticks))
    kept.push(json.encode(album))
  }

  expect kept[0] == `{"presses_by_piece":{"lotus":[1620]},"cords_by_piece":{"lotus":120}}`
  expect kept[1] == `{"presses_by_piece":{"lotus":[1600]},"cords_by_piece":{"lotus":200}}`
  expect kept[2..].all(text => text == `{"presses_by_piece":{"lotus":[1500]}}`)
}

test "a take that was saved before there was a choice of cord is on its piece's own" {
  var album = json.decode<Album>(`{"presses_by_piece":{"lotus":[1600]}}`)
  album.offer(:camellia, danced_late(:camellia, :short, 0))
  expect album.best(:lotus)?.replayed(:lotus)
    == replay(Piece.lotus.figure(), Presses { outer: [1600] })
}

test "a cord that was saved by hand can't put a piece on one that tangles it" {
  album = json.decode<Album>(`{"presses_by_piece":{"iris":[]},"cords_by_piece":{"iris":200}}`)
  expect album.best(:iris)?.replayed(:iris).target == Piece.iris.figure()
}

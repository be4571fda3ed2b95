test "the album keeps the best take that earned a star" {
  var album = Album {}, kept = List<List<Int>?>()
  for tick in [300, 1600, 1510, 1620] {
    album.offer(:lotus, replay(Piece.lotus.figure(), [tick]))
    kept.push(album.presses(:lotus))
  }

  expect kept == [none, some([1600]), some([1510]), some([1510])]
  expect album.presses(:lily) is none
}

test "any presses that were saved by hand still replay to an ending" (presses: List<Int>) {
  expect replay(Piece.lily.figure(), presses).ending() is not none
}

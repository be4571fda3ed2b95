import ../rules/performance { Presses, replay }
import ../rules/repertoire { Piece }

test "a trail changes from loops to petals just where the player pressed, with no gap" {
  poses = replay(Piece.lotus.figure(), Presses { outer: [1523] }).poses
  [loops, petals] = strokes(poses, :outer) else panic("expected two strokes")
  expect loops.spin == :loops and petals.spin == :petals
  expect loops.points.first() == poses[0].outer.light()
  expect loops.points.last() == poses[1523].outer.light()
  expect petals.points.first() == poses[1523].outer.light()
  expect petals.points.last() == poses[0].outer.light()
}

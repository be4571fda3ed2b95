// Turns poses into the lines that their lights leave.
import ../rules/circle { Point }
import ../rules/poi { Spin }
import ../rules/pose { Hand, Pose }

// A curve looks smooth with a point this often.
const ticks_per_point = 4

// A stretch of trail between reversals.
pub data Stroke { spin: Spin, points: List<Point> }

// Each stroke begins just where the one before it ends.
pub fn strokes(poses: [Pose], hand: Hand) -> List<Stroke> {
  var found = List<Stroke>(), points = List<Point>()
  for tick in 1..poses.size {
    (before, now) = (poses[tick - 1].poi(hand), poses[tick].poi(hand))
    if points.is_empty() { points.push(before.light()) }
    is_end = now.spin != before.spin or tick == poses.size - 1
    if is_end or tick % ticks_per_point == 0 { points.push(now.light()) }
    if is_end {
      found.push(Stroke { spin: before.spin, points: replace(edit points, []) })
    }
  }

  found
}

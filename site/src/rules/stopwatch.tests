fn laps(times: [F64]) -> List<F64> {
  var watch = Stopwatch()
  times.map(now_ms => watch.lap(now_ms))
}

test "a stall counts as 120 ms, and isn't made up afterward" {
  expect laps([16.0, 136.0, 60_000.0, 60_016.0]) == [16.0, 120.0, 120.0, 16.0]
}

test "an event that's stamped before the latest frame neither loses time nor counts it twice" {
  expect laps([100.0, 40.0, 100.0, 116.0]) == [100.0, 0.0, 0.0, 16.0]
}

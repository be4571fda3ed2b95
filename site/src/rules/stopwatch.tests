type Stamp = frame(F64) | press(F64)

fn laps(stamps: [Stamp]) -> List<F64> {
  var watch = Stopwatch(), found = List<F64>()
  for stamp in stamps {
    match stamp {
      :press(now_ms) => found.push(watch.lap(now_ms))
      :frame(now_ms) => {
        found.push(watch.lap(now_ms))
        watch.mark_frame(now_ms)
      }
    }
  }

  found
}

test "a stall counts as 120 ms, and isn't made up afterward" {
  expect laps([:frame(16.0), :frame(136.0), :frame(60_000.0), :frame(60_016.0)])
    == [16.0, 120.0, 120.0, 16.0]
}

test "an event that's stamped before the latest frame neither loses time nor counts it twice" {
  expect laps([:frame(100.0), :press(40.0), :frame(100.0), :frame(116.0)])
    == [100.0, 0.0, 0.0, 16.0]
}

test "an event that's stamped after the next frame neither loses time nor counts it twice" {
  expect laps([:frame(100.0), :press(120.0), :frame(116.0), :frame(132.0)])
    == [100.0, 20.0, 0.0, 12.0]
}

test "a press that's stamped far in the future doesn't freeze the show" {
  expect laps([:frame(100.0), :press(1e9), :frame(200.0), :frame(300.0)])
    == [100.0, 120.0, 0.0, 80.0]
}

// Turns the times of the browser's frames and presses into time for the show.

// After a stall, the dance carries on from about where it was, and doesn't leap ahead.
const longest_frame_ms = 120.0

pub type Stopwatch { latest_ms: F64 }

pub fn Stopwatch.new() -> Stopwatch { Stopwatch { latest_ms: 0.0 } }

// Returns the milliseconds by which the show should move on.
pub fn Stopwatch.lap(edit self, now_ms: F64) -> F64 {
  // The limit is written out, so that the constant can't be raised unnoticed.
  claim 0.0 <= result <= 120.0
  claim if now_ms > old @latest_ms {
    @latest_ms == now_ms and result == min(now_ms - old @latest_ms, 120.0)
  } else {
    identical(self, old self) and result == 0.0
  }

  // An event can be stamped earlier than the latest frame. Going back to it would make a light
  // jump.
  if not (now_ms > @latest_ms) { return 0.0 }
  min(now_ms - replace(edit @latest_ms, now_ms), longest_frame_ms)
}

// Turns the times of the browser's frames and presses into time for the show.

// After a stall, the dance carries on from about where it was, and doesn't leap ahead.
pub const longest_frame_ms = 120.0

pub type Stopwatch {
  frame_ms: F64 = 0.0,
  // How far the show has moved on since that frame.
  spent_ms: F64 = 0.0,
}
  // Presses share the time between two frames, however many there are. The limit is written out,
  // so that the constant can't be raised unnoticed.
  claim 0.0 <= @spent_ms <= 120.0

pub fn Stopwatch.new() -> Stopwatch { Stopwatch {} }

// Returns the milliseconds by which the show should move on.
pub fn Stopwatch.lap(edit self, now_ms: F64) -> F64 {
  claim 0.0 <= result <= 120.0 and result == @spent_ms - old @spent_ms
  claim identical(@frame_ms, old @frame_ms)
  claim if now_ms - @frame_ms > old @spent_ms {
    @spent_ms == min(now_ms - @frame_ms, 120.0)
  } else {
    identical(self, old self)
  }

  // An event can be stamped earlier than the latest frame. Going back to it would make a light
  // jump.
  if not (now_ms - @frame_ms > @spent_ms) { return 0.0 }
  due_ms = min(now_ms - @frame_ms, longest_frame_ms)
  due_ms - replace(edit @spent_ms, due_ms)
}

// Time that hasn't been handed out by now is dropped.
pub fn Stopwatch.mark_frame(edit self, now_ms: F64) {
  gap_ms = now_ms - @frame_ms
  if not (gap_ms > 0.0) { return }

  // A press can be stamped later than the frame that follows it, and that time is already spent.
  @spent_ms = if gap_ms < @spent_ms { @spent_ms - gap_ms } else { 0.0 }
  @frame_ms = now_ms
}

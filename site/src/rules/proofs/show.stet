// Follows a frame's time from milliseconds to beats, and from beats to ticks.
part of show

// The longest frame, at the swiftest tempo and the shortest beat, has 120 * 1.5 / 500 beats, which
// is at most 108 ticks. These are a little more, to allow for rounding.
const beats_in_a_frame = 0.361
const ticks_in_a_frame = 110
const rounding = 1e-6

proof fn beats_are_bounded(ms: F64, speed: F64, beat: F64) {
  require 0.0 <= ms <= longest_frame_ms and 0.0 <= speed <= 1.5 and 500.0 <= beat <= 3000.0

  claim 0.0 <= ms * speed / beat <= beats_in_a_frame
}

proof fn leftover_is_less(to_go: F64, beats: F64) {
  require 0.0 < to_go <= count_in_beats and 0.0 <= beats <= beats_in_a_frame

  spec left = to_go - beats
  claim left <= count_in_beats
  claim if not (left > 0.0) { 0.0 <= -left <= beats_in_a_frame + rounding }
}

proof fn frame_is_short(clock: F64, tick: Int, beats: F64, ticks_per_beat: Int) {
  require 0 <= tick <= 7200 and 0.0 <= clock <= F64(tick) + 1.0
  require 0 <= ticks_per_beat <= routine.longest_beat_ticks
  require 0.0 <= beats <= beats_in_a_frame + rounding

  spec later = clock + beats * F64(ticks_per_beat)
  claim 0.0 <= later <= 1e6
  claim nearest_tick(later) <= tick + ticks_in_a_frame

  rounds_to_nearest(later)
}

proof fn keeps_up(clock: F64, tick: Int) {
  require 0.0 <= clock <= 1e6 and tick <= 7200

  claim if tick >= nearest_tick(clock) { clock <= F64(tick) + 1.0 }
}

proof fn rounds_to_nearest(clock: F64) {
  require 0.0 <= clock <= 1e6

  claim 0 <= nearest_tick(clock) <= 2_000_000 and (F64(nearest_tick(clock)) - clock).abs() <= 0.6
}

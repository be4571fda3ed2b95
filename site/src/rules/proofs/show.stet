// Follows a frame's time from milliseconds to beats, and from beats to ticks.
part of show

// These are a little more than the swiftest tempo gives.
const beats_in_a_minute = 181.0
const beats_in_a_frame = 0.361
const rounding = 1e-6

proof fn beats_are_bounded(ms: F64, speed: F64, beat: F64) {
  require 0.0 <= ms <= 60_000.0 and 0.0 <= speed <= 1.5 and 500.0 <= beat <= 3000.0

  claim 0.0 <= ms * speed / beat <= beats_in_a_minute
  claim if ms <= 120.0 { ms * speed / beat <= beats_in_a_frame }
}

proof fn leftover_is_less(to_go: F64, beats: F64) {
  require 0.0 < to_go <= count_in_beats and 0.0 <= beats <= beats_in_a_minute

  spec left = to_go - beats
  claim left <= count_in_beats
  claim if not (left > 0.0) { 0.0 <= -left <= beats_in_a_minute + rounding }
  claim if beats <= beats_in_a_frame { -left <= beats_in_a_frame + rounding }
}

proof fn frame_is_short(clock: F64, tick: Int, beats: F64, ticks_per_beat: Int) {
  require 0 <= tick <= 7200 and 0.0 <= clock <= F64(tick) + 1.0
  require 0 <= ticks_per_beat <= 300 and 0.0 <= beats <= beats_in_a_minute + rounding

  spec later = clock + beats * F64(ticks_per_beat)
  claim 0.0 <= later <= 1e6
  claim if beats <= beats_in_a_frame + rounding { nearest_tick(later) <= tick + 110 }

  rounds_to_nearest(later)
}

proof fn keeps_up(clock: F64, tick: Int) {
  require 0.0 <= clock <= 1e6 and tick <= 7200

  claim if tick >= nearest_tick(clock) { clock <= F64(tick) + 1.0 }
}

proof fn rounds_to_nearest(clock: F64) {
  require 0.0 <= clock <= 1e6

  claim 0 <= nearest_tick(clock) <= 2_000_000 and (F64(nearest_tick(clock)) - clock).abs() <= 0.6
}

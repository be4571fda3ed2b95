// The course of a show: a demonstration, a count-in, the player's dance, and then its picture.
// This turns milliseconds into ticks, and knows nothing of the page.
import ./figure { Figure }
import ./performance { Performance, Presses, carries_on }
import ./pose { Hand, Pose, follows }
import ./routine { Routine }
import ./score
import ./stopwatch { Stopwatch, longest_frame_ms }

part proofs/show

const count_in_beats = 3.0

// The demonstration opens partway through, so that there's something to see at once. It then rests
// on the whole figure before it starts over. Both are shares of the routine's length.
const demonstration_start = 0.7
const demonstration_rest = 0.2

// This also keeps a last, late press from dismissing the picture.
const developing_ms = 1200.0

pub type Phase = watching | counting | playing | paused | developing | shown

pub table Tempo | label: Str | speed: F64 {
  slow          | "Slow"     | 0.6
  steady        | "Steady"   | 1.0
  swift         | "Swift"    | 1.5
}

pub type Show {
  pub readonly dance: Performance,
  pub readonly phase: Phase = :watching,
  pub readonly beats_to_go: F64 = 0.0,
  // How far the picture has come up, from 0 to 1.
  pub readonly developed: F64 = 0.0,
  // The time in ticks, with the fraction that a frame leaves over.
  clock: F64,
}
  // There's a picture exactly when the dance has ended.
  claim (@phase is :developing | :shown) == (@dance.ending() is not none)
  // A dance keeps up with its clock, so there's never time left over to leap through.
  claim if @phase is :counting | :playing | :paused { 0.0 <= @clock <= F64(@dance.tick()) + 1.0 }
  claim if @phase == :counting { 0.0 < @beats_to_go <= count_in_beats }

pub fn Show.new(target: Frozen<Figure>) -> Show {
  Show { dance: Performance(target), clock: demonstration_start * F64(target.plan.form.ticks()) }
}

pub fn Show.plan(self) -> read Routine { @dance.target.plan }
pub fn Show.is_under_way(self) -> Bool { @phase is :counting | :playing }

// The beat that's going by, which is negative in a count-in, and none unless a dance is under way.
pub fn Show.beat(self) -> Int? {
  match @phase {
    :counting => (-@beats_to_go).floor().to_int()
    :playing => @dance.tick() / @plan().form.ticks_per_beat()
    else => none
  }
}

// The poses that the stage has shown so far, of which the last is the present.
pub fn Show.poses(self) -> [Pose] {
  claim result.size >= 1
  claim every tick in 1..result.size { follows(result[tick - 1], result[tick]) }
  claim if @phase == :watching {
    result == @dance.target.poses[..result.size]
  } else {
    result == @dance.poses
  }

  if @phase != :watching { return @dance.poses }
  @dance.target.poses[..=@clock.to_int_clamped(0, @plan().form.ticks())]
}

pub fn Show.begin(edit self) {
  claim @dance.target == old @dance.target and @phase == :counting
  claim @poses() == [@plan().opening()] and @dance.presses == Presses {}

  self = Show {
    dance: Performance(@dance.target),
    phase: :counting,
    beats_to_go: count_in_beats,
    clock: 0.0,
  }
}

pub fn Show.pause(edit self) {
  claim @dance == old @dance and @poses() == old @poses() and not @is_under_way()

  if @is_under_way() { @phase = :paused }
}

pub fn Show.resume(edit self) {
  claim @dance == old @dance and @poses() == old @poses() and @phase != :paused

  if @phase != :paused { return }
  @phase = :counting
  @beats_to_go = count_in_beats
}

// This alone decides whether a press counts, and returns whether it did. In a dance, any press
// counts for a poi that the player has. In a count-in, it only counts in the last half beat, for a
// ring that's waiting where the dance was paused. That ring then has the same room for an early
// press as any other.
pub fn Show.reverse(edit self, hand: Hand) -> ignorable Bool {
  spec paused_beat = (old @dance).nearest_beat_tick(old @dance.tick())
  spec counts = match old @phase {
    :playing => (old @plan()).is_played(hand)
    :counting => old @beats_to_go <= 0.5 and score.is_waiting(old @dance, hand, paused_beat)
    else => false
  }

  claim result == counts
  claim if counts {
    @dance.presses.ticks(hand) == (old @dance).presses.ticks(hand) + [old @dance.tick()]
  } else {
    identical(self, old self)
  }

  claim (@dance.now().poi(hand).spin != (old @dance.now()).poi(hand).spin) == counts
  claim @dance.now().poi(hand.other()) == (old @dance.now()).poi(hand.other())
  claim identical(self, Show { ..old self, dance: @dance }) and @dance.target == old @dance.target

  // A count-in never holds a press against the player, and the first one takes none.
  claim if @phase == :counting and @dance != old @dance {
    @dance.tick() > 0 and score.judge(@dance, hand).presses.last()?.timing != :stray
  }

  // Nothing on the stage moves, in the present or in the trail.
  claim @poses().size == old @poses().size
  claim every tick, moment in @poses() { pose.is_in_same_place(moment, (old @poses())[tick]) }

  is_taken = match @phase {
    :playing => @plan().is_played(hand)
    :counting => @beats_to_go <= 0.5
      and score.judge(@dance, hand).waiting.has(@dance.nearest_beat_tick(@dance.tick()))
    else => false
  }

  if is_taken { @dance.reverse(hand) }
  is_taken
}

// This is the only way for the page to move a show on, for a frame or for a press.
pub fn Show.catch_up(edit self, edit watch: Stopwatch, now_ms: F64, tempo: Tempo) {
  claim carries_on(old @dance, @dance)
  claim if not old @is_under_way() { @dance.tick() == old @dance.tick() }

  // A count-in holds the dance, so a press in it falls where the dance was paused.
  claim if @phase == :counting { old @phase == :counting and @dance == old @dance }

  // However long the page has stalled, the arms go on by no more than 11°.
  claim @dance.tick() <= old @dance.tick() + 110

  // Only the demonstration starts over. A dance never goes back, whatever time it's given.
  claim (@phase == :watching) == (old @phase == :watching)
  claim if @phase != :watching { @poses()[..old @poses().size] == old @poses() }

  @elapse(watch.lap(now_ms), tempo)
}

fn Show.elapse(edit self, ms: F64, tempo: Tempo) {
  proved require 0.0 <= ms <= longest_frame_ms

  claim @dance.tick() <= old @dance.tick() + ticks_in_a_frame

  beats = ms * tempo.speed / beat_ms(@plan())
  proof beats_are_bounded(ms, tempo.speed, beat_ms(@plan()))
  match @phase {
    :watching => @demonstrate(beats)
    :counting => @count(beats)
    :playing => @play(beats)
    :developing => {
      @developed = min(@developed + ms / developing_ms, 1.0)
      if @developed == 1.0 { @phase = :shown }
    }
    :paused | :shown => return
  }
}

fn Show.demonstrate(edit self, beats: F64) {
  proved require @phase == :watching

  round = F64(@plan().form.ticks()) * (1.0 + demonstration_rest)
  @clock = (@clock + @ticks_in(beats)).floor_mod(round)
}

// The dance gets what's left of the count's last frame, so that the beat stays even.
fn Show.count(edit self, beats: F64) {
  proved require @phase == :counting and 0.0 <= beats <= beats_in_a_frame

  claim @dance.tick() <= old @dance.tick() + ticks_in_a_frame

  proof leftover_is_less(@beats_to_go, beats)
  @beats_to_go -= beats
  if @beats_to_go > 0.0 { return }
  @phase = :playing
  @play(-@beats_to_go)
}

fn Show.play(edit self, beats: F64) {
  proved require @phase == :playing and 0.0 <= beats <= beats_in_a_frame + rounding

  claim @dance.tick() <= old @dance.tick() + ticks_in_a_frame

  proof frame_is_short(@clock, @dance.tick(), beats, @plan().form.ticks_per_beat())
  @clock += @ticks_in(beats)
  @dance.advance_to(nearest_tick(@clock))
  proof keeps_up(@clock, @dance.tick())
  if @dance.ending() is not none { @phase = :developing }
}

fn Show.ticks_in(self, beats: F64) -> F64 { beats * F64(@plan().form.ticks_per_beat()) }
fn nearest_tick(clock: F64) -> Int { clock.round().to_int_clamped() }

// At a steady tempo a poi takes a second and a half to go round, unless that would rush the beats.
// In a duet, that's the faster poi.
pub fn beat_ms(plan: Routine) -> F64 {
  claim 500.0 <= result <= 3000.0

  turns = if plan.is_duet() { max(plan.outer.turns, plan.partner.turns) } else { plan.outer.turns }
  max(1500.0 * F64(turns * plan.form.laps) / F64(plan.form.beats()), 500.0)
}

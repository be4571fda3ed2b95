// A routine is the written plan for a dance. Nothing here says that it's a safe one: see
// figure.stet.
import ./circle { half_turn, steps_per_turn, wrap }
import ./poi { CordLength, Poi, Spin, Turns }
import ./pose { Hand, Pose }

const outer_reach = 260
const partner_reach = 140
const partner_cord = 125

// A form repeats a phrase of some beats, while the arms make a whole number of laps.
pub table Form | label: Str  | repeats: Int | phrase_beats: Int | laps: Int {
  single       | "Single"    | 1            | 12                | 1
  twofold      | "Twofold"   | 2            | 12                | 1
  threefold    | "Threefold" | 3            | 8                 | 2
  fourfold     | "Fourfold"  | 4            | 6                 | 1
  fivefold     | "Fivefold"  | 5            | 8                 | 2
  sixfold      | "Sixfold"   | 6            | 4                 | 1
}

pub fn Form.beats(self) -> Int { @repeats * @phrase_beats }
pub fn Form.ticks(self) -> Int { @laps * steps_per_turn }
pub fn Form.ticks_per_beat(self) -> Int { @ticks() / @beats() }

// The beat that ends with this tick or has it, counting from 1 as a person does.
pub fn Form.beat_number(self, tick: Int) -> Int { max(tick.ceil_div(@ticks_per_beat()), 1) }

// A tick that's halfway between two beats goes to the later one.
pub fn Form.nearest_beat_tick(self, tick: Size) -> Int {
  claim never panics
  claim result % @ticks_per_beat() == 0
  claim -@ticks_per_beat() < 2 * (result - tick) <= @ticks_per_beat()

  beat = @ticks_per_beat()
  (tick + beat / 2) / beat * beat
}

pub const longest_beat_ticks = 300

claim every form: Form { form.ticks_per_beat() * form.beats() == form.ticks() }
claim every form: Form { form.ticks_per_beat() <= longest_beat_ticks }

// A reversal is at most half a beat from the nearest one, and the wrist owes twice the poi's turns
// for each of those ticks. The proofs that nothing overflows add this up, once for each tick.
pub const most_owed_for_a_reversal = 2 * poi.most_turns * (longest_beat_ticks / 2)

// Where the outer poi points as its arm first passes the bottom of the circle.
pub type Facing = inward | outward

// A link and the composer give the partner's speed as the petals that it draws in a lap.
pub type PetalCount = Int where fewest_petals <= it <= most_petals
pub const fewest_petals = 3
pub const most_petals = 8

// A poi that spins against its arm draws a petal for each of its own turns, and one for the arm's.
pub fn petals_at(turns: Turns) -> Int { turns + 1 }

pub fn turns_for(petals: PetalCount) -> Turns {
  claim petals_at(result) == petals

  petals - 1
}

pub fn most_turns_for(hand: Hand) -> Turns {
  if hand == :outer { poi.most_turns } else { turns_for(most_petals) }
}

// How far the partner's arm is ahead of the outer poi's, as on a clock. At 6 they're furthest
// apart.
pub type Hours = Int where fewest_hours <= it <= most_hours
pub const fewest_hours = 1
pub const most_hours = 11
pub const hours_per_turn = 12

// What one poi draws. Its phrase has a spin for each beat.
pub data Flower { phrase: List<Spin>, turns: Turns }

pub data Routine {
  form: Form,
  outer: Flower,
  // In a solo, its phrase is all petals.
  partner: Flower,
  // These two are the outer poi's. The partner's are the same in every routine.
  cord: CordLength,
  facing: Facing,
  partner_ahead: Hours,
}
  where outer.phrase.size == form.phrase_beats
    and partner.phrase.size == form.phrase_beats
    and partner.turns <= most_turns_for(:partner)

pub fn Form.all_petals(self) -> List<Spin> { List.filled(@phrase_beats, Spin.petals) }

pub fn Routine.is_duet(self) -> Bool { @partner.phrase.has(:loops) }

// Whether the player reverses this poi.
pub fn Routine.is_played(self, hand: Hand) -> Bool {
  claim result == (hand == :outer or any spin in @partner.phrase { spin != :petals })

  hand == :outer or @is_duet()
}

pub fn Routine.played_hands(self) -> List<Hand> { Hand.all.filter(hand => @is_played(hand)) }

pub fn Routine.flower(self, hand: Hand) -> read Flower {
  if hand == :outer { @outer } else { @partner }
}

pub fn Routine.spin_in(self, hand: Hand, beat: Int) -> Spin {
  @flower(hand).phrase[beat.floor_mod(@form.phrase_beats)]
}

// The spin that the phrase asks for, from this tick to the next.
pub fn Routine.spin_at(self, hand: Hand, tick: Int) -> Spin {
  @spin_in(hand, tick / @form.ticks_per_beat())
}

pub spec fn has_ring_at(plan: Routine, hand: Hand, tick: Int) -> Bool {
  0 < tick < plan.form.ticks() and plan.spin_at(hand, tick) != plan.spin_at(hand, tick - 1)
}

// The ticks of this poi's rings, which are where it has to be reversed.
pub fn Routine.rings(self, hand: Hand) -> List<Int> {
  claim every tick in result { has_ring_at(self, hand, tick) }
  claim every tick in 0..@form.ticks() {
    if has_ring_at(self, hand, tick) { result.has(tick) }
  }

  claim every later in 0..result.size {
    every earlier in 0..later { result[earlier] < result[later] }
  }

  var rings = List<Int>()
  for beat in 1..@form.beats() {
    invariant every tick in rings {
      has_ring_at(self, hand, tick) and tick < beat * @form.ticks_per_beat()
    }

    invariant every tick in 0..beat * @form.ticks_per_beat() {
      if has_ring_at(self, hand, tick) { rings.has(tick) }
    }

    if @spin_in(hand, beat) != @spin_in(hand, beat - 1) {
      rings.push(beat * @form.ticks_per_beat())
    }
  }

  rings
}

// The outer poi starts so that the middle of its first run of beats is at the bottom, and the
// partner so that, in a solo, it has a petal at the top. That stands both flowers upright.
pub fn Routine.opening(self) -> Pose {
  claim result.outer.cord == @cord and result.outer.turns == @outer.turns and result.outer.owed == 0
  claim result.partner.turns == @partner.turns and result.partner.owed == 0
  claim result.outer.spin == @outer.phrase[0] and result.partner.spin == @partner.phrase[0]
  claim (result.partner.arm_step - result.outer.arm_step).floor_mod(steps_per_turn) * 12
    == @partner_ahead * steps_per_turn

  spin = @spin_in(:outer, 0)
  ticks_to_bottom = @middle_of_first_run()
  step_at_bottom = if @facing == :inward { 0 } else { half_turn }
  arm_step = wrap(half_turn - ticks_to_bottom)
  step = wrap(step_at_bottom - spin.sign * @outer.turns * ticks_to_bottom)
  Pose {
    outer: Poi { reach: outer_reach, cord: @cord, turns: @outer.turns, arm_step, step, spin },
    partner: @partner_at(wrap(arm_step + @partner_ahead * steps_per_turn / hours_per_turn)),
  }
}

// A routine that ends in the spin that it began with has begun partway through a run.
fn Routine.middle_of_first_run(self) -> Int {
  other = @spin_in(:outer, 0).opposite()
  beats_after = @outer.phrase.find(other) else 0
  beats_before = @outer.phrase.reversed().find(other) else 0
  (beats_after - beats_before) * @form.ticks_per_beat() / 2
}

fn Routine.partner_at(self, arm_step: circle.Step) -> Poi {
  (turns, spin) = (@partner.turns, @spin_in(:partner, 0))
  step = wrap(-turns * arm_step)
  Poi { reach: partner_reach, cord: partner_cord, turns, arm_step, step, spin }
}

// The pose at `tick` of a perfect dance, given the one before it.
pub fn Routine.pose_after(self, before: Pose, tick: Int) -> Pose {
  claim pose.follows(before, result)

  Pose {
    outer: @poi_after(:outer, before.outer, tick),
    partner: @poi_after(:partner, before.partner, tick),
  }
}

fn Routine.poi_after(self, hand: Hand, before: Poi, tick: Int) -> Poi {
  next = before.advanced()
  if tick >= @form.ticks() or next.spin == @spin_at(hand, tick) { return next }
  next.reversed(0)
}

pub spec fn is_rehearsal(poses: [Pose], plan: Routine) -> Bool {
  poses.size == plan.form.ticks() + 1
    and poses[0] == plan.opening()
    and every tick in 1..poses.size { poses[tick] == plan.pose_after(poses[tick - 1], tick) }
}

// Every pose of a perfect dance, by its tick. It carries on through any tangle.
pub fn Routine.rehearse(self) -> List<Pose> {
  claim is_rehearsal(result, self)

  var poses: List<Pose> = [@opening()]
  for tick in 1..=@form.ticks() { poses.push(@pose_after(poses[tick - 1], tick)) }
  poses
}

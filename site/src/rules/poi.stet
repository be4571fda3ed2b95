// One arm and the poi that it swings. Time passes in ticks, and the arm takes one step in each.
import ./circle { Point, Step, point_at, steps_between, wrap }

// A poi that spins with its arm draws inward loops, and one that spins against it outward petals.
pub table Spin | sign: Int {
  loops        | 1
  petals       | -1
}

pub fn Spin.opposite(self) -> Spin {
  if self == :loops { :petals } else { :loops }
}

// How many times a poi goes round its hand while the arm goes round once.
pub type Turns = Int where fewest_turns <= it <= most_turns
pub const fewest_turns = 2
pub const most_turns = 10

// These limit how far anything can move in a tick: see geometry.stet.
pub type Reach = Int where 0 <= it <= 260
pub type CordLength = Int where shortest_cord <= it <= longest_cord
pub const shortest_cord = 120
pub const longest_cord = 200

pub data Poi {
  reach: Reach,
  cord: CordLength,
  turns: Turns,
  arm_step: Step,
  step: Step,
  spin: Spin,
  // The steps that the wrist has yet to make up, after reversals that were off the beat.
  owed: Int = 0,
}

pub fn Poi.hand(self) -> Point { point_at(@arm_step, @reach) }
pub fn Poi.light(self) -> Point { @hand() + point_at(@step, @cord) }

// It isn't enough for the light to be in its starting place, which it can reach with the arm and
// the poi both at other steps.
pub fn Poi.is_back_at(self, start: Poi) -> Bool {
  @arm_step == start.arm_step and @step == start.step
}

// Says what it means not to jump from one tick to the next. The arm takes exactly one step, the poi
// turns at under twice its usual speed, and neither changes its length.
pub spec fn glides(before: Poi, after: Poi) -> Bool {
  after.arm_step == (before.arm_step + 1) % circle.steps_per_turn
    and steps_between(before.step, after.step) < 2 * before.turns
    and (after.reach, after.cord, after.turns) == (before.reach, before.cord, before.turns)
}

// Only the spin, and what the wrist has to make up, may differ.
pub spec fn is_in_same_place(a: Poi, b: Poi) -> Bool {
  a == Poi { ..b, spin: a.spin, owed: a.owed }
}

pub fn Poi.turned(self, steps: Int) -> Poi { Poi { ..self, step: wrap(@step + wrap(steps)) } }

// The poi one tick later.
pub fn Poi.advanced(self) -> Poi {
  claim glides(self, result) and result.spin == @spin

  // Making up steps never stops the poi, or turns it against its spin.
  claim 0 < ((result.step - @step) * @spin.sign).floor_mod(circle.steps_per_turn) < 2 * @turns

  // What's owed shrinks to nothing, and every step of it is made.
  claim result.owed.abs() == max(@owed.abs() - (@turns - 1), 0)
  claim (result.step + result.owed - @step - @owed - @spin.sign * @turns) % circle.steps_per_turn
    == 0

  made_up = @owed.clamp(1 - @turns, @turns - 1)
  Poi {
    ..self,
    arm_step: wrap(@arm_step + 1),
    step: wrap(@step + @spin.sign * @turns + made_up),
    owed: @owed - made_up,
  }
}

// Turns the poi back at once, from where it is. Nobody can press on an exact tick, so the wrist
// then eases it to where it would be had it turned on the beat, which was `ticks_late` ago.
pub fn Poi.reversed(self, ticks_late: Int) -> Poi {
  claim result.spin != @spin
  claim result == Poi { ..self, spin: result.spin, owed: result.owed }
  claim identical(result.light(), @light()) and identical(result.hand(), @hand())

  spin = @spin.opposite()
  Poi { ..self, spin, owed: @owed + 2 * spin.sign * @turns * ticks_late }
}

// One attempt at a figure: every pose so far, and the ticks at which the player pressed.
import ./figure { Figure }
import ./pose { Pose, follows }
import ./routine
import ./slip

part proofs/performance

pub type Ending = closed | open | tangled

pub type Performance {
  pub readonly target: Frozen<Figure>,
  // These are by tick, so the last is the present.
  pub readonly poses: List<Pose>,
  pub readonly presses: List<Int> = [],
}
  claim 1 <= @poses.size <= @target.poses.size
  // Whenever the player presses, no light jumps, no arm falters and no cord changes its length.
  claim every tick in 1..@poses.size { follows(@poses[tick - 1], @poses[tick]) }
  // A dance never carries on through a tangle.
  claim every tick in 0..@poses.size - 1 { not @poses[tick].is_tangled() }
  // The presses are in order, and none was made once the dance had ended.
  claim is_in_order(@presses)
  claim every tick in @presses {
    0 <= tick < @poses.size and tick < @target.poses.size - 1 and not @poses[tick].is_tangled()
  }
  // Nothing but the presses shapes a dance.
  claim every tick in 0..@poses.size { obeys_presses(@target.value, @presses, @poses, tick) }

spec fn is_in_order(ticks: [Int]) -> Bool {
  every later in 0..ticks.size {
    every earlier in 0..later { ticks[earlier] <= ticks[later] }
  }
}

// Two presses in the same tick undo each other.
spec fn reverses_at(presses: [Int], tick: Int) -> Bool {
  presses.count(press => press == tick) % 2 == 1
}

spec fn obeys_presses(target: Figure, presses: [Int], poses: [Pose], tick: Int) -> Bool {
  require 0 <= tick < poses.size <= target.poses.size

  arrived = if tick == 0 { target.poses[0] } else { poses[tick - 1].advanced() }
  if not reverses_at(presses, tick) { return poses[tick] == arrived }
  is_reversal(arrived, poses[tick], tick - target.plan.form.nearest_beat_tick(tick))
}

spec fn is_reversal(before: Pose, after: Pose, ticks_late: Int) -> Bool {
  pose.is_in_same_place(before, after)
    and after.lead.spin != before.lead.spin
    and after.lead.owed
      == before.lead.owed + 2 * after.lead.spin.sign * before.lead.turns * ticks_late
}

pub fn Performance.new(target: Frozen<Figure>) -> Performance {
  claim result.target == target and result.poses == [target.poses[0]] and result.presses.is_empty()

  Performance { target, poses: [target.poses[0]] }
}

pub fn Performance.tick(self) -> Int { @poses.size - 1 }
pub fn Performance.now(self) -> Pose { @poses[@tick()] }

// None while the dance is still going.
pub fn Performance.ending(self) -> Ending? {
  spec is_home =
    @now().lead.arm_step == @poses[0].lead.arm_step and @now().lead.step == @poses[0].lead.step
  spec has_tangled = any moment in @poses { moment.is_tangled() }
  claim (result == :tangled) == has_tangled
  claim (result == :closed) == (@poses.size == @target.poses.size and is_home and not has_tangled)

  if @now().is_tangled() { return :tangled }
  if @poses.size < @target.poses.size { return none }
  if @now().closes(@poses[0]) { :closed } else { :open }
}

// Time only adds to a dance. Its target, its presses and all of its trail so far stay as they were.
pub spec fn carries_on(before: Performance, after: Performance) -> Bool {
  after.target == before.target
    and after.presses == before.presses
    and after.poses.size >= before.poses.size
    and every tick in 0..before.poses.size { after.poses[tick] == before.poses[tick] }
}

// Stops early if the dance ends. A tick that has passed changes nothing.
pub fn Performance.advance_to(edit self, tick: Int) {
  claim carries_on(old self, self)
  claim @tick() >= tick or @ending() is not none
  claim @tick() <= max(tick, old @tick())

  // Only a press changes the spin.
  claim @now().lead.spin == old @now().lead.spin

  while @tick() < tick and @ending() is none { @poses.push(@now().advanced()) }
}

pub fn Performance.reverse(edit self) {
  claim @target == old @target and @poses.size == old @poses.size
  claim @ending() == old @ending()
  claim @presses == if @ending() is none { old @presses + [@tick()] } else { old @presses }
  claim (@now().lead.spin != old @now().lead.spin) == (old @ending() is none)
  claim identical(@now().lead.light(), old @now().lead.light())
  claim @now().lead.cord == old @now().lead.cord and @now().partner == old @now().partner

  // What has been drawn stays as it was.
  claim every tick in 0..@tick() { @poses[tick] == (old @poses)[tick] }

  if @ending() is not none { return }
  tick = @tick()
  @poses[tick].lead = @now().lead.reversed(tick - @nearest_beat_tick(tick))
  @presses.push(tick)
  prove every at in 0..@poses.size { obeys_presses(@target.value, @presses, @poses, at) } by {
    press_is_obeyed(@target.value, old @presses, old @poses, @poses, at)
  }
}

pub fn Performance.nearest_beat_tick(self, tick: Size) -> Int {
  @target.plan.form.nearest_beat_tick(tick)
}

// Dances to the end, with a press at each of these ticks.
pub fn replay(target: Frozen<Figure>, presses: [Int]) -> Performance {
  claim result.target == target and result.ending() is not none
  claim if is_take(presses) { is_cut_off(presses, result.presses, result.tick()) }

  var dance = Performance(target)
  for done, tick in presses {
    invariant if is_take(presses) {
      is_cut_off(presses, dance.presses, dance.tick())
        and (dance.presses.size == done or dance.ending() is not none)
    }

    dance.advance_to(tick)
    dance.reverse()
  }

  dance.advance_to(target.plan.form.ticks())
  dance
}

spec fn is_take(presses: [Int]) -> Bool {
  is_in_order(presses) and every tick in presses { tick >= 0 }
}

// These are the first of the presses, and none of the others comes before `tick`.
spec fn is_cut_off(presses: [Int], made: [Int], tick: Int) -> Bool {
  made.size <= presses.size
    and made == presses[..made.size]
    and every i in made.size..presses.size { presses[i] >= tick }
}

// A saved take is only its presses. They give back the dance, however its frames and pauses fell.
pub proof fn presses_replay_the_dance(dance: Performance) {
  require dance.ending() is not none

  claim replay(dance.target, dance.presses) == dance

  again = replay(dance.target, dance.presses)
  end_alike(dance, again)
}

// Any figure can be danced perfectly, whether it's from the repertoire, the composer or a link.
pub proof fn cues_dance_the_target(target: Frozen<Figure>) {
  spec dance = replay(target, target.plan.cues(:lead))
  claim dance.poses == target.poses and dance.ending() == :closed
  claim dance.presses == target.plan.cues(:lead)

  ends_on_target(dance)
}

// A player who does all that the game asks doesn't lose, whichever way each press slips.
pub proof fn exact_presses_close_the_target(target: Frozen<Figure>, presses: [Size]) {
  require slip.is_faultless(target.plan, :lead, presses)

  claim if replay(target, presses) returns dance {
    dance.ending() == :closed
      or (dance.ending() == :tangled and not figure.is_searched_fully(target.value))
  }

  prove is_in_order(presses) by { faultless_is_in_order(target.plan, presses) }

  if replay(target, presses) returns dance { ends_closed(dance, presses) }
}

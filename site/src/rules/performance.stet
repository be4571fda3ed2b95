// One attempt at a figure: every pose so far, and the ticks at which the player pressed.
import ./figure { Figure }
import ./poi { Poi }
import ./pose { Hand, Pose, follows }
import ./routine { Routine }
import ./slip

part proofs/performance

pub type Ending = closed | open | tangled

// The ticks at which each poi is reversed. Within a tick, it doesn't matter which comes first.
pub data Presses { outer: List<Int> = [], partner: List<Int> = [] }

pub fn Presses.ticks(self, hand: Hand) -> [Int] {
  if hand == :outer { @outer } else { @partner }
}

pub fn perfect_presses(plan: Routine) -> Presses {
  Presses { outer: plan.rings(:outer), partner: plan.rings(:partner) }
}

pub type Performance {
  pub readonly target: Frozen<Figure>,
  // These are by tick, so the last is the present.
  pub readonly poses: List<Pose>,
  pub readonly presses: Presses = Presses {},
}
  claim 1 <= @poses.size <= @target.poses.size
  // Whenever the player presses, no light jumps, no arm falters and no cord changes its length.
  claim every tick in 1..@poses.size { follows(@poses[tick - 1], @poses[tick]) }
  // A dance never carries on through a tangle.
  claim every tick in 0..@poses.size - 1 { not @poses[tick].is_tangled() }
  // The presses are in order, and none was made once the dance had ended.
  claim is_take(@target.plan, @presses)
  claim were_in_time(@target.value, @presses.outer, @poses)
  claim were_in_time(@target.value, @presses.partner, @poses)
  // Nothing but its own presses shapes a poi's path.
  claim is_shaped_by(@target.value, :outer, @presses.outer, @poses)
  claim is_shaped_by(@target.value, :partner, @presses.partner, @poses)

spec fn is_take(plan: Routine, presses: Presses) -> Bool {
  is_in_order(presses.outer)
    and is_in_order(presses.partner)
    and (plan.is_duet() or presses.partner.is_empty())
}

spec fn is_in_order(ticks: [Int]) -> Bool {
  (every tick in ticks { tick >= 0 }) and every later in 0..ticks.size {
    every earlier in 0..later { ticks[earlier] <= ticks[later] }
  }
}

spec fn were_in_time(target: Figure, presses: [Int], poses: [Pose]) -> Bool {
  every tick in presses {
    0 <= tick < poses.size and tick < target.poses.size - 1 and not poses[tick].is_tangled()
  }
}

// Two presses in the same tick undo each other.
spec fn reverses_at(presses: [Int], tick: Int) -> Bool {
  presses.count(press => press == tick) % 2 == 1
}

spec fn is_shaped_by(target: Figure, hand: Hand, presses: [Int], poses: [Pose]) -> Bool {
  require poses.size <= target.poses.size

  every tick in 0..poses.size { obeys_presses(target, hand, presses, poses, tick) }
}

spec fn obeys_presses(
  target: Figure,
  hand: Hand,
  presses: [Int],
  poses: [Pose],
  tick: Int,
) -> Bool {
  require 0 <= tick < poses.size <= target.poses.size

  arrived = if tick == 0 { target.poses[0].poi(hand) } else { poses[tick - 1].poi(hand).advanced() }
  if not reverses_at(presses, tick) { return poses[tick].poi(hand) == arrived }
  is_reversal(arrived, poses[tick].poi(hand), tick - target.plan.form.nearest_beat_tick(tick))
}

spec fn is_reversal(before: Poi, after: Poi, ticks_late: Int) -> Bool {
  poi.is_in_same_place(before, after)
    and after.spin != before.spin
    and after.owed == before.owed + 2 * after.spin.sign * before.turns * ticks_late
}

pub fn Performance.new(target: Frozen<Figure>) -> Performance {
  claim result.target == target
    and result.poses == [target.poses[0]]
    and result.presses == Presses {}

  Performance { target, poses: [target.poses[0]] }
}

pub fn Performance.tick(self) -> Int { @poses.size - 1 }
pub fn Performance.now(self) -> Pose { @poses[@tick()] }

// None while the dance is still going.
pub fn Performance.ending(self) -> Ending? {
  spec is_home = every hand: Hand {
    @now().poi(hand).arm_step == @poses[0].poi(hand).arm_step
      and @now().poi(hand).step == @poses[0].poi(hand).step
  }

  spec has_tangled = any moment in @poses { moment.is_tangled() }
  claim (result == :tangled) == has_tangled
  claim (result == :closed) == (@poses.size == @target.poses.size and is_home and not has_tangled)

  if @now().is_tangled() { return :tangled }
  if @poses.size < @target.poses.size { return none }
  if @now().closes(@poses[0]) { :closed } else { :open }
}

// Time only adds to a dance. Its target, its presses and all of its trail so far stay as they were.
pub spec fn carries_on(before: Performance, after: Performance) -> Bool {
  after.target == before.target
    and after.presses == before.presses
    and after.poses.size >= before.poses.size
    and every tick in 0..before.poses.size { after.poses[tick] == before.poses[tick] }
}

// Stops early if the dance ends. A tick that has passed changes nothing.
pub fn Performance.advance_to(edit self, tick: Int) {
  claim carries_on(old self, self)
  claim @tick() >= tick or @ending() is not none
  claim @tick() <= max(tick, old @tick())

  // Only a press changes a spin.
  claim @now().outer.spin == old @now().outer.spin
    and @now().partner.spin == old @now().partner.spin

  while @tick() < tick and @ending() is none { @poses.push(@now().advanced()) }
}

// Makes a press that counts. `Show.reverse` says which those are.
pub fn Performance.reverse(edit self, hand: Hand) {
  proved require @ending() is none and @target.plan.is_played(hand)

  claim never panics
  claim @target == old @target and @poses.size == old @poses.size
  claim @ending() == old @ending()
  claim @presses.ticks(hand) == (old @presses).ticks(hand) + [@tick()]
  claim @now().poi(hand).spin != (old @now()).poi(hand).spin
  claim identical(@now().poi(hand).light(), (old @now()).poi(hand).light())
  claim pose.is_in_same_place(@now(), old @now())

  // The other poi and what has been drawn stay as they were.
  claim @now().poi(hand.other()) == (old @now()).poi(hand.other())
  claim @presses.ticks(hand.other()) == (old @presses).ticks(hand.other())
  claim every tick in 0..@tick() { @poses[tick] == (old @poses)[tick] }

  tick = @tick()
  proof owes_little(self, hand, tick)
  @poses[tick] = @now().holding(hand, @now().poi(hand).reversed(tick - @nearest_beat_tick(tick)))
  if hand == :outer { @presses.outer.push(tick) } else { @presses.partner.push(tick) }
  proof press_is_obeyed(@target.value, hand, (old @presses).ticks(hand), old @poses, @poses)
  proof path_is_kept(@target.value, hand.other(), @presses.ticks(hand.other()), old @poses, @poses)
}

pub fn Performance.nearest_beat_tick(self, tick: Size) -> Int {
  @target.plan.form.nearest_beat_tick(tick)
}

// Dances to the end, with a press at each of these ticks.
pub fn replay(target: Frozen<Figure>, presses: Presses) -> Performance {
  claim never panics
  claim result.target == target and result.ending() is not none
  claim if is_take(target.plan, presses) { has_made(result, presses) }

  (outer, partner) = (presses.outer, presses.partner)
  var dance = Performance(target), outer_done = 0, partner_done = 0
  for done in 0..outer.size + partner.size {
    invariant outer_done + partner_done == done
    invariant 0 <= outer_done <= outer.size and 0 <= partner_done <= partner.size
    invariant if is_take(target.plan, presses) {
      has_made(dance, presses)
        and (dance.ending() is not none
          or (dance.presses.outer.size == outer_done
            and dance.presses.partner.size == partner_done))
    }

    is_outer_next = partner_done == partner.size
      or (outer_done < outer.size and outer[outer_done] <= partner[partner_done])
    if is_outer_next {
      dance.replay_press(:outer, outer[outer_done])
      outer_done += 1
    } else {
      dance.replay_press(:partner, partner[partner_done])
      partner_done += 1
    }
  }

  dance.advance_to(target.plan.form.ticks())
  dance
}

// Anyone can edit a saved take, so it may have presses that no show would have counted. One that's
// after the end, or for a solo's partner, does nothing.
fn Performance.replay_press(edit self, hand: Hand, tick: Int) {
  claim if @ending() is none and @target.plan.is_played(hand) {
    @presses.ticks(hand) == (old @presses).ticks(hand) + [@tick()]
  } else {
    carries_on(old self, self)
  }

  @advance_to(tick)
  if @ending() is none and @target.plan.is_played(hand) { @reverse(hand) }
}

// The dance has all of these presses that come before its present, and no others.
spec fn has_made(dance: Performance, presses: Presses) -> Bool {
  is_cut_off(presses.outer, dance.presses.outer, dance.tick())
    and is_cut_off(presses.partner, dance.presses.partner, dance.tick())
}

// These are the first of the presses, and none of the others comes before `tick`.
spec fn is_cut_off(presses: [Int], made: [Int], tick: Int) -> Bool {
  made.size <= presses.size
    and made == presses[..made.size]
    and every i in made.size..presses.size { presses[i] >= tick }
}

// A saved take is only its presses. They give back the dance, however its frames and pauses fell.
pub proof fn presses_replay_the_dance(dance: Performance) {
  require dance.ending() is not none

  claim replay(dance.target, dance.presses) == dance

  again = replay(dance.target, dance.presses)
  end_alike(dance, again)
}

// Whatever is done with the other hand, the same presses give a poi the same path.
pub proof fn hands_are_independent(dance: Performance, other: Performance, hand: Hand, tick: Size) {
  require other.target == dance.target and other.presses.ticks(hand) == dance.presses.ticks(hand)
  require tick <= dance.tick() and tick <= other.tick()

  claim other.poses[tick].poi(hand) == dance.poses[tick].poi(hand)

  agree_at(dance, other, hand, tick)
}

// So a solo's partner never costs the player a traced tick, a ring or the close.
pub proof fn partner_dances_a_solo_alone(dance: Performance, tick: Size) {
  require not dance.target.plan.is_duet() and tick <= dance.tick()

  claim dance.poses[tick].partner == dance.target.poses[tick].partner
  claim dance.target.plan.rings(:partner).is_empty()

  rings_are_a_take(dance.target.plan)
  is_on_target_at(dance, :partner, tick)
}

// Any figure can be danced perfectly, whether it's from the repertoire, the composer or a link.
pub proof fn rings_dance_the_target(target: Frozen<Figure>) {
  spec dance = replay(target, perfect_presses(target.plan))
  claim dance.poses == target.poses and dance.ending() == :closed
  claim dance.presses == perfect_presses(target.plan)

  rings_are_a_take(target.plan)
  ends_on_target(dance)
}

// A player who does all that the game asks doesn't lose, whichever way each press slips.
pub proof fn exact_presses_close_the_target(target: Frozen<Figure>, presses: Presses) {
  require is_faultless(target.plan, presses)

  claim if replay(target, presses) returns dance {
    dance.ending() == :closed
      or (dance.ending() == :tangled and not figure.is_searched_fully(target.value))
  }

  faultless_is_a_take(target.plan, presses)
  if replay(target, presses) returns dance { ends_closed(dance, presses) }
}

spec fn is_faultless(plan: Routine, presses: Presses) -> Bool {
  slip.is_faultless(plan, :outer, presses.outer)
    and slip.is_faultless(plan, :partner, presses.partner)
}

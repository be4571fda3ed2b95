// How well a performance followed its target.
import ./circle { steps_between }
import ./performance { Ending, Performance }
import ./poi { Turns }
import ./pose { Hand }
import ./routine
import ./slip { tolerance_steps }

pub const percent_for_star = [70, 90, 98]

pub data Score { ending: Ending, percent_traced: Int, missed_rings: Int = 0 }

// None until the dance has ended.
pub fn of(dance: Performance) -> Score? {
  claim result?.ending == dance.ending()
  claim if result is some(earned) {
    earned.percent_traced == percent_traced(dance) and earned.missed_rings == missed_rings(dance)
  }

  Score {
    ending: try dance.ending(),
    percent_traced: percent_traced(dance),
    missed_rings: missed_rings(dance),
  }
}

pub fn Score.stars(self) -> Int {
  claim (result > 0) == (@ending == :closed and @missed_rings == 0 and @percent_traced >= 70)
  claim if result > 0 {
    (result >= 2) == (@percent_traced >= 90) and (result == 3) == (@percent_traced >= 98)
  }

  if @ending != :closed or @missed_rings != 0 { return 0 }
  percent_for_star.count(needed => @percent_traced >= needed)
}

// Rounds down, so 100 means that neither light ever left its figure.
fn percent_traced(dance: Performance) -> Int {
  claim 0 <= result <= 100
  claim (result == 100)
    == (dance.poses.size == dance.target.poses.size
      and every tick in 1..dance.poses.size { is_within_20_degrees(dance, tick) })

  var traced = 0
  for tick in 1..dance.poses.size {
    invariant (traced == tick - 1)
      == every earlier in 1..tick { is_within_20_degrees(dance, earlier) }

    (moment, target) = (dance.poses[tick], dance.target.poses[tick])
    outer_apart = steps_between(moment.outer.step, target.outer.step)
    partner_apart = steps_between(moment.partner.step, target.partner.step)
    if max(outer_apart, partner_apart) <= tolerance_steps { traced += 1 }
  }

  traced * 100 / dance.target.plan.form.ticks()
}

spec fn is_within_20_degrees(dance: Performance, tick: Int) -> Bool {
  require 0 <= tick < dance.poses.size

  every hand: Hand {
    steps_between(dance.poses[tick].poi(hand).step, dance.target.poses[tick].poi(hand).step) * 360
      <= 20 * circle.steps_per_turn
  }
}

// A stray press is one that no ring asked for.
pub type Timing = exact | early | late | stray

pub data Press { tick: Int, timing: Timing }

// One hand's presses so far, and the ticks of its rings that they've left waiting.
pub data Judgment { presses: List<Press>, waiting: Set<Int> }

// A ring waits until it's answered, by its own hand's first press that's nearer to it than to any
// other beat. This says whether there's one at this tick, after the hand's first `made` presses.
spec fn is_waiting_after(dance: Performance, hand: Hand, ring: Int, made: Int) -> Bool {
  require 0 <= made <= dance.presses.ticks(hand).size

  dance.target.plan.rings(hand).has(ring) and every i in 0..made {
    dance.target.plan.form.nearest_beat_tick(dance.presses.ticks(hand)[i]) != ring
  }
}

pub spec fn is_waiting(dance: Performance, hand: Hand, ring: Int) -> Bool {
  is_waiting_after(dance, hand, ring, dance.presses.ticks(hand).size)
}

pub fn judge(dance: Performance, hand: Hand) -> Judgment {
  claim result.presses.map(press => press.tick) == dance.presses.ticks(hand)
  claim every press in result.presses {
    if press.timing == :exact { slip.is_exact(dance.target.plan, hand, press.tick) }
  }

  claim every i, press in result.presses {
    (press.timing != :stray)
      == is_waiting_after(dance, hand, dance.nearest_beat_tick(press.tick), i)
  }

  claim every ring: Int { result.waiting.has(ring) == is_waiting(dance, hand, ring) }

  var waiting = Set.of(dance.target.plan.rings(hand)), judged = List<Press>()
  presses = dance.presses.ticks(hand)
  for done, tick in presses {
    invariant judged.map(press => press.tick) == presses[..done]
    invariant every ring in waiting { routine.has_ring_at(dance.target.plan, hand, ring) }
    invariant every ring: Int {
      waiting.has(ring) == is_waiting_after(dance, hand, ring, done)
    }

    beat_tick = dance.nearest_beat_tick(tick)
    timing = if waiting.has(beat_tick) {
      timing_of(tick - beat_tick, dance.target.plan.flower(hand).turns)
    } else {
      :stray
    }

    waiting.swap_remove(beat_tick)
    judged.push(Press { tick, timing })
  }

  Judgment { presses: judged, waiting }
}

// A press is exact if it's too near its ring to take the light off the figure.
fn timing_of(ticks_late: Int, turns: Turns) -> Timing {
  // The check for slips allows for just these presses.
  claim (result == :exact) == (ticks_late.abs() <= slip.most_ticks(turns))

  if 2 * turns * ticks_late.abs() <= tolerance_steps { return :exact }
  if ticks_late < 0 { :early } else { :late }
}

// Counts the rings that went by with no press.
fn missed_rings(dance: Performance) -> Int {
  claim if dance.ending() == :closed {
    (result == 0) == every hand: Hand {
      every ring in dance.target.plan.rings(hand) { not is_waiting(dance, hand, ring) }
    }
  }

  missed_by(dance, :outer) + missed_by(dance, :partner)
}

fn missed_by(dance: Performance, hand: Hand) -> Int {
  claim result >= 0
  claim if dance.ending() == :closed {
    (result == 0)
      == every ring in dance.target.plan.rings(hand) { not is_waiting(dance, hand, ring) }
  }

  spec form = dance.target.plan.form
  prove form.nearest_beat_tick(form.ticks()) == form.ticks() by { cases form }
  passed =
    dance.target.plan.rings(hand).filter(ring => ring < dance.nearest_beat_tick(dance.tick()))
  prove passed == dance.target.plan.rings(hand) or dance.ending() != :closed
  waiting = judge(dance, hand).waiting
  passed.count(ring => waiting.has(ring))
}

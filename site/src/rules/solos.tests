// The numbers here were recorded before there were duets, and a solo has to go on giving them.
import random
import ./drawn { drawn_solo }
import ./figure { Figure }
import ./notation
import ./performance { Presses, replay }
import ./repertoire { Piece }
import ./routine { Routine }
import ./score
import ./show

fn digest(text: Str) -> Int {
  var sum = 0
  for byte in text.bytes { sum = (sum * 31 + byte) % 1_000_000_007 }
  sum
}

// Misses some rings, is up to a beat out on the others, and may press once more.
fn loose_take(edit rng: random.Rng, target: Figure) -> List<Int> {
  most = [10, 40, 150][rng.below(3)]
  var presses = List<Int>()
  for ring in target.plan.rings(:outer) {
    if not rng.chance(0.05) { presses.push(ring + rng.below(2 * most + 1) - most) }
  }

  if rng.chance(0.3) { presses.push(rng.below(target.plan.form.ticks())) }
  presses.sorted()
}

fn account_of(target: Frozen<Figure>, presses: [Int]) -> Text {
  dance = replay(target, Presses { outer: presses })
  earned = score.of(dance) else panic("a replay always ends")
  words = score.judge(dance, :outer).presses.map(press => press.timing.name).join(" ")
  path = dance.poses.sum(moment => moment.outer.step + 7 * moment.partner.step)
  "{show.beat_ms(target.plan)} {words} {path} {earned.ending.name} {earned.percent_traced} "
    + "{earned.missed_rings} {earned.stars()}\n"
}

fn checked_and_danced(edit rng: random.Rng, plan: Routine) -> Text {
  target = Figure.check(plan) catch flaw {
    return match flaw {
      :tangled(tick) => "tangled {tick}"
      :open(ends) => "open {ends.map(end => "{end.steps}").join(" ")}"
      :could_tangle(tick) => "could tangle {tick}"
      :could_be_open([:outer]) => "could be open"
      else => panic("a solo's partner can't slip")
    }
  }

  account_of(Frozen.of(target), loose_take(edit rng, target))
}

test "the twelve solos play and score as they did" {
  set_time_limit(120s)
  var rng = random.new(1), accounts = ""
  for piece in Piece.all[..12] {
    target = piece.figure()
    for _ in 0..10 {
      accounts.add(account_of(target, loose_take(edit rng, target.value)))
    }
  }

  expect digest(accounts) == 164_842_606
}

test "other solos are written, checked, played and scored as they were" {
  set_time_limit(120s)
  var rng = random.new(2), accounts = ""
  for _ in 0..300 {
    var plan = drawn_solo(edit rng)
    if rng.chance(0.2) { plan.outer.turns = 2 + rng.below(9) }
    accounts.add("{notation.write(plan)} {checked_and_danced(edit rng, plan)}")
  }

  expect digest(accounts) == 979_458_065
}

import random
import ./drawn { drawn_routine, linked }
import ./figure { Flaw }
import ./performance { Ending, Presses, perfect_presses, replay }
import ./repertoire { Piece }
import ./score { Score }

fn lengths(usual: Frozen<Figure>) -> List<Int> {
  CordChoice.all.map(choice => Int(choice.fitted_to(usual).poses[0].outer.cord))
}

test "the Lotus's ring moves with its cord" {
  (choice, x) =
    each((CordChoice.short, -131.0), (CordChoice.usual, -71.0), (CordChoice.long, -51.0))
  ring = choice.fitted_to(Piece.lotus.figure()).poses[1500].outer.light()
  expect (ring.x.round(), ring.y.round()) == (x, 67.0)
}

test "every piece takes a short cord, and all but four take a long one" {
  piece = each(Piece.all)
  own = Int(piece.plan().cord)
  long = if piece is :dragonfly | :iris | :dogwood | :columbine { own } else { 200 }
  expect lengths(piece.figure()) == [120, own, long]
}

test "a composed figure keeps its own cord if just a slip could tangle a long one" {
  usual = linked("fourfold.PLLLLL.3.150.inward.4.3.PPPPPL")
  expect Figure.check(Routine { ..usual.plan, cord: 200 }) fails Flaw.could_tangle(_)
  expect lengths(usual) == [120, 150, 150]
}

// It's only ever a part of the usual cord, so it can't come any nearer to the partner's.
test "any figure takes a short cord" (seed: u32, is_duet: Bool) {
  set_time_limit(120s)
  var rng = random.new(seed)
  plan = drawn_routine(edit rng, is_duet)
  usual = Frozen.of(Figure.check(plan) catch _ { return })
  expect CordChoice.short.fitted_to(usual).plan == Routine { ..plan, cord: 120 }
}

test "on any cord, a piece's usual rings earn three stars, and its partner's path is the same" {
  set_time_limit(120s)
  for piece in Piece.all {
    usual = piece.figure()
    for choice in CordChoice.all {
      dance = replay(choice.fitted_to(usual), perfect_presses(usual.plan))
      expect score.of(dance) == Score { ending: :closed, percent_traced: 100 }
      expect dance.poses.map(moment => moment.partner) == usual.poses.map(moment => moment.partner)
      expect show.beat_ms(dance.target.plan) == show.beat_ms(usual.plan)
    }
  }
}

test "a slip that tangles the Camellia on its usual cord is safe on a short one" {
  // A press that's 200 ms late is 72 ticks late.
  usual = Piece.camellia.figure()
  late = Presses { outer: usual.plan.rings(:outer).map(ring => ring + 72) }
  expect score.of(replay(usual, late)) == Score { ending: :tangled, percent_traced: 7 }
  expect score.of(replay(CordChoice.short.fitted_to(usual), late))
    == Score { ending: :closed, percent_traced: 76 }
}

import ./drawn { drawn_duet, drawn_routine, flaw_in }
import ./figure { Flaw }
import ./repertoire { Piece }

fn closing_when_danced(plan: Routine, hand: Hand, speeds: [Turns]) -> List<Turns> {
  speeds.filter(turns => {
    poses = with_turns(plan, hand, turns).rehearse()
    poses[poses.size - 1].closes(poses[0])
  })
}

test "the speeds that are said to close the outer poi's phrase are those on its slider that do" {
  form = each(Form.all)
  var rng = random.new(each(0..4))
  plan = propose(edit rng, form)
  expect closing_turns(plan, :outer)
    == closing_when_danced(plan, :outer, [2, 3, 4, 5, 6, 7, 8, 9, 10])
}

test "the speeds that are said to close the partner's phrase are those on its slider that do" {
  var rng = random.new(each(0..12))
  plan = drawn_duet(edit rng)
  speeds = [3, 4, 5, 6, 7, 8].map(petals => turns_for(petals))
  expect closing_turns(plan, :partner) == closing_when_danced(plan, :partner, speeds)
}

test "any faster speed that closes a phrase makes room for a slip, for either poi" (seed: u32) {
  for hand in Hand.all {
    var rng = random.new(seed)

    // Opposite arms can't tangle, and six turns close any phrase with room to spare.
    drawn = with_turns(drawn_routine(edit rng, hand == :partner), :outer, 6)
    speeds = closing_turns(drawn, hand)

    // The slowest poi is the likeliest to be left open.
    plan = Routine { ..with_turns(drawn, hand, speeds[0]), partner_ahead: 6 }
    flaw = flaw_in(plan) else continue
    expect flaw == Flaw.could_be_open([hand]) and speeds.size > 1
    for turns in speeds[1..] { expect flaw_in(with_turns(plan, hand, turns)) is none }
  }
}

test "a solo or a duet can be invented in every form, with a ring for each poi that's played" {
  set_time_limit(120s)
  is_duet = each(false, true)
  var forms = Set<Form>()
  for seed in 0..40 {
    plan = invent(seed, is_duet: is_duet).plan
    expect plan.is_duet() == is_duet
    for hand in plan.played_hands() { expect not plan.rings(hand).is_empty() }
    forms.add(plan.form)
  }

  expect forms.size == Form.all.size
}

test "a phrase keeps its shape in another form" {
  expect in_form(Piece.lily.figure().plan, :sixfold).outer.phrase
    == [:loops, :petals, :petals, :loops]
}

test "the partner's phrase keeps its shape in another form" {
  duet = notation.must_parse("single.LLLPPPPPPLLL.4.190.inward.5.7.PPLLLLLLPPPP")
  expect notation.write(in_form(duet, :fourfold)) == "fourfold.LLPPPL.4.190.inward.4.7.PLLLPP"
}

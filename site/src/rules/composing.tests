import ./drawn { drawn_duet }
import ./repertoire { Piece }

test "the speeds that are said to close a phrase are those that do when it's danced" {
  form = Form.all[each(0..6)]
  var rng = random.new(each(0..4))
  plan = propose(edit rng, form)
  for turns in 2..=10 {
    poses = with_turns(plan, :outer, turns).rehearse()
    expect closing_turns(plan, :outer).has(turns) == poses[poses.size - 1].closes(poses[0])
  }
}

test "the speeds that are said to close the partner's phrase are those on its slider that do" {
  var rng = random.new(each(0..12))
  plan = drawn_duet(edit rng)
  var closing = List<Turns>()
  for petals in 3..=8 {
    poses = with_turns(plan, :partner, turns_for(petals)).rehearse()
    if poses[poses.size - 1].closes(poses[0]) { closing.push(turns_for(petals)) }
  }

  expect closing_turns(plan, :partner) == closing
}

test "a figure can be invented in every form, and always has something to press for" {
  var forms = Set<Form>()
  for seed in 0..40 {
    plan = invent(seed).plan
    expect not plan.rings(:outer).is_empty() and not plan.is_duet()
    forms.add(plan.form)
  }

  expect forms.size == Form.all.size
}

test "a duet can be invented in every form, with something to press for in each hand" {
  set_time_limit(120s)
  var forms = Set<Form>()
  for seed in 0..40 {
    plan = invent(seed, is_duet: true).plan
    expect plan.is_duet() and Hand.all.all(hand => not plan.rings(hand).is_empty())
    forms.add(plan.form)
  }

  expect forms.size == Form.all.size
}

test "a phrase keeps its shape in another form" {
  expect in_form(Piece.lily.figure().plan, :sixfold).outer.phrase
    == [:loops, :petals, :petals, :loops]
}

test "the partner's phrase keeps its shape in another form" {
  duet = notation.must_parse("single.LLLPPPPPPLLL.4.190.inward.5.7.PPLLLLLLPPPP")
  expect notation.write(in_form(duet, :fourfold)) == "fourfold.LLPPPL.4.190.inward.4.7.PLLLPP"
}

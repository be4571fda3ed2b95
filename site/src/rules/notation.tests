test "a routine reads back as it was written" (
  form: Form,
  spins: [Spin; 12],
  turns: Turns,
  cord: CordLength,
  facing: Facing,
  partner_petals: PetalCount,
  partner_ahead: Hours,
) {
  phrase = List.filled_by(form.phrase_beats, i => spins[i])
  plan = Routine { form, phrase, turns, cord, facing, partner_petals, partner_ahead }
  expect parse(write(plan)) == plan
}

test "damaged notation is refused" {
  expect parse("sixfold.LPPP.10.170.inward.6.5") is not none
  text = each(
    "",
    "sixfold.LPPP.10.170.inward.6",
    "sixfold.LPPP.10.170.inward.6.5.1",
    "sevenfold.LPPP.10.170.inward.6.5",
    "sixfold.LPP.10.170.inward.6.5",
    "sixfold.LPXP.10.170.inward.6.5",
    "sixfold.LPPP.11.170.inward.6.5",
    "sixfold.LPPP.10.99999999999999999999.inward.6.5",
    "sixfold.LPPP.10.170.inward.6.0",
  )
  expect parse(text) is none
}

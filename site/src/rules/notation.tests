test "a routine reads back as it was written" (
  form: Form,
  spins: [Spin; 12],
  turns: Turns,
  cord: CordLength,
  facing: Facing,
  partner_petals: PetalCount,
  partner_ahead: Hours,
  partner_spins: [Spin; 12]?,
) {
  phrase = List.filled_by(form.phrase_beats, i => spins[i])
  partner_phrase = if partner_spins is some(drawn) {
    List.filled_by(form.phrase_beats, i => drawn[i])
  } else {
    form.all_petals()
  }

  plan = Routine {
    form,
    outer: Flower { phrase, turns },
    partner: Flower { phrase: partner_phrase, turns: turns_for(partner_petals) },
    cord,
    facing,
    partner_ahead,
  }

  expect parse(write(plan)) == plan
}

test "only a duet is written with an eighth part" {
  solo = "sixfold.LPPP.10.170.inward.6.5"
  expect parse("{solo}.PLLP")?.partner.phrase == [:petals, :loops, :loops, :petals]
  expect parse("{solo}.PLLP").map(write) == "{solo}.PLLP"
  expect parse("{solo}.PPPP") == parse(solo) and parse("{solo}.PPPP").map(write) == solo
}

test "damaged notation is refused" {
  expect parse("sixfold.LPPP.10.170.inward.6.5") is not none
  text = each(
    "",
    "sixfold.LPPP.10.170.inward.6",
    "sixfold.LPPP.10.170.inward.6.5.1",
    "sevenfold.LPPP.10.170.inward.6.5",
    "sixfold.LPP.10.170.inward.6.5",
    "sixfold.LPXP.10.170.inward.6.5",
    "sixfold.LPPP.11.170.inward.6.5",
    "sixfold.LPPP.10.99999999999999999999.inward.6.5",
    "sixfold.LPPP.10.170.inward.2.5",
    "sixfold.LPPP.10.170.inward.9.5",
    "sixfold.LPPP.10.170.inward.6.0",
    "sixfold.LPPP.10.170.inward.6.5.",
    "sixfold.LPPP.10.170.inward.6.5.PPP",
    "sixfold.LPPP.10.170.inward.6.5.PLLPP",
    "sixfold.LPPP.10.170.inward.6.5.PlLP",
    "sixfold.LPPP.10.170.inward.6.5.PLLP.",
    "sixfold.LPPP.10.170.inward.6.5.PLLP.PLLP",
  )
  expect parse(text) is none
}

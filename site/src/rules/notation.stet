// A routine as a line of text, for the repertoire and for links. In
// "fivefold.LLLLLPPP.4.170.outward.5.2" the parts are the form, then the outer poi's phrase, turns,
// cord and facing, and then the partner's petals and the hours that it's ahead. A phrase has an L
// for each beat of loops and a P for each beat of petals. Only a duet is written with an eighth
// part, which is the partner's phrase.
import ./poi { CordLength, Spin, Turns }
import ./routine { Facing, Flower, Form, Hours, PetalCount, Routine, petals_at, turns_for }

pub fn write(plan: Routine) -> Text {
  (outer, partner) = (plan.outer, plan.partner)
  solo = "{plan.form.name}.{write_phrase(outer.phrase)}.{outer.turns}.{plan.cord}"
    + ".{plan.facing.name}.{petals_at(partner.turns)}.{plan.partner_ahead}"
  if plan.is_duet() { "{solo}.{write_phrase(partner.phrase)}" } else { solo }
}

fn write_phrase(phrase: [Spin]) -> Text {
  phrase.map(spin => if spin == :loops { "L" } else { "P" }).join("")
}

pub fn parse(text: Str) -> Routine? {
  parts = text.split('.').list()
  [form_name, letters, turns, cord, facing, petals, ahead, ..] = parts else return none
  form = try Form.from_name(form_name)
  partner_phrase = match parts[7..] {
    [] => form.all_petals()
    [partner_letters] => try parse_phrase(partner_letters, form)
    else => return none
  }

  Routine {
    form,
    outer: Flower {
      phrase: try parse_phrase(letters, form),
      turns: try Turns.of(try turns.to_int()),
    },
    partner: Flower {
      phrase: partner_phrase,
      turns: turns_for(try PetalCount.of(try petals.to_int())),
    },
    cord: try CordLength.of(try cord.to_int()),
    facing: try Facing.from_name(facing),
    partner_ahead: try Hours.of(try ahead.to_int()),
  }
}

// This is for a routine that's written in the source, where only a bug could damage it.
pub fn must_parse(text: Str) -> Routine { parse(text) else panic("the notation is damaged") }

fn parse_phrase(letters: Str, form: Form) -> List<Spin>? {
  if letters.size != form.phrase_beats { return none }
  var phrase = List<Spin>()
  for letter in letters.bytes {
    match letter {
      'L' => phrase.push(:loops)
      'P' => phrase.push(:petals)
      else => return none
    }
  }

  phrase
}

// A routine as a line of text, for the repertoire and for links. In
// "fivefold.LLLLLPPP.4.170.outward.5.2" the parts are a Routine's fields in order, and the phrase
// has an L for each beat of loops and a P for each beat of petals.
import ./poi { CordLength, Spin, Turns }
import ./routine { Facing, Form, Hours, PetalCount, Routine }

pub fn write(plan: Routine) -> Text {
  phrase = plan.phrase.map(spin => if spin == :loops { "L" } else { "P" }).join("")
  lead = "{plan.form.name}.{phrase}.{plan.turns}.{plan.cord}.{plan.facing.name}"
  "{lead}.{plan.partner_petals}.{plan.partner_ahead}"
}

pub fn parse(text: Str) -> Routine? {
  [form_name, letters, turns, cord, facing, petals, ahead] = text.split('.').list() else return none
  form = try Form.from_name(form_name)
  phrase = try parse_phrase(letters)
  if phrase.size != form.phrase_beats { return none }
  Routine {
    form,
    phrase,
    turns: try Turns.of(try turns.to_int()),
    cord: try CordLength.of(try cord.to_int()),
    facing: try Facing.from_name(facing),
    partner_petals: try PetalCount.of(try petals.to_int()),
    partner_ahead: try Hours.of(try ahead.to_int()),
  }
}

fn parse_phrase(letters: Str) -> List<Spin>? {
  var phrase = List<Spin>()
  for letter in letters.bytes {
    match letter {
      'L' => phrase.push(:loops)
      'P' => phrase.push(:petals)
      else => return none
    }
  }

  phrase
}

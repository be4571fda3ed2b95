import test_tabs
import ./playing { draft_in, first_draft, open_composer, open_game, written_in }

with test_tabs

test "a draft outlasts a reload" {
  tab = open_composer()
  tab.type("Cord length", "150")
  tab.reload()
  tab.click("Compose")
  expect tab.value("Cord length") == "150"
}

test "no change to a draft is lost, with its tab or to another tab that's behind" {
  set_time_limit(120s)
  (first, second) = (open_composer(), open_game())
  match each("form", "fields", "surprise") {
    "form" => first.type("Form", "Sixfold")
    "fields" => {
      first.click("Beat 1: loops")
      first.click("Partner's beat 2: petals")
      first.type("Facing", "Inward")
      first.type("Turns a lap", "7")
      first.type("Partner's petals", "8")
      first.type("Arms apart", "1")
    }
    else => first.click("Surprise me")
  }

  written = draft_in(first)
  first.close()
  second.click("Compose")
  expect draft_in(second) == written
  second.close()
  expect draft_in(open_composer()) == written
}

test "Undo takes back a surprise, a change of form and a flip, and the result is saved" {
  set_time_limit(120s)
  tab = open_composer()
  expect tab.is_disabled("Undo")
  tab.click("Beat 1: loops")
  tab.type("Form", "Sixfold")
  tab.click("Surprise me")
  for written in [
    "sixfold.PLLP.5.190.outward.6.5",
    "threefold.PLLLLLPP.5.190.outward.3.5",
    first_draft,
  ] {
    tab.click("Undo")
    expect written_in(tab) == written
  }

  expect tab.is_disabled("Undo")
  tab.reload()
  tab.click("Compose")
  expect written_in(tab) == first_draft
}

test "each field's change is taken back by itself, even after the figure is performed" {
  set_time_limit(120s)
  tab = open_composer()
  var drafts = List<Text>()
  for (field, value) in [
    ("Facing", "Inward"), ("Turns a lap", "7"), ("Turns a lap", "8"), ("Cord length", "150"),
    ("Partner's petals", "8"), ("Arms apart", "6"),
  ] {
    drafts.push(written_in(tab))
    tab.type(field, value)
  }

  expect written_in(tab) == "threefold.LLLLLLPP.8.150.inward.8.6"
  tab.click("Perform it")
  tab.click("Compose")
  for written in reverse drafts {
    tab.click("Undo")
    expect written_in(tab) == written
  }

  expect tab.is_disabled("Undo")
}

test "Undo takes back only the latest change, whichever tab made it" {
  set_time_limit(120s)
  (first, second) = (open_composer(), open_composer())
  first.type("Cord length", "150")
  second.type("Arms apart", "6")
  second.type("Facing", "Inward")
  first.click("Undo")
  for tab in [first, second] {
    expect written_in(tab) == "threefold.LLLLLLPP.5.150.outward.3.6"
  }
}

test "a form that squeezes out the partner's only loops leaves a solo, until Undo" {
  tab = open_composer()
  tab.click("Partner's beat 2: petals")
  tab.type("Form", "Sixfold")
  expect tab.stored(:local, "draft") == `"sixfold.LLLP.5.190.outward.6.5"`
  tab.click("Undo")
  expect written_in(tab) == "threefold.LLLLLLPP.5.190.outward.3.5.PLPPPPPP"
  expect tab.stored(:local, "draft") == `"threefold.LLLLLLPP.5.190.outward.3.5.PLPPPPPP"`
}

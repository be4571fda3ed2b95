import test_tabs { BrowserTab, css }
import ../playing { first_draft, open_composer, written_in }

with test_tabs

test "each slider runs from one limit to the other, and Cord length moves by fives" {
  set_time_limit(120s)
  tab = open_composer()
  for (key, shown) in [("home", "2 120 3 30°"), ("end", "10 200 8 330°")] {
    for slider in ["Turns a lap", "Cord length", "Partner's petals", "Arms apart"] {
      tab.press_in(slider, key)
    }

    expect tab.texts(css(".amount")).join(" ") == shown
  }

  tab.press_in("Cord length", "left")
  expect written_in(tab) == "threefold.LLLLLLPP.10.195.outward.8.11"
}

fn cord_slider() -> Text { css("input[max='200']") }

// How far along Cord length its thumb is at this length.
fn place_of(tab: BrowserTab, length: Int) -> F64 {
  8.0 + (tab.bounding_box(cord_slider()).width - 16.0) * F64(length - 120) / 80.0
}

// Holds Cord length down, and moves it through these lengths.
fn drag_cord(tab: BrowserTab, lengths: [Int]) {
  for i, length in lengths {
    tab.point_at(cord_slider(), place_of(tab, length), 8.0)
    if i == 0 { tab.pointer_down() }
    expect tab.value("Cord length") == "{length}"
  }
}

test "one drag of a slider is one change, and closing the dialog keeps it" {
  set_time_limit(120s)
  tab = open_composer()
  drag_cord(tab, [190, 180, 165, 150])
  if each(true, false) {
    tab.pointer_up()
    tab.click("Close")
  } else {
    tab.press("escape")
    tab.pointer_up()
  }

  tab.click("Compose")
  drag_cord(tab, [150, 140, 130])
  tab.pointer_up()
  for cord in ["150", "190"] {
    tab.click("Undo")
    expect tab.value("Cord length") == cord
  }

  expect tab.is_disabled("Undo")
}

test "a drag that ends where it began leaves nothing to take back" {
  set_time_limit(120s)
  tab = open_composer()
  drag_cord(tab, [190, 170, 190])
  tab.pointer_up()
  expect tab.is_disabled("Undo")
}

test "a key pressed after a drag is a change of its own" {
  set_time_limit(120s)
  tab = open_composer()
  drag_cord(tab, [190, 170, 150])
  tab.pointer_up()
  tab.press("left")
  expect tab.value("Cord length") == "145"
  tab.click("Undo")
  expect tab.value("Cord length") == "150"
}

test "a key pressed after Esc has cut a drag short is a change of its own" {
  set_time_limit(120s)
  tab = open_composer()
  drag_cord(tab, [190, 175, 160])
  tab.press("escape")
  tab.pointer_up()
  tab.click("Compose")
  tab.press_in("Arms apart", "right")
  for (cord, hours) in [("160", "6"), ("160", "5")] {
    expect (tab.value("Cord length"), tab.value("Arms apart")) == (cord, hours)
    tab.click("Undo")
  }

  expect written_in(tab) == first_draft and tab.is_disabled("Undo")
}

type DragEnd = let_go | let_go_elsewhere | escape | lifted | canceled | escape_in_touch | still_held
type NextChange = key_on_it | key_on_another | drag | screen_reader | flip

// Takes Cord length from 190 to 160. Pressing Shift on the way doesn't end a drag.
fn drag_until(tab: BrowserTab, end: DragEnd) {
  slider = cord_slider()
  if end is :lifted | :canceled | :escape_in_touch {
    tab.finger_down(slider, place_of(tab, 190), 8.0)
    for length in [175, 160] { tab.finger_move(slider, place_of(tab, length), 8.0) }
  } else {
    drag_cord(tab, [190, 175])
    tab.press("shift")
    tab.point_at(slider, place_of(tab, 160), 8.0)
  }

  if end is :escape | :escape_in_touch { tab.press("escape") }
  if end == :let_go_elsewhere { tab.point_at(slider, place_of(tab, 160), -60.0) }
  match end {
    :let_go | :let_go_elsewhere | :escape => tab.pointer_up()
    :lifted | :escape_in_touch => tab.finger_up()
    :canceled => tab.cancel_touch()
    :still_held => return
  }

  if end is :escape | :escape_in_touch { tab.click("Compose") }
}

fn make(tab: BrowserTab, next: NextChange) {
  match next {
    :key_on_it => tab.press_in("Cord length", "home")
    :key_on_another => tab.press_in("Arms apart", "right")
    :drag => drag_cord(tab, [160, 150, 140])
    :screen_reader => tab.type("Turns a lap", "7")
    :flip => tab.press_in("Beat 1: loops", "enter")
  }
}

test "however a drag ends, it's one change, and whatever comes next is another" {
  set_time_limit(120s)
  end = each(DragEnd.all)
  tab = open_composer()
  for next in NextChange.all {
    // A mouse that's still held can't begin another drag.
    if end == :still_held and next == :drag { continue }
    drag_until(tab, end)
    make(tab, next)
    if end == :still_held or next == :drag { tab.pointer_up() }
    for written in ["threefold.LLLLLLPP.5.160.outward.3.5", first_draft] {
      expect written_in(tab) != written
      tab.click("Undo")
      expect (next, written_in(tab)) == (next, written)
    }

    expect tab.is_disabled("Undo")
  }
}

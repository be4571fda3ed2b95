import test_tabs { wait }
import ../playing { dance_keys, dance_lotus, open_game, press_keys, together }

type Listener { pitches: List<Int> = [], voices: List<Voice> = [] }

Listener is Speaker {
  fn play(edit self, note: Note) {
    @pitches.push(note.pitch)
    @voices.push(note.voice)
  }
}

test "a dance has a count, a note on each beat, a chime and a chord"
    with test_tabs, Speaker = Listener {} {
  dance_lotus(open_game())
  heard = Speaker.pitches
  expect heard.size == 3 + 12 + 2 + 9
  expect heard[..3] == [19, 19, 19] and heard[9..11] == [24, 31]
}

test "once the sound is off it stays off, even after a reload"
    with test_tabs, Speaker = Listener {} {
  tab = open_game()
  tab.click("Turn the sound off")
  tab.reload()
  tab.click("Begin")
  wait(1s)
  expect Speaker.pitches.is_empty()
  tab.press("m")
  wait(1s)
  expect Speaker.pitches == [19]
}

test "the partner's press is lower than the outer poi's, and in another voice"
    with test_tabs, Speaker = Listener {} {
  tab = open_game(together)
  dance_keys(tab, [(4010ms, "space"), (4010ms, "f")])
  last_four = Speaker.pitches.size - 4
  expect Speaker.pitches[last_four..] == [24, 31, 19, 26]
  expect Speaker.voices[last_four..] == [:chime, :chime, :reed, :reed]
}

test "in a solo, F makes no sound" with test_tabs, Speaker = Listener {} {
  dance_keys(open_game(), [(2400ms, "space"), (2400ms, "f")])
  expect Speaker.pitches.size == 3 + 1 + 1
}

test "a press in a count-in chimes if it counts, and only then"
    with test_tabs, Speaker = Listener {} {
  tab = open_game()
  dance_keys(tab, [(5990ms, "escape")])
  before = Speaker.pitches.size
  tab.click("Resume")
  press_keys(tab, [(1s, "space"), (2s, "space"), (2200ms, "space")])
  expect Speaker.pitches[before..] == [19, 19, 19, 24, 31]
}

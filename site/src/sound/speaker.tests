import test_tabs { wait }
import ../playing { dance_lotus, open_game }

type Listener { pitches: List<Int> = [] }

Listener is Speaker {
  fn play(edit self, note: Note) { @pitches.push(note.pitch) }
}

test "a dance has a count, a note on each beat, a chime and a chord"
    with test_tabs, Speaker = Listener {} {
  dance_lotus(open_game())
  heard = Speaker.pitches
  expect heard.size == 3 + 12 + 2 + 9
  expect heard[..3] == [19, 19, 19] and heard[9..11] == [24, 31]
}

test "once the sound is off it stays off, even after a reload"
    with test_tabs, Speaker = Listener {} {
  tab = open_game()
  tab.click("Turn the sound off")
  tab.reload()
  tab.click("Begin")
  wait(1s)
  expect Speaker.pitches.is_empty()
  tab.press("m")
  wait(1s)
  expect Speaker.pitches == [19]
}

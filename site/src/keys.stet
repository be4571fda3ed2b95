// The keyboard. Space is only taken during a dance, so at other times it still presses buttons.
import browser
import widgets/shortcuts { Command, Listener }
import ./game

pub type Action = reverse | reverse_partner | pause | start_over | toggle_sound

pub const commands: List<Command<Action>> = [
  Command { id: Action.reverse, label: "Reverse the poi", keys: "space" },
  Command { id: Action.reverse_partner, label: "Reverse its partner, in a duet", keys: "f" },
  Command { id: Action.pause, label: "Pause", keys: "escape" },
  Command { id: Action.start_over, label: "Start over", keys: "r" },
  Command { id: Action.toggle_sound, label: "Sound on or off", keys: "m" },
]

var listener = Listener()

pub fn press(event: KeyEvent) {
  // A Space that's still held from a dance would press whichever button has the focus next.
  if event.repeat and event.key == " " { event.prevent_default() }

  is_dancing = game.current.is_under_way() or game.phase == :developing
  offered = commands.filter(command => is_dancing or command.id is :start_over | :toggle_sound)
  chosen = @listener.press(as_listed(event), offered) else return
  if event.repeat { return }
  match chosen {
    :reverse => game.reverse(:outer, event.time_stamp)
    // Any press moves the show on to its own moment. In a solo, F isn't to do even that.
    :reverse_partner => if game.plan.is_duet() { game.reverse(:partner, event.time_stamp) }
    :pause => game.pause_at(event.time_stamp)
    :start_over => game.begin()
    :toggle_sound => game.toggle_sound()
  }
}

// Gives a key as `commands` lists it, whatever the layout. Shift+Esc is the browser's.
fn as_listed(event: KeyEvent) -> KeyEvent {
  if event.key == "Escape" { return event }
  key = if goes_by_place(event) { event.code.strip_prefix("Key") else event.key } else { event.key }
  KeyEvent { ..event, key, shift: false }
}

// Some alphabets write their vowels as marks. Unicode calls "µ" a letter, but of no one alphabet.
const letter_of_another_alphabet = `(?![\p{Script=Latin}\p{Script=Common}])[\p{Letter}\p{Mark}]`

fn goes_by_place(event: KeyEvent) -> Bool {
  // Shift turns Arabic's letter in F's place into a bracket, which no Latin layout types there.
  is_arabic_f = event.shift and event.code == "KeyF" and event.key == "["
  is_arabic_f or RegExp(letter_of_another_alphabet, "u").test(event.key)
}

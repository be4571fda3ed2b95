// The keyboard. Space is only taken during a dance, so at other times it still presses buttons.
import widgets/shortcuts { Command, Listener }
import ./game

pub type Action = reverse | reverse_partner | pause | start_over | toggle_sound

pub const commands: List<Command<Action>> = [
  Command { id: Action.reverse, label: "Reverse the poi", keys: "space" },
  Command { id: Action.reverse_partner, label: "Reverse its partner, in a duet", keys: "f" },
  Command { id: Action.pause, label: "Pause", keys: "escape" },
  Command { id: Action.start_over, label: "Start over", keys: "r" },
  Command { id: Action.toggle_sound, label: "Sound on or off", keys: "m" },
]

var listener = Listener()

pub fn press(event: KeyEvent) {
  // A Space that's still held from a dance would press whichever button has the focus next.
  if event.repeat and event.key == " " { event.prevent_default() }

  is_dancing = game.current.is_under_way() or game.phase == :developing
  offered = commands.filter(command => is_dancing or command.id is :start_over | :toggle_sound)
  chosen = @listener.press(event, offered) else return
  if event.repeat { return }
  match chosen {
    :reverse => game.reverse(:lead, event.time_stamp)
    :reverse_partner => game.reverse(:partner, event.time_stamp)
    :pause => game.pause_at(event.time_stamp)
    :start_over => game.begin()
    :toggle_sound => game.toggle_sound()
  }
}

// The keyboard's commands.
import widgets/shortcuts { Command }
import ./game
import ./workshop

pub type Action =
  | choose_previous
  | choose_next
  | poke_left
  | poke_right
  | look_left
  | look_right
  | take_back
  | start_over
  | hint

pub const commands: List<Command<Action>> = [
  Command { id: :choose_next, label: "Choose the next log", keys: "down" },
  Command { id: :choose_previous, label: "Choose the log before", keys: "up" },
  Command { id: :poke_left, label: "Poke it left", keys: "left" },
  Command { id: :poke_right, label: "Poke it right", keys: "right" },
  Command { id: :look_left, label: "Look ahead to the left", keys: "shift+left" },
  Command { id: :look_right, label: "Look ahead to the right", keys: "shift+right" },
  Command { id: :take_back, label: "Undo", keys: "z" },
  Command { id: :start_over, label: "Start over", keys: "r" },
  Command { id: :hint, label: "Hint", keys: "h" },
]

var listener = shortcuts.Listener()

pub fn handle_key(event: KeyEvent) {
  if workshop.is_open {
    if event.key == "Escape" { workshop.close() }
    return
  }

  match @listener.press(event, commands) else return {
    :choose_previous => game.choose_next(-1)
    :choose_next => game.choose_next(1)

    // A key that's held down mustn't spend a run of pokes.
    :poke_left => if not event.repeat { game.poke_chosen(:left) }
    :poke_right => if not event.repeat { game.poke_chosen(:right) }
    :look_left => game.look_ahead(:left)
    :look_right => game.look_ahead(:right)
    :take_back => game.take_back()
    :start_over => game.start_over()
    :hint => game.ask_for_hint()
  }
}

// The keyboard's commands.
import widgets/shortcuts { Command }
import ./draft
import ./game
import ./toolbox { Tool }
import ./workshop

pub type Action =
  | choose_previous
  | choose_next
  | poke_left
  | poke_right
  | look_left
  | look_right
  | take_back
  | start_over
  | hint

pub const commands: List<Command<Action>> = [
  Command { id: :choose_next, label: "Choose the next log", keys: "down" },
  Command { id: :choose_previous, label: "Choose the log before", keys: "up" },
  Command { id: :poke_left, label: "Poke it left", keys: "left" },
  Command { id: :poke_right, label: "Poke it right", keys: "right" },
  Command { id: :look_left, label: "Look ahead to the left", keys: "shift+left" },
  Command { id: :look_right, label: "Look ahead to the right", keys: "shift+right" },
  Command { id: :take_back, label: "Undo", keys: "z" },
  Command { id: :start_over, label: "Start over", keys: "r" },
  Command { id: :hint, label: "Hint", keys: "h" },
]

pub type BuildingAction = step(across: Int, up: Int) | use(Tool) | take_back | back_out

pub const building_commands: List<Command<BuildingAction>> = [
  Command { id: :step(-1, 0), label: "Go left a square", keys: "left" },
  Command { id: :step(1, 0), label: "Go right a square", keys: "right" },
  Command { id: :step(0, 1), label: "Go up a square", keys: "up" },
  Command { id: :step(0, -1), label: "Go down a square", keys: "down" },
  Command { id: :use(:log), label: "Begin a log, or end it", keys: "l" },
  Command { id: :use(:remove), label: "Remove the log", keys: "x" },
  Command { id: :use(:wood), label: "Make it wood", keys: "w" },
  Command { id: :use(:blazing), label: "Make it blazing", keys: "b" },
  Command { id: :use(:fading), label: "Make it fading", keys: "f" },
  Command { id: :take_back, label: "Undo", keys: "z" },
  Command { id: :back_out, label: "Give up the log, or go back to play", keys: "escape" },
]

var listener = shortcuts.Listener()

pub fn handle_key(event: KeyEvent) {
  if workshop.is_open { handle_building_key(event) } else { handle_playing_key(event) }
}

fn handle_building_key(event: KeyEvent) {
  match @listener.press(event, building_commands) else return {
    :step(across, up) => toolbox.step(across, up)

    // A key that's held down mustn't remove each log that drops into its square.
    :use(tool) => if not event.repeat { toolbox.use_by_key(tool) }
    :take_back => draft.take_back()
    :back_out => if toolbox.is_tool_down { toolbox.let_go() } else { workshop.close() }
  }
}

fn handle_playing_key(event: KeyEvent) {
  match @listener.press(event, commands) else return {
    :choose_previous => game.choose_next(-1)
    :choose_next => game.choose_next(1)

    // A key that's held down mustn't spend a run of pokes.
    :poke_left => if not event.repeat { game.poke_chosen(:left) }
    :poke_right => if not event.repeat { game.poke_chosen(:right) }
    :look_left => game.look_ahead(:left)
    :look_right => game.look_ahead(:right)
    :take_back => game.take_back()
    :start_over => game.start_over()
    :hint => game.ask_for_hint()
  }
}

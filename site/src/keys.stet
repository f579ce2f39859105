// The keyboard's shortcuts. The same list is shown in the help.
import widgets/shortcuts { Command }
import ./game

pub type Action = undo | redo | restart | hint

pub const commands: List<Command<Action>> = [
  Command { id: :undo, label: "Undo", keys: "z" },
  Command { id: :redo, label: "Redo", keys: "y" },
  Command { id: :restart, label: "Restart", keys: "r" },
  Command { id: :hint, label: "Hint", keys: "h" },
]

pub fn perform(chosen: Action) {
  match chosen {
    :undo => game.take_back()
    :redo => game.redo()
    :restart => game.start_over()
    :hint => game.ask_foreman()
  }
}

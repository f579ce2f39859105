// The keyboard's shortcuts. The same list is shown in the help.
import widgets/shortcuts { Command }
import ./game
import ./tool { Tool }

pub type Action = undo | redo | restart | hint | pick_up(Tool)

pub live commands = if game.job.start.plan.has_cart() { everywhere + with_cart } else { everywhere }

const everywhere: List<Command<Action>> = [
  Command { id: :undo, label: "Undo", keys: "z" },
  Command { id: :redo, label: "Redo", keys: "y" },
  Command { id: :restart, label: "Restart", keys: "r" },
  Command { id: :hint, label: "Hint", keys: "h" },
]

const with_cart: List<Command<Action>> = [
  Command { id: :pick_up(:pump), label: "Pump", keys: "p" },
  Command { id: :pick_up(:let_down), label: "Let down", keys: "l" },
  Command { id: :pick_up(:crib), label: "Crib", keys: "c" },
]

pub fn perform(chosen: Action) {
  match chosen {
    :undo => game.undo()
    :redo => game.redo()
    :restart => game.start_over()
    :hint => game.ask_foreman()
    :pick_up(chosen_tool) => game.pick_up(chosen_tool)
  }
}

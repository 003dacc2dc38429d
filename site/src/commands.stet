// What the keys do.
import widgets/shortcuts { Command }
import ./grid { Direction }
import ./hand

pub type Action = step(Direction) | let_go

pub const commands: List<Command<Action>> = [
  Command { id: :step(:north), label: "Go north", keys: "up" },
  Command { id: :step(:east), label: "Go east", keys: "right" },
  Command { id: :step(:south), label: "Go south", keys: "down" },
  Command { id: :step(:west), label: "Go west", keys: "left" },
  Command { id: :let_go, label: "Let go", keys: "escape" },
]

var listener = shortcuts.Listener()

pub fn press(key: KeyEvent) {
  if @listener.press(key, commands) is some(wanted) { run(wanted) }
}

pub fn run(wanted: Action) {
  match wanted {
    :step(direction) => hand.move_cursor(direction)
    :let_go => hand.let_go()
  }
}

// What the keys and the toolbar do.
import widgets/shortcuts { Command }
import ./brushes { Brush }
import ./court { Move }
import ./design { Change }
import ./grid { Direction }
import ./hand
import ./hints
import ./levels { Level }
import ./made
import ./quake
import ./reply
import ./saved
import ./scene
import ./sharing
import ./words
import ./workshop

pub type Panel = courts | help | finish

pub type Action =
  | step(Direction)
  | let_go
  | undo
  | redo
  | start_over
  | hint
  | copy_link
  | pick(Brush?)
  | build(Change)
  | finish
  | toggle_sound
  | show(Panel)

// As constants, these lists would keep the claim in app.stet from being proved.
pub live commands: List<Command<Action>> = [
  Command { id: :step(:north), label: "Go north", keys: "up" },
  Command { id: :step(:east), label: "Go east", keys: "right" },
  Command { id: :step(:south), label: "Go south", keys: "down" },
  Command { id: :step(:west), label: "Go west", keys: "left" },
  Command { id: :let_go, label: "Let go", keys: "escape" },
  Command { id: :undo, label: "Undo", keys: "z" },
  Command { id: :redo, label: "Redo", keys: "y" },
  Command { id: :start_over, label: "Start over", keys: "r" },
  Command { id: :hint, label: "Hint", keys: "h" },
  Command { id: :show(:courts), label: "Choose a court", keys: "c" },
  Command { id: :toggle_sound, label: "Sound on or off", keys: "m" },
  Command { id: :show(:help), label: "How to play", keys: "?" },
]

pub live workshop_commands: List<Command<Action>> = [
  Command { id: :pick(:white), label: "White column", keys: "1" },
  Command { id: :pick(:red), label: "Red column", keys: "2" },
  Command { id: :pick(:green), label: "Green column", keys: "3" },
  Command { id: :pick(:rubble), label: "Rubble", keys: "4" },
  Command { id: :pick(:water), label: "Water", keys: "5" },
  Command { id: :pick(:paving), label: "Paving", keys: "6" },
  Command { id: :pick(none), label: "Topple and raise", keys: "t" },
  Command { id: :finish, label: "Finish", keys: "f" },
]

// These work too, for hands that are used to them.
live habits: List<Command<Action>> = [
  Command { id: :undo, label: "Undo", keys: "mod+z" },
  Command { id: :redo, label: "Redo", keys: "mod+shift+z" },
]

pub var panel: Panel? = none
var listener = shortcuts.Listener()

pub fn press(key: KeyEvent) {
  extras = if workshop.is_open { @habits + @workshop_commands } else { @habits }
  if @listener.press(key, @commands + extras) is some(wanted) { run(wanted) }
}

pub fn run(wanted: Action) {
  if wanted is not :step(_) { hand.let_go() }
  match wanted {
    :step(direction) => hand.move_cursor(direction)
    :let_go => {}
    :undo => hand.attempt(:undo)
    :redo => hand.attempt(:redo)
    :start_over => hand.attempt(:start_over)
    :hint => if not workshop.is_open { hints.ask() }
    :copy_link => sharing.copy_link()
    :pick(brush) => workshop.pick(brush)
    :build(change) => hand.build(change)
    :finish => finish()
    :toggle_sound => saved.toggle_sound()
    :show(chosen) => @panel = chosen
  }
}

pub fn close_panel() { @panel = none }

pub fn open(level: Level) {
  close_panel()

  // Opening a court again would forget Redo, and any game that was started over.
  if scene.is_playing(level.id) and not scene.is_won { return }
  hand.let_go()
  scene.open_court(level)
}

pub fn open_workshop() {
  close_panel()
  scene.open_workshop()
}

pub fn open_any_quake() { open(quake.numbered(1 + Random.below(quake.quake_count))) }

fn finish() {
  if workshop.draft.court.is_restored() {
    refuse("Topple something first.")
  } else {
    @panel = :finish
  }
}

fn refuse(reason: Str) {
  close_panel()
  reply.refuse(reason)
}

pub fn open_draft(way_home: List<Move>?) {
  way = way_home else {
    workshop.mark_blocked_tiles()
    return refuse(words.no_way_home)
  }

  // Another tab may have put the temple back up while the name was being typed.
  open(made.finished(workshop.draft, way, workshop.name) else return finish())
}

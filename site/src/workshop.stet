// The court that's being made.
import storage
import extra/undo
import ./acts { Act }
import ./address
import ./brushes { Brush }
import ./design { Change }
import ./draft { Draft }
import ./draft_text
import ./hand
import ./motion

// The draft has a slot of its own, so that nothing here can disturb a saved game.
live slot = storage.slot("columns-that-fall-upward.draft", "", on.outside_change: take_up_saved())

pub var is_open = address.asks_for_workshop
pub var draft = Draft.first()
pub var name = ""
var history = undo.History<Draft>.new()

// What choosing a tile puts on it. With none, drums are toppled and raised as in the game.
pub var brush: Brush? = none

// Whether to mark the tiles that are in the way, as from a refused Finish until the moves change.
var is_marking = false

// These follow the ground, so that paving them all is enough even after Undo or more rubble.
pub live marked = if @is_marking { @draft.blocked_tiles() } else { [] }

pub live can_undo = @history.can_undo()
pub live can_redo = @history.can_redo()

task start { take_up_saved() }

// Goes on with the draft that's saved, by taking its steps again so that they can be undone.
fn take_up_saved() {
  (kept, kept_name) = draft_text.read(@slot.value) else return
  @name = kept_name
  if kept == @draft { return }

  if kept.moves() != @draft.moves() { @is_marking = false }
  @draft = Draft(kept.origin) catch _ { panic("a draft refused its own temple") }
  @history.clear()
  for step in kept.steps {
    @history.change(edit @draft, it => it.apply(step)) catch _ {
      panic("a draft refused its own step")
    }
  }

  if @is_open {
    hand.let_go()
    motion.settle()
  }
}

pub fn open() {
  @is_open = true
  motion.settle()
  address.show_workshop()
}

pub fn close() {
  @is_open = false
  @is_marking = false
}

pub fn mark_blocked_tiles() { @is_marking = true }

pub fn pick(chosen: Brush?) { @brush = chosen }

pub fn build(change: Change) {
  before = copy @draft
  @history.change(edit @draft, it => it.change(change))
  changed_from(before)
}

// Returns false if there was nothing to do.
pub fn carry_out(act: Act) -> Bool {
  before = copy @draft
  if not acts.carry_out(act, edit @draft, edit @history) { return false }
  changed_from(before)
  true
}

pub fn rename(typed: Str) {
  @name = typed
  save()
}

fn save() { @slot.set(draft_text.write(@draft, @name)) }

fn changed_from(before: Draft) {
  save()
  if @draft.moves() != before.moves() {
    @is_marking = false
    if not @draft.moves().is_empty() { @brush = none }
  }

  motion.follow(@draft.move_from(before))
}

// Keeps the player's progress in the browser.
import storage
import ./court { Move }
import ./game { Game }
import ./progress { Progress }
import ./rating { Par }

live slot = storage.slot("columns-that-fall-upward", Progress())

pub live progress = @slot.value

// Whether to tell the player that what was saved couldn't be read. The first save puts that text
// aside, so from then on it's the progress that remembers.
pub live is_afresh = @slot.found?.is_afresh else @slot.is_unreadable

pub fn record(id: Str, game: Game, hinted: [Move]) {
  @slot.change(it => {
    it.record(id, game)
    it.keep_hint(id, game, hinted)
  })
}

pub fn keep_hint(id: Str, game: Game, way: [Move]) {
  @slot.change(it => it.keep_hint(id, game, way))
}

pub fn note_visit(id: Str) { @slot.change(it => it.last = id) }

pub fn set_afresh(is_afresh: Bool) { @slot.change(it => it.is_afresh = is_afresh) }

pub fn list(id: Str) { @slot.change(it => it.list(id)) }

pub fn unlist(id: Str) { @slot.change(it => it.unlist(id)) }

pub fn keep_par(id: Str, par: Par?) { @slot.change(it => it.keep_par(id, par)) }

pub fn toggle_sound() { @slot.change(it => it.is_muted = not it.is_muted) }

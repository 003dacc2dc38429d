// Keeps the player's progress in the browser.
import storage
import ./court { Move }
import ./game { Game }
import ./progress { Progress }

live slot = storage.slot("columns-that-fall-upward", Progress())

pub live progress = @slot.value

pub fn record(id: Str, game: Game, hinted: [Move]) {
  @slot.change(it => {
    it.record(id, game)
    it.keep_hint(id, game, hinted)
  })
}

pub fn keep_hint(id: Str, game: Game, way: [Move]) {
  @slot.change(it => it.keep_hint(id, game, way))
}

pub fn note_visit(id: Str) { @slot.change(it => it.last = id) }

pub fn toggle_sound() { @slot.change(it => it.is_muted = not it.is_muted) }

// What can be done to a game and to a draft alike. Each keeps its own history for Undo and Redo.
import extra/undo { History }
import ./court { Move, Refusal }
import ./draft { Draft, Objection }
import ./game { Game }

pub type Act = move(Move) | undo | redo | start_over

pub trait Playable {
  play(edit self, move: Move) fails Refusal | Objection
  start_over(edit self)
}

pub Game is Playable {
  fn play(edit self, move: Move) { @play(move) }
  fn start_over(edit self) { self = Game(copy @start) }
}

pub Draft is Playable {
  fn play(edit self, move: Move) { @play(move) }
  fn start_over(edit self) { @start_over() }
}

// Returns false if there was nothing to undo or redo. Starting over is a step like any other, so a
// slip of the finger can be undone.
pub fn carry_out<T: Playable + Copy + Equal>(
  act: Act,
  edit work: T,
  edit history: History<T>,
) -> Bool {
  match act {
    :move(move) => history.change(edit work, it => it.play(move))
    :start_over => history.change(edit work, it => it.start_over())
    :undo => return history.undo(edit work)
    :redo => return history.redo(edit work)
  }

  true
}

// Tells a player whose progress has been lost, or whose link was no good, and decides for how long.
import ./acts { Act }
import ./address
import ./saved

pub type Event = loaded(court_id: Text) | opened | played | worked(Act)

// This notice is gone after a reload. The other is saved, as `saved.is_afresh`.
var is_link_bad = address.is_bad

pub fn hear(event: Event) {
  match event {
    // A reload keeps the notice of lost progress, but another court's address ends it. This has to
    // be the first save, since that puts the unreadable text aside.
    :loaded(id) => if saved.is_afresh {
      saved.set_afresh(saved.progress.last == "" or saved.progress.last == id)
    }

    // Opening a court or the workshop ends both. So does any change to a game, but in the workshop
    // it takes a move.
    :opened | :played | :worked(:move(_)) => {
      @is_link_bad = false
      if saved.is_afresh { saved.set_afresh(false) }
    }
    :worked(_) => {}
  }
}

pub view Notice() {
  if not saved.is_afresh and not @is_link_bad { return }

  <div class="losses">
    if saved.is_afresh {
      <p class="loss" role="alert">
        "Your saved progress couldn't be read, so the game has started afresh."
      </p>
    }
    if @is_link_bad {
      <p class="loss" role="alert">"That link doesn't name a court."</p>
    }
  </div>
}

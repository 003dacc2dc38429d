// Tells a player whose progress has been lost, or whose link was no good.
import ./play
import ./saved

pub view Notice() {
  if not saved.is_afresh and not play.is_link_bad { return }

  <div class="losses">
    if saved.is_afresh {
      <p class="loss" role="alert">
        "Your saved progress couldn't be read, so the game has started afresh."
      </p>
    }
    if play.is_link_bad {
      <p class="loss" role="alert">"That link doesn't name a court."</p>
    }
  </div>
}

// Tells a player whose progress has been lost.
import ./saved

pub view Notice() {
  if saved.is_afresh {
    <p class="loss" role="alert">
      "Your saved progress couldn't be read, so the game has started afresh."
    </p>
  }
}

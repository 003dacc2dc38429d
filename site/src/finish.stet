// The dialog that names a draft, and opens it as a court.
import ./commands
import ./made
import ./panel { Panel }
import ./searching
import ./workshop

pub view Finish() {
  live fits = made.name_fits(workshop.name)
  var is_submitted = false

  // If the ground blocks the maker's own way home, the link needs another. Closing the dialog ends
  // the search, and a change in another tab begins it again.
  task open_court {
    run while @is_submitted
    restart on workshop.draft

    way = workshop.draft.way_home() else await searching.shortest_way(copy workshop.draft.court)
    commands.open_draft(way)
    @is_submitted = false
  }

  <Panel title="Name your court" is_narrow={true}>
    // The Enter that pressed Finish may still be down when the field takes the focus.
    <form
      on.submit={@is_submitted = true}
      on.keydown.enter={if event.repeat { event.prevent_default() }}
    >
      <label>
        "Name"
        <input
          autofocus
          autocomplete="off"
          dir="auto"
          placeholder={made.untitled}
          aria-invalid={not @fits}
          aria-describedby="name-rule"
          value={workshop.name}
          on.input={workshop.rename(value)}
        />
      </label>
      <p id="name-rule" class.refusal={not @fits} role="status">
        if @fits and @is_submitted {
          "Looking for a way to restore the temple on this ground…"
        } else if @fits {
          "Up to {made.longest_name} characters, or leave it blank."
        } else {
          "That's too long. A name has up to {made.longest_name} characters."
        }
      </p>
      <footer><button class="primary" disabled={not @fits}>"Finish and play"</button></footer>
    </form>
  </Panel>
}

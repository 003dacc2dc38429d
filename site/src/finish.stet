// The dialog that names a draft, and opens it as a court.
import ./commands
import ./made
import ./panel { Panel }
import ./workshop

pub view Finish() {
  live fits = made.name_fits(workshop.name)

  <Panel title="Name your court" is_narrow={true}>
    // The Enter that pressed Finish may still be down when the field takes the focus.
    <form
      on.submit={commands.open_draft()}
      on.keydown.enter={if event.repeat { event.prevent_default() }}
    >
      <label>
        "Name"
        <input
          autofocus
          autocomplete="off"
          dir="auto"
          placeholder={made.untitled}
          aria-invalid={not @fits}
          aria-describedby="name-rule"
          value={workshop.name}
          on.input={workshop.rename(value)}
        />
      </label>
      <p id="name-rule" class.refusal={not @fits} role="status">
        if @fits {
          "Up to {made.longest_name} characters, or leave it blank."
        } else {
          "That's too long. A name has up to {made.longest_name} characters."
        }
      </p>
      <footer><button class="primary" disabled={not @fits}>"Finish and play"</button></footer>
    </form>
  </Panel>
}

// The bar under the court, which says what's going on and has the buttons.
import icons { Icon }
import ./bench { Bench }
import ./commands { Action }
import ./hand
import ./hints
import ./made
import ./notation { spot_name }
import ./notice { Notice }
import ./play
import ./reply
import ./saved
import ./scene
import ./words
import ./workshop

live advice: Text = if workshop.is_open {
  words.guide(workshop.draft, workshop.brush)
} else if scene.is_won {
  "Every column stands on its base again."
} else {
  hints.remark else play.level.advice
}

live is_remark_a_refusal =
  hand.obstruction is not none or (hand.remark is none and reply.latest?.is_refusal == true)

pub view Toolbar() {
  <footer class="toolbar" class.has-bench={workshop.is_open}>
    // A dialog covers the page, so it shows the notice itself.
    if commands.panel is none { <Notice/> }
    if workshop.is_open { <Bench/> }
    <p class="remark" class.refusal={@is_remark_a_refusal} role="status">
      {hand.remark else reply.latest?.text else @advice}
    </p>
    <p class="sr-only" aria-live="polite">
      if not workshop.marked.is_empty() {
        "Marked tiles: {workshop.marked.map(spot_name).join(", ")}."
      }
    </p>
    <div class="tools">
      <Tool label="Undo" icon={icons.undo_2} does={:undo} is_ready={scene.can_undo}/>
      <Tool label="Redo" icon={icons.redo_2} does={:redo} is_ready={scene.can_redo}/>
      <Tool
        label="Start over"
        icon={icons.rotate_ccw}
        does={:start_over}
        is_ready={not scene.moves.is_empty()}
      />
      if workshop.is_open {
        <Tool label="Finish" icon={icons.flag} does={:finish}/>
      } else {
        <Tool label="Hint" icon={icons.lightbulb} does={:hint} is_ready={not scene.is_won}/>
        if made.is_made(play.level.id) {
          <Tool label="Copy link" icon={icons.link} does={:copy_link}/>
        }
      }
      <Tool label="Courts" icon={icons.landmark} does={:show(:courts)}/>
      <Tool
        label={if saved.progress.is_muted { "Unmute" } else { "Mute" }}
        icon={if saved.progress.is_muted { icons.volume_x } else { icons.volume_2 }}
        does={:toggle_sound}
      />
      <Tool label="Help" icon={icons.circle_help} does={:show(:help)}/>
    </div>
  </footer>
}

view Tool(label: Str, icon: icons.Drawing, does: Action, is_ready: Bool = true) {
  <button class="ghost" disabled={not is_ready} on.click={commands.run(does)}>
    <Icon name={icon}/>
    {label}
  </button>
}

// The workshop's part of the toolbar, with which the temple is built.
import icons { Icon }
import ./brushes { Brush }
import ./commands
import ./design { Change }
import ./workshop

pub view Bench() {
  live design = workshop.draft.design

  // Once something is toppled the sizes and the stones look locked. They stay enabled, so that a
  // refusal can give its reason.
  <div class="bench" class.locked={not workshop.draft.moves().is_empty()}>
    <div class="sizes">
      <Stepper label="Files" noun="files" count={@design.files} on.choose={build(:files(value))}/>
      <Stepper label="Rows" noun="rows" count={@design.rows} on.choose={build(:rows(value))}/>
      <Stepper
        label="Height"
        noun="drums"
        count={@design.height}
        on.choose={build(:height(value))}
      />
    </div>
    <div class="brushes" role="group" aria-label="What choosing a tile does">
      for brush in Brush.all {
        <Pick brush={brush}><Swatch brush={brush}/>{brush.label}</Pick>
      }
      <Pick brush={none}><Icon name={icons.hand}/>"Topple"</Pick>
    </div>
  </div>
}

fn build(change: Change) { commands.run(:build(change)) }

view Stepper(label: Str, noun: Str, count: Int, on.choose: Int) {
  <div class="stepper" role="group" aria-label={label}>
    <span class="caption" aria-hidden="true">{label}</span>
    <button class="ghost" aria-label="Fewer {noun}" on.click={on.choose(count - 1)}>
      <Icon name={icons.minus}/>
    </button>
    <output>{count}</output>
    <button class="ghost" aria-label="More {noun}" on.click={on.choose(count + 1)}>
      <Icon name={icons.plus}/>
    </button>
  </div>
}

view Pick(brush: Brush?, children: view()) {
  <button
    class="ghost pick"
    aria-pressed={workshop.brush == brush}
    on.click={commands.run(:pick(brush))}
  >
    children()
  </button>
}

view Swatch(brush: Brush) {
  <svg class="swatch {brush.name}" viewBox="0 0 24 24" aria-hidden="true">
    if brush.stone is some(stone) {
      <g class="pillar stone-{stone.name}">
        <path d="M 8.5 5 h 7 l 1 15 h -9 Z M 8.2 10 h 7.6 M 7.8 15 h 8.4"/>
        <path d="M 5.5 1.5 h 13 v 3.5 h -13 Z M 5 20 h 14 v 3 h -14 Z"/>
      </g>
    } else {
      <rect x="1" y="1" width="22" height="22" rx="4"/>
      if brush == :rubble {
        <path d="M 4 17 l 2 -8 l 6 -3 l 4 5 l -1 7 Z M 12 19 l 2 -6 l 5 -1 l 2 6 Z"/>
      }
      if brush == :water {
        <path d="M 5 10 q 3.5 -4 7 -1 t 7 -1 M 5 16 q 3.5 -4 7 -1 t 7 -1"/>
      }
    }
  </svg>
}

// The dialog in which to choose a court.
import icons { Icon }
import time
import widgets/dialog
import ./art/plan { Plan }
import ./commands
import ./levels { Level, levels }
import ./made
import ./panel { Panel }
import ./pars
import ./quake
import ./rating
import ./saved
import ./scene
import ./stars { Stars }
import ./words
import ./workshop

table Chapter | columns: Int | title: Str {
  morning     | 1            | "One column"
  afternoon   | 2            | "Two columns"
  evening     | 3            | "Three columns"
}

fn stars_won(level: Level) -> Int {
  par = pars.on_card(level) else return 0
  saved.progress.best.get(level.id).map(moves => rating.stars(moves, par.moves)) else 0
}

pub view Atlas() {
  <Panel title="Courts" detail="{levels.sum(stars_won)} of {levels.size * rating.most_stars} stars">
    for chapter in Chapter.all {
      <h3>{chapter.title}</h3>
      <div class="courts">
        for level in levels if level.ruin.court.bases.size == chapter.columns {
          <Card level={level} title="{level.id}. {level.name}"/>
        }
      </div>
    }
    <Earthquakes/>
    <MadeCourts/>
  </Panel>
}

view Card(level: Level, title: Str) {
  is_open = scene.is_playing(level.id)

  <button
    class="plain court"
    id="court-{level.id}"
    aria-current={if is_open { "true" }}
    autofocus={is_open}
    on.click={commands.open(level)}
  >
    <Plan ruin={level.ruin}/>
    <bdi class="name">{title}</bdi>
    <Stars count={stars_won(level)}/>
    <small>
      if saved.progress.best.get(level.id) is some(best) { "Best {best} · " }
      "Par {words.par_label(pars.on_card(level))}"
    </small>
  </button>
}

view Earthquakes() {
  var today = time.date(Clock.now() + 1m * Window.utc_offset_minutes())

  <h3>"Earthquakes"</h3>
  <div class="quakes">
    <button class="plain offer" id="daily" on.click={commands.open(quake.of_day(@today))}>
      <Icon name={icons.sunrise}/>
      <span class="name">"Today's earthquake"</span>
      <small>
        if saved.progress.best.get("{@today}") is some(best) {
          "Restored in {best} moves."
        } else {
          "The same ruin for everyone today."
        }
      </small>
    </button>
    <button class="plain offer" id="any-quake" on.click={commands.open_any_quake()}>
      <Icon name={icons.dices}/>
      <span class="name">"Any earthquake"</span>
      <small>
        "One of {quake.quake_count.with_commas()}. Copy its address to challenge a friend."
      </small>
    </button>
  </div>
}

view MadeCourts() {
  <h3>"Made courts"</h3>
  <button
    class="plain offer make"
    aria-label="Make a court"
    autofocus={workshop.is_open}
    on.click={commands.open_workshop()}
  >
    <Icon name={icons.hammer}/>
    <span class="name">"Make a court"</span>
    <small>"Build a temple, ruin it, and send it to a friend."</small>
  </button>

  // This takes the focus when a card is removed.
  <div class="courts" id="made-courts" tabindex="-1">
    for id in saved.progress.listed.keys().reversed() key id { <MadeCard id={id}/> }
  </div>
}

// Reading an id replays its moves, so each card reads its own, and does it once.
view MadeCard(id: Str) {
  live found = made.find(id)

  level = @found else return

  <div class="made">
    <Card level={level} title={level.name}/>
    <button
      class="ghost small"
      aria-label="Remove {level.name}"
      on.click={ask_to_remove(id, level.name)}
    >
      "Remove"
    </button>
  </div>
}

// The name is set between Unicode's isolates, so that one in Arabic can't reorder the question.
action ask_to_remove(id: Text, name: Text) {
  skip if running

  is_agreed = await dialog.confirm(
    "Remove “\u{2068}{name}\u{2069}”?",
    detail: "Only its link can open it again.",
    accept: "Remove",
    decline: "Keep it",
    is_destructive: true,
  )
  if is_agreed { saved.unlist(id) }
}

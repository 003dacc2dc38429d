// The dialog in which to choose a court.
import icons { Icon }
import time
import ./art/plan { Plan }
import ./commands
import ./levels { Level, levels }
import ./panel { Panel }
import ./play
import ./quake
import ./rating
import ./saved
import ./stars { Stars }

table Chapter | columns: Int | title: Str {
  morning     | 1            | "One column"
  afternoon   | 2            | "Two columns"
  evening     | 3            | "Three columns"
}

fn stars_won(level: Level) -> Int {
  saved.progress.best.get(level.id).map(moves => rating.stars(moves, level.par())) else 0
}

pub view Atlas() {
  <Panel title="Courts" detail="{levels.sum(stars_won)} of {levels.size * rating.most_stars} stars">
    for chapter in Chapter.all {
      <h3>{chapter.title}</h3>
      <div class="courts">
        for level in levels if level.ruin.court.bases.size == chapter.columns {
          <Card level={level}/>
        }
      </div>
    }
    <Earthquakes/>
  </Panel>
}

view Card(level: Level) {
  is_open = level.id == play.level.id

  <button
    class="plain court"
    id="court-{level.id}"
    aria-current={if is_open { "true" }}
    autofocus={is_open}
    on.click={commands.open(level)}
  >
    <Plan ruin={level.ruin}/>
    <span class="name">"{level.id}. {level.name}"</span>
    <Stars count={stars_won(level)}/>
    <small>
      if saved.progress.best.get(level.id) is some(best) { "Best {best} · " }
      "Par {level.par()}"
    </small>
  </button>
}

view Earthquakes() {
  var today = time.date(Clock.now() + 1m * Window.utc_offset_minutes())

  <h3>"Earthquakes"</h3>
  <div class="quakes">
    <button class="plain quake" id="daily" on.click={commands.open(quake.of_day(@today))}>
      <Icon name={icons.sunrise}/>
      <span class="name">"Today's earthquake"</span>
      <small>
        if saved.progress.best.get("{@today}") is some(best) {
          "Restored in {best} moves."
        } else {
          "The same ruin for everyone today."
        }
      </small>
    </button>
    <button class="plain quake" id="any-quake" on.click={commands.open_any_quake()}>
      <Icon name={icons.dices}/>
      <span class="name">"Any earthquake"</span>
      <small>
        "One of {quake.quake_count.with_commas()}. Copy its address to challenge a friend."
      </small>
    </button>
  </div>
}

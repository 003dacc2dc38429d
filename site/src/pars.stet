// Finds the par of a made court, while the player gets on with it.
import ./levels { Level }
import ./made
import ./play
import ./rating { Par }
import ./searching

// The open court's par, once it's known.
pub live par: Par? = play.level.settled_par()

task settle_open_court {
  run while play.level.par_kind == :unsettled
  restart on play.level.id

  play.settle(await with_par(copy play.level))
}

fn with_par(level: Level) -> Level {
  made.settled(level, await searching.shortest_way(level.ruin.court))
}

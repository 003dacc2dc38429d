// Finds the par of a made court, while the player gets on with it, and keeps it for its card.
import ./levels { Level }
import ./made
import ./play
import ./rating { Par }
import ./saved
import ./searching

// A made court's card has the par that was found when it was opened.
pub fn on_card(level: Level) -> Par? { saved.progress.listed.get(level.id) else level.par }

task settle_open_court {
  run while play.level.par is none
  restart on play.level.id

  play.settle(await with_par(copy play.level))
}

// A court that was left before its search ended still needs a par for its card.
live left_unsettled: Level? = saved.progress.listed.keys()
  .filter_map(id => if saved.progress.listed[id] is none { made.find(id) } else { none })
  .last()

task settle_listed_courts {
  run while @left_unsettled is not none and play.level.par is not none
  restart on @left_unsettled

  _ = await with_par(copy @left_unsettled else return)
}

fn with_par(level: Level) -> Level {
  settled = made.settled(level, await searching.shortest_way(level.ruin.court))
  saved.keep_par(level.id, settled.par)
  settled
}

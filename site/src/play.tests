// Two tabs play at once, and are compared with a plain model of Undo and of what's saved.
import test_tabs { BrowserTab, css, wait }
import ./court { Court }
import ./helpers { all_moves }
import ./notation { write_moves }
import ./page_helpers { draws_court, moves_made, open_page, play_moves }
import ./solver { solve }

with test_tabs

// With only two courts, the tabs often share one.
type CourtNumber = Int where 2 <= it <= 3

type Deed = move(u8) | finish | undo | redo | start_over | visit(CourtNumber) | choose(CourtNumber)
data Turn { is_second_tab: Bool, deed: Deed }
type Turns = List<Turn> where it.size <= 16

// `versions` has the moves of each game that Undo and Redo can reach, and `at` is the one on show.
data ModelTab { number: Int, versions: List<List<Move>>, at: Int }

data ModelSave { games: Map<Int, List<Move>> = Map(), best: Map<Int, Int> = Map() }

fn ModelTab.new(number: Int, save: ModelSave) -> ModelTab {
  moves = save.games.get(number) else []
  ModelTab { number, versions: List.filled_by(moves.size + 1, n => moves[..n]), at: moves.size }
}

fn ModelTab.moves(self) -> List<Move> { @versions[@at] }

fn ModelTab.court(self) -> Court {
  var court = copy levels.levels[@number - 1].ruin.court
  for move in @moves() { court = court.after(move) }
  court
}

fn ModelTab.go_on(edit self, moves: List<Move>) {
  @versions.truncate(@at + 1)
  @versions.push(moves)
  @at += 1
}

fn ModelSave.keep(edit self, model: ModelTab) {
  has_won = model.court().is_restored()
  @games[model.number] = if has_won { [] } else { model.moves() }
  if has_won and model.moves().size < (@best.get(model.number) else 1000) {
    @best[model.number] = model.moves().size
  }
}

fn moves_for(deed: Deed, court: Court) -> List<Move> {
  if court.is_restored() { return [] }
  if deed is :move(pick) { return [all_moves(court)[pick % all_moves(court).size]] }
  solve(court, limit: 100_000) else panic("the court can't be finished")
}

fn take_turn(tab: BrowserTab, edit model: ModelTab, edit save: ModelSave, deed: Deed) {
  before = model.moves()
  match deed {
    :move(_) | :finish => for move in moves_for(deed, model.court()) {
      play_moves(tab, write_moves([move]))
      model.go_on(model.moves() + [move])
    }
    :undo => {
      tab.press("z")
      model.at = max(model.at - 1, 0)
    }
    :redo => {
      tab.press("y")
      model.at = min(model.at + 1, model.versions.size - 1)
    }
    :start_over => {
      tab.press("r")
      if not before.is_empty() { model.go_on([]) }
    }
    :visit(number) => {
      tab.visit("/?court={number}")
      model = ModelTab(number, save)
      return
    }
    :choose(number) => {
      tab.click("Courts")
      tab.click(css("#court-{number}"))
      if number != model.number or model.court().is_restored() { model = ModelTab(number, save) }
      return
    }
  }

  if model.moves() != before { save.keep(model) }
}

fn agrees(tab: BrowserTab, model: ModelTab) -> Bool {
  moves_made(tab) == "{model.moves().size}"
    and draws_court(tab, model.court())
    and tab.is_disabled("Undo") == (model.at == 0)
    and tab.is_disabled("Redo") == (model.at == model.versions.size - 1)
}

fn compare(turns: [Turn]) {
  var save = ModelSave {}
  tabs = List.filled_by(2, _ => open_page("/?court=2", pace: :animated(2), is_muted: true))
  var models = [ModelTab(2, save), ModelTab(2, save)]
  for turn in turns {
    index = Int(turn.is_second_tab)
    take_turn(tabs[index], edit models[index], edit save, turn.deed)
    wait(3s)
    expect agrees(tabs[0], models[0]) and agrees(tabs[1], models[1])
  }

  for number in 2..=3 {
    tabs[0].visit("/?court={number}")
    expect agrees(tabs[0], ModelTab(number, save))
    tabs[0].click("Courts")
    best = save.best.get(number).map(moves => "Best {moves} · ") else ""
    expect tabs[0].texts(css("#court-{number} small")) == ["{best}Par {number}"]
  }
}

test "two tabs agree with a plain model of Undo, saved games and best scores" (turns: Turns) {
  set_time_limit(120s)
  compare(turns)
}

test "a tab that finishes later, and in more moves, leaves the other tab's record standing" {
  first = [Deed.move(0), :finish].map(deed => Turn { is_second_tab: false, deed })
  second = [Deed.move(0), :move(0), :finish, :undo].map(deed => Turn { is_second_tab: true, deed })
  compare(second[..2] + first + second[2..])
}

import ./art/scenery { Scenery }
import ./atlas { Atlas }
import ./board { Board }
import ./commands
import ./toolbar { Toolbar }
import ./victory { Victory }
import ./help { Help }
import ./pars
import ./play
import ./sharing { BrowserCopier, Copier }
import ./words

with Copier = BrowserCopier {}

view Page() {
  <main class="game columns-{play.game.court.bases.size}" on.keydown={commands.press(event)}>
    <Masthead/>
    <div class="stage">
      <Scenery ruin={play.level.ruin}/>
      <Board/>
      if play.is_crowned and pars.par is some(par) { <Victory par={par}/> }
    </div>
    <Toolbar/>
    if commands.panel == :courts { <Atlas/> }
    if commands.panel == :help { <Help/> }
  </main>
}

view Masthead() {
  <header class="masthead">
    <div class="titles">
      <h1>"Columns That Fall Upward"</h1>
      <h2>
        if play.level.id.to_int() is some(number) { <span class="ordinal">"{number} "</span> }
        {play.level.name}
      </h2>
    </div>
    <dl class="score">
      <div><dt>"Moves"</dt><dd id="moves">{play.game.moves.size}</dd></div>
      <div><dt>"Par"</dt><dd id="par">{words.par(pars.par)}</dd></div>
    </dl>
  </header>
}

import widgets/dialog
import ./art/scenery { Scenery }
import ./atlas { Atlas }
import ./board { Board }
import ./commands
import ./finish { Finish }
import ./toolbar { Toolbar }
import ./victory { Victory }
import ./help { Help }
import ./made
import ./play
import ./saved
import ./scene
import ./sharing { BrowserCopier, Copier }
import ./words
import ./workshop

with Copier = BrowserCopier {}

// A made court that's off the list may be gone for good, so nothing takes one off without a yes.
claim before saved.unlist(_) { dialog.confirm returned true }

view Page() {
  <main
    class="game columns-{scene.court.bases.size}"
    class.workshop={workshop.is_open}
    on.keydown={commands.press(event)}
  >
    <Masthead/>
    <div class="stage">
      <Scenery ruin={scene.ruin}/>
      <Board/>
      if scene.is_crowned and play.level.par is some(par) { <Victory par={par}/> }
    </div>
    <Toolbar/>
    if commands.panel == :courts { <Atlas/> }
    if commands.panel == :help { <Help/> }
    if commands.panel == :finish { <Finish/> }
    <dialog.ConfirmDialog/>
  </main>
}

view Masthead() {
  <header
    class="masthead"
    class.has-own-name={made.is_made(play.level.id) and not workshop.is_open}
  >
    <div class="titles">
      <h1>"Columns That Fall Upward"</h1>
      <h2>
        if workshop.is_open {
          "Workshop"
        } else {
          if play.level.id.to_int() is some(number) { <span class="ordinal">"{number} "</span> }
          <bdi>{play.level.name}</bdi>
        }
      </h2>
    </div>
    <dl class="score">
      <div><dt>"Moves"</dt><dd id="moves">{scene.moves.size}</dd></div>
      if not workshop.is_open {
        par = play.level.par

        <div>
          <dt>"Par"</dt>
          <dd id="par" class.wordy={par?.is_fewest != true}>{words.par_label(par)}</dd>
        </div>
      }
    </dl>
  </header>
}

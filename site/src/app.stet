import ./art/scenery { Scenery }
import ./board { Board }
import ./levels { levels }

view Page() {
  ruin = levels[14].ruin

  <main class="game columns-{ruin.court.bases.size}">
    <header class="masthead"><h1>"Columns That Fall Upward"</h1></header>
    <div class="stage"><Scenery ruin={ruin}/><Board ruin={ruin}/></div>
  </main>
}

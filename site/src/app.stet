import ./board { Board }
import ./levels { levels }

view Page() {
  <main class="game">
    <header class="masthead"><h1>"Columns That Fall Upward"</h1></header>
    <div class="stage"><Board ruin={levels[14].ruin}/></div>
  </main>
}

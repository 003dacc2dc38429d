// The dialog that explains the game.
import widgets/shortcuts
import ./art/drum { DrumShape }
import ./art/marks { Arc }
import ./art/paving { Base }
import ./commands
import ./draft
import ./notation
import ./panel { Panel }
import ./poses
import ./rating
import ./camera

pub view Help() {
  <Panel title="How to play">
    <div class="lessons">
      <Lesson title="Topple" tiles="r1r2rc . ." shown="a1>c1">
        "Drag a stack in any of the four directions. Its bottom drum stays put, and each of the others needs a clear tile to land on."
      </Lesson>
      <Lesson title="Raise" tiles="r1 r2 rc" shown="a1<c1">
        "Drag a lone drum along an unbroken line of them. The line rises where you let go, with the nearest drum at the bottom."
      </Lesson>
      <Lesson title="Restore" tiles=". Rr1r2rc .">
        "Stand every column on the base of its own stone, with drum I lowest, the rest in order, and the carved top uppermost."
      </Lesson>
    </div>
    <p>
      "Par is the fewest moves that will do it, and earns three stars. Up to {rating.leeway} more earn two. "
      "Any move can be run backward, so you're never stuck. "
      "In place of dragging, you can click a drum and then where it should go, or use the arrow keys and Enter."
    </p>
    <shortcuts.Sheet class="keys" commands={commands.commands}/>
    <div class="making">
      <h3>"Make a court"</h3>
      <ol class="lessons">
        <li>
          <b>"Build. "</b>
          "In Courts, choose Make a court. Set the court's size and the columns' height. Choose a stone and then a tile of the back row to put its column there, or its own base to take it away. Rubble, water and paving go on any other tile."
        </li>
        <li>
          <b>"Ruin. "</b>
          "Choose Topple, and make up to {draft.most_moves} moves by the game's own rules. Size, height and columns can be changed only before the first move, and Start over takes you back there. The ground can be changed at any time, wherever there's no drum or base, so rubble can block a shortcut. Your draft is kept if you leave."
        </li>
        <li>
          <b>"Share. "</b>
          "Finish opens your ruin as a court, so long as a way is found to restore it. Copy link gives you its address to send to a friend. If the fewest moves can't be found, par is “at most” the moves that you took, and a friend may beat it."
        </li>
      </ol>
      <shortcuts.Sheet class="keys" commands={commands.workshop_commands}/>
    </div>
  </Panel>
}

view Lesson(title: Str, tiles: Str, shown: Str = "", children: view()) {
  ruin = notation.read_ruin(tiles) else panic("a lesson is misspelled")

  <figure>
    <svg viewBox="-80 -135 345 235" aria-hidden="true">
      for spot in ruin.spots() key spot.x {
        <g transform={camera.flat_at(camera.center(spot))}>
          <rect x="-48" y="-48" width="96" height="96" rx="5"/>
          if ruin.court.bases.get(spot) is some(stone) { <Base stone={stone}/> }
        </g>
      }
      for pose in poses.at_rest(ruin.court) key pose.drum { <DrumShape pose={pose}/> }
      if notation.read_move(shown) is some(move) { <Arc move={move}/> }
    </svg>
    <figcaption><h3>{title}</h3>children()</figcaption>
  </figure>
}

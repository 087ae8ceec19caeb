// The dialog that explains the idea and lists the keys.
import widgets/dialog
import widgets/shortcuts
import ../state/commands

pub view Help(on.close) {
  <dialog.Dialog class="help" aria-label="How it works" on.close={on.close()}>
    <h2 tabindex="-1" autofocus>"Why one cut is always enough"</h2>
    <p>
      "Hold a blade at any angle, and slide it until it halves the cats. One side will probably have too many dogs. Now turn it slowly, sliding as you go to keep the cats halved."
    </p>
    <p>
      "After half a turn the blade is back on the same line, but its sides have swapped, so the other side has too many dogs. Somewhere on the way they were even. That's the "
      <em>"ham sandwich theorem"</em>
      ", in two dimensions."
    </p>
    <p>
      "An odd crowd can't be split exactly, so the line passes through one of them. Those on the line are dealt out so that the two shares differ by at most one."
    </p>
    <h3>"Cut it yourself"</h3>
    <p>
      "Pick the Knife, and drag a line across the bright piece with a mouse or a finger. Drag either ring to move that end, which snaps to a dot that's near. A fair line leaves at most half of the cats, and half of the dogs, on each side, and you can keep it."
    </p>
    <p>
      "Looking along the arrow, the left half keeps the piece's tint and gets a spare cat, and the right gets a spare dog. Your cuts are gold and never move. If the dots make one unfair, it's set aside until it's fair again."
    </p>
    <h3>"Copy it onto squared paper"</h3>
    <p>
      "Snap to grid moves each dot to the nearest crossing of a grid whose lines are 40 units apart. If two dots want the same crossing, the nearer gets it, and the other takes the nearest that's free. Whole shows the grid while every dot is on a crossing, and Undo puts the dots back."
    </p>
    <h3>"Keys"</h3>
    <shortcuts.Sheet commands={commands.keys}/>
    <p class="hint">
      "With the focus on the map, N and P choose the next or previous dot, the arrows move it, Shift moves it further, and Delete removes it. C adds a cat, and D adds a dog. While the shards are apart or lined up, those keys just gather them, though Up and Down scroll a tall line-up."
    </p>
    <p class="hint">
      "With the knife out, those keys change no dot. The arrows lay a line and move one end, and N and P put that end on the next or previous dot of the piece. Space changes ends, and Enter keeps the cut."
    </p>
    <footer><button class="primary" on.click={on.close()}>"Close"</button></footer>
  </dialog.Dialog>
}

import widgets/dialog
import widgets/shortcuts
import ../commands
import ./dialogs

pub view HelpDialog() {
  <dialog.Dialog class="help-dialog" aria-label="How it works" on.close={dialogs.close()}>
    <h2 tabindex="-1" autofocus>"How it works"</h2>
    <p>
      "For each trait, the page finds the fewest changes along the tree's branches that could explain its column. Any state can change to any other, and an unknown cell fits whatever its relatives have."
    </p>
    <h3>"Reading the tree"</h3>
    <p>
      "Click a trait's name to trace it. A solid diamond is a change that every shortest history has, and a hollow one is in only some of them. An ancestor that could have had several states gets a slice for each. The slices aren't probabilities."
    </p>
    <p>
      "An orange count is higher than it would be on an ideal tree. If each of its cells has one state, then some state of that trait appears more than once."
    </p>
    <h3>"Painting"</h3>
    <p>
      "Click a cell, or drag down a column. With the keys, move by the arrows, and type a state's symbol or “?”. Your work stays in this browser."
    </p>
    <p>
      "To give a cell several states, turn on “Add to cell”, and paint or type another. That means “one of these”, so each history gives the species just one."
    </p>
    <shortcuts.Sheet commands={commands.all}/>
    <footer><button on.click={dialogs.close()}>"Close"</button></footer>
  </dialog.Dialog>
}

// The ways to take a study elsewhere.
import browser
import icons { Icon }
import widgets/menus
import widgets/toasts
import ../changes_csv
import ../rules/grid_csv
import ../rules/newick
import ../state/editor
import ../state/results
import ../wording

pub view ExportMenu() {
  <menus.Menu class="ghost" aria-label="Export">
    view label() {
      <Icon name={icons.download}/><span class="wide-only">"Export"</span>
    }
    <menus.MenuItem on.click={copy_tree()}>"Copy the tree as Newick"</menus.MenuItem>
    <menus.MenuItem on.click={download("{newick.write(editor.tree)}\n", ".nwk")}>
      "Download the tree"
    </menus.MenuItem>
    <menus.MenuItem on.click={download(grid_csv.write(editor.study), ".csv")}>
      "Download the grid as CSV"
    </menus.MenuItem>
    <menus.MenuItem
      on.click={download(changes_csv.write(editor.tree, results.columns), " changes.csv")}
    >
      "Download the changes as CSV"
    </menus.MenuItem>
  </menus.Menu>
}

action copy_tree() {
  skip if running

  if await Clipboard.write(newick.write(editor.tree)) {
    toasts.show("The tree was copied.", kind: :success)
  } else {
    toasts.show("This browser wouldn't copy the tree. You can download it instead.", kind: :error)
  }
}

fn download(text: Str, ending: Str) {
  Files.download(File([text], "{wording.study_name(editor.title)}{ending}"))
}

// Takes a tree in Newick or NEXUS, and says what it will do to the grid before it's used.
import ../rules/newick
import ../rules/nexus/blocks { is_nexus }
import ../rules/nexus/files { Contents }
import ../rules/studies { Study, Turnover }
import ../rules/trees { Tree }
import ../state/editor
import ../wording
import ./grid_preview { GridPreview }
import ./paste_dialog { Outcome, PasteDialog }

fn outcome_of(text: Str) -> Outcome<Contents> {
  if text.is_blank() { return :blank }
  if is_nexus(text) {
    return :read(files.read_tree(text) catch refusal { return :refused(refusal.message) })
  }

  :read(Contents { tree: newick.parse(text) catch mistake { return :mistaken(mistake) } })
}

pub view TreeDialog() {
  var text = ""
  live outcome = outcome_of(@text)

  <PasteDialog
    noun="tree"
    help="Write it in Newick format, where brackets group the closest relatives, or give a NEXUS file. Branch lengths and ancestors' labels are left out."
    label="Newick"
    placeholder="((Bat, Whale), (Eagle, Gecko));"
    text={edit @text}
    outcome={@outcome}
    on.use={use(value)}
  >
    view preview(contents) { <Preview contents={contents}/> }
    <button type="button" class="small" on.click={@text = newick.write(editor.tree)}>
      "Start from the open tree"
    </button>
  </PasteDialog>
}

fn use(contents: Contents) {
  if contents.grid is some(grid) {
    editor.replace_study(Study { ..Study.blank(contents.tree), columns: grid.columns })
  } else {
    editor.use_tree(contents.tree)
  }
}

view Preview(contents: Contents) {
  count = contents.tree.species().size
  report: Text = if contents.grid is none {
    consequences(contents.tree)
  } else {
    "{count} species. The tree and its matrix open as a new study, in place of this one."
  }

  <p class="alert">{([report] + contents.notes).join(" ")}</p>
  if contents.grid is some(grid) { <GridPreview reading={grid} species_count={count}/> }
}

fn consequences(tree: Tree) -> Text {
  var report = "{tree.species().size} species."
  Turnover { added, dropped } = editor.study.turnover(tree)
    else return "{report} None is in the study that's open, so this starts a new grid."
  if not added.is_empty() {
    report.add(" Added as unknown: {wording.group_name(added, ", ")}.")
  }

  if not dropped.is_empty() {
    report.add(" Removed from the grid: {wording.group_name(dropped, ", ")}.")
  }

  report
}

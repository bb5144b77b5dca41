// Takes a tree in Newick or NEXUS, and says what it will do to the grid before it's used.
import scan
import widgets/dialog
import ../rules/newick
import ../rules/nexus/blocks { is_nexus }
import ../rules/nexus/files { Contents }
import ../rules/studies { Study }
import ../rules/trees { Tree }
import ../state/editor
import ../wording
import ./dialogs
import ./grid_preview { GridPreview }
import ./paste_box { PasteBox }

type Reading = blank | read(Contents) | mistaken(scan.ParseError) | refused(Text)

const excerpt_length = 24

fn reading_of(text: Str) -> Reading {
  if text.is_blank() { return :blank }
  if is_nexus(text) {
    return :read(files.read_tree(text) catch refusal { return :refused(refusal.message) })
  }

  :read(Contents { tree: newick.parse(text) catch mistake { return :mistaken(mistake) } })
}

pub view TreeDialog() {
  var text = ""
  live reading = reading_of(@text)

  fn use_tree() {
    :read(contents) = @reading else return
    if contents.grid is some(grid) {
      editor.replace_study(Study { ..Study.blank(contents.tree), columns: grid.columns })
    } else {
      editor.use_tree(contents.tree)
    }

    dialogs.close()
  }

  <dialog.AlertDialog class="paste-dialog" aria-label="Paste a tree" on.close={dialogs.close()}>
    <form on.submit={use_tree()}>
      <h2>"Paste a tree"</h2>
      <p class="muted">
        "Write it in Newick format, where brackets group the closest relatives, or give a NEXUS file. Branch lengths and ancestors' labels are left out."
      </p>
      <PasteBox label="Newick" placeholder="((Bat, Whale), (Eagle, Gecko));" text={edit @text}>
        <button type="button" class="small" on.click={@text = newick.write(editor.study.tree)}>
          "Start from the open tree"
        </button>
      </PasteBox>
      <div class="preview" role="status">
        match @reading {
          :blank => {}
          :read(contents) => <Preview contents={contents}/>
          :mistaken(mistake) => <Mistake text={@text} mistake={mistake}/>
          :refused(message) => <p class="alert danger">{message}</p>
        }
      </div>
      <footer>
        <button type="button" on.click={dialogs.close()}>"Cancel"</button>
        <button class="primary" disabled={@reading is not :read(_)}>"Use this tree"</button>
      </footer>
    </form>
  </dialog.AlertDialog>
}

view Preview(contents: Contents) {
  count = contents.tree.species().size
  report: Text = if contents.grid is none {
    consequences(contents.tree)
  } else {
    "{count} species. The tree and its matrix open as a new study, in place of this one."
  }

  <p class="alert">{([report] + contents.notes).join(" ")}</p>
  if contents.grid is some(grid) { <GridPreview reading={grid} species_count={count}/> }
}

fn consequences(tree: Tree) -> Text {
  species = tree.species()
  staying = editor.study.matches(species)
  var report = "{species.size} species."
  if staying.is_empty() {
    return "{report} None is in the study that's open, so this starts a new grid."
  }

  added = species.filter(name => not staying.has(name))
  kept = staying.values()
  dropped = editor.species.filter(name => not kept.has(name))
  if not added.is_empty() {
    report.add(" Added as unknown: {wording.group_name(added, ", ")}.")
  }

  if not dropped.is_empty() {
    report.add(" Removed from the grid: {wording.group_name(dropped, ", ")}.")
  }

  report
}

// A tree is often one long line, so this quotes the place as well as numbering it.
view Mistake(text: Str, mistake: scan.ParseError) {
  line = text.lines().get(mistake.line - 1) else ""
  characters = line.chars.list().map(character => "{character}")
  at = min(mistake.column - 1, characters.size)

  <div class="alert danger">
    <div>
      <p>"Line {mistake.line}, column {mistake.column}: {mistake.message}"</p>
      <code>
        {characters[max(at - excerpt_length, 0)..at].join("")}
        <mark>{characters.get(at) else " "}</mark>
        {characters[min(at + 1, characters.size)..min(at + excerpt_length, characters.size)].join(
          ""
        )}
      </code>
    </div>
  </div>
}

// Takes a whole grid from a spreadsheet or NEXUS, and shows how it was understood before it's used.
import widgets/dialog
import ../rules/nexus/blocks { is_nexus }
import ../rules/nexus/files
import ../rules/readings { Reading }
import ../rules/spreadsheet
import ../rules/studies { Study }
import ../state/editor
import ./dialogs
import ./grid_preview { GridPreview }
import ./paste_box { PasteBox }

type Outcome = blank | read(Reading) | refused(Text)

fn outcome_of(text: Str) -> Outcome {
  if text.is_blank() { return :blank }
  reading = (if is_nexus(text) {
    files.read_grid(text, editor.study)
  } else {
    spreadsheet.read(text, editor.study)
  }) catch refusal {
    return :refused(refusal.message)
  }

  :read(reading)
}

pub view TableDialog() {
  var text = ""
  live outcome = outcome_of(@text)
  live sample =
    "Species, Wings, Color\n{editor.species[0]}, absent, green\n{editor.species[1]}, present, ?"

  fn use_table() {
    :read(reading) = @outcome else return
    editor.open(Study { ..editor.study, columns: reading.columns })
    dialogs.close()
  }

  <dialog.AlertDialog class="paste-dialog" aria-label="Paste a table" on.close={dialogs.close()}>
    <form on.submit={use_table()}>
      <h2>"Paste a table"</h2>
      <p class="muted">
        "Copy cells from a spreadsheet, or open a CSV or NEXUS file, to replace the grid. Put the traits' names along the top and the species down the left. A blank or “?” is unknown."
      </p>
      <PasteBox label="Table" placeholder={@sample} text={edit @text}/>
      <div class="preview" role="status">
        match @outcome {
          :blank => {}
          :read(reading) => <GridPreview reading={reading} species_count={editor.species.size}/>
          :refused(message) => <p class="alert danger">{message}</p>
        }
      </div>
      <footer>
        <button type="button" on.click={dialogs.close()}>"Cancel"</button>
        <button class="primary" disabled={@outcome is not :read(_)}>"Use this table"</button>
      </footer>
    </form>
  </dialog.AlertDialog>
}

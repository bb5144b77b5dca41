// Takes a whole grid from a spreadsheet or NEXUS, and shows how it was understood before it's used.
import ../rules/nexus/blocks { is_nexus }
import ../rules/nexus/files
import ../rules/readings { Reading }
import ../rules/spreadsheet
import ../rules/studies { Study }
import ../state/editor
import ./grid_preview { GridPreview }
import ./paste_dialog { Outcome, PasteDialog }

fn outcome_of(text: Str) -> Outcome<Reading> {
  if text.is_blank() { return :blank }
  reading = (if is_nexus(text) {
    files.read_grid(text, editor.study)
  } else {
    spreadsheet.read(text, editor.study)
  }) catch refusal {
    return :refused(refusal.message)
  }

  :read(reading)
}

pub view TableDialog() {
  var text = ""
  live outcome = outcome_of(@text)
  live sample =
    "Species, Wings, Color\n{editor.species[0]}, absent, green\n{editor.species[1]}, present, ?"

  <PasteDialog
    noun="table"
    help="Copy cells from a spreadsheet, or open a CSV or NEXUS file, to replace the grid. Put the traits' names along the top and the species down the left. A blank or “?” is unknown."
    label="Table"
    placeholder={@sample}
    text={edit @text}
    outcome={@outcome}
    on.use={editor.open(Study { ..editor.study, columns: value.columns })}
  >
    view preview(reading) {
      <GridPreview reading={reading} species_count={editor.species.size}/>
    }
  </PasteDialog>
}

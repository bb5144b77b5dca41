// Takes a whole grid from a spreadsheet, and shows how it was understood before it's used.
import widgets/dialog
import ../rules/spreadsheet { Reading }
import ../rules/studies { Study }
import ../state/editor
import ../wording
import ./dialogs
import ./paste_box { PasteBox }

type Outcome = blank | read(Reading) | refused(Text)

fn outcome_of(text: Str) -> Outcome {
  if text.is_blank() { return :blank }
  :read(spreadsheet.read(text, editor.study) catch refusal { return :refused(refusal.message) })
}

pub view TableDialog() {
  var text = ""
  live outcome = outcome_of(@text)
  live sample =
    "Species, Wings, Color\n{editor.species[0]}, absent, green\n{editor.species[1]}, present, ?"

  fn use_table() {
    :read(reading) = @outcome else return
    editor.open(Study { ..editor.study, columns: reading.columns })
    dialogs.close()
  }

  <dialog.AlertDialog class="paste-dialog" aria-label="Paste a table" on.close={dialogs.close()}>
    <form on.submit={use_table()}>
      <h2>"Paste a table"</h2>
      <p class="muted">
        "Copy cells from a spreadsheet, or open a CSV file, to replace the grid. Put the traits' names along the top and the species down the left. A blank or “?” is unknown."
      </p>
      <PasteBox label="Table" placeholder={@sample} text={edit @text}/>
      <div class="preview" role="status">
        match @outcome {
          :blank => {}
          :read(reading) => <Preview reading={reading}/>
          :refused(message) => <p class="alert danger">{message}</p>
        }
      </div>
      <footer>
        <button type="button" on.click={dialogs.close()}>"Cancel"</button>
        <button class="primary" disabled={@outcome is not :read(_)}>"Use this table"</button>
      </footer>
    </form>
  </dialog.AlertDialog>
}

view Preview(reading: Reading) {
  <p
    class="alert"
    class.warning={not reading.strangers.is_empty() or not reading.missing.is_empty()}
  >
    {consequences(reading)}
  </p>
  if several_states(reading) is some(report) { <p class="alert">{report}</p> }
  for warning in warnings(reading) { <p class="alert warning">{warning}</p> }
  <ul>
    for column in reading.columns key column.name {
      <li><strong>{column.name}</strong>": {column.states.join(", ")}"</li>
    }
  </ul>
}

fn consequences(reading: Reading) -> Text {
  matched = editor.species.size - reading.missing.size
  var report = "{reading.columns.size.with_noun("trait", "traits")} for {matched} species."
  if not reading.strangers.is_empty() {
    report.add(" Left out, as not in the tree: {wording.group_name(reading.strangers, ", ")}.")
  }

  if not reading.missing.is_empty() {
    report.add(" Unknown, as not in the table: {wording.group_name(reading.missing, ", ")}.")
  }

  report
}

fn several_states(reading: Reading) -> Text? {
  count = reading.columns.sum(column => column.cells.count((_, cell) => cell.is_several()))
  if count == 0 { return none }
  having =
    reading.columns.filter(column => column.has_cell_of_several()).map(column => "“{column.name}”")
  "{count.with_noun("cell has", "cells have")} several states, in {first_three(having)}."
}

// The table can't settle whether these states were read as they were meant.
fn warnings(reading: Reading) -> List<Text> {
  var found = List<Text>()
  joined = reading.case_clashes.map(
    clash => "“{clash.column}” ({clash.groups.map(group => group.join(", ")).join("; ")})"
  )
  if not joined.is_empty() {
    found.push(
      "Spellings that differ only in case were joined into one state in {first_three(joined)}. Rename them if they're different states."
    )
  }

  coded = reading.columns.filter(column => column.has_base_codes()).map(column => "“{column.name}”")
  if not coded.is_empty() {
    found.push(
      "N, R and Y are counted as states in {first_three(coded)}. Write “?” for an uncertain base."
    )
  }

  found
}

fn first_three(items: [Text]) -> Text {
  if items.size <= 3 { return wording.listed(items, "and") }
  "{items[..3].join(", ")} and {items.size - 3} more"
}

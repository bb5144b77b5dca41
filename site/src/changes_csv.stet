// Writes the list of changes as CSV, in the page's own words.
import csv
import ./rules/change_list { Certainty }
import ./rules/traits { Trait }
import ./rules/trees { Tree }
import ./wording

pub fn write(tree: Tree, columns: [Trait]) -> Text {
  branches = List.filled_by(tree.size(), node => marked(wording.branch_name(tree, node)))
  headings = columns.map(column => marked(column.name))
  states = columns.map(column => column.states.map(state => marked(state)))

  var writer = csv.Writer.for_programs(',')
  writer.write_row(["Branch", "Trait", "From", "To", "Certainty"])
  for row in change_list.rows_for(tree, columns) {
    (from, to) = (states[row.position][row.from], states[row.position][row.to])
    writer.write_row([
      branches[row.node],
      headings[row.position],
      from,
      to,
      in_words(row.certainty),
    ])
  }

  // Excel needs this mark to read the file as UTF-8.
  "\u{feff}{writer.take_text()}"
}

// Marks a name as a writer for people does, so that a spreadsheet can't run it as a formula. That
// writer would also mark the common states + and -, which are no formulas.
fn marked(name: Str) -> Text {
  if name is "+" | "-" { return name }

  // The name goes second, since a reader drops a byte-order mark from the very start.
  var writer = csv.Writer.for_people(',')
  writer.write_row(["name", name])
  rows = csv.rows(writer.take_text(), ',') catch e { panic("it was just written: {e}") }
  rows[0][1]
}

table in_words(certainty: Certainty) -> Text {
  :in_all      => "in all histories"
  :states_vary => "in all histories but the states vary"
  :in_some     => "in some histories"
}

// Writes the grid as CSV, so that it can be pasted back as a table with the same cells.
import csv
import ./names
import ./spellings { means_unknown, state_key }
import ./studies { Study }
import ./traits { Trait }

pub fn write(study: Study) -> Text {
  var writer = csv.Writer.for_people(',')
  writer.write_row(["Species"] + study.columns.map(column => column.name))
  species = study.tree.species()
  columns = study.columns.map(column => cells_of(column, species))
  for row, name in species { writer.write_row([name] + columns.map(cells => cells[row])) }

  // The writer doesn't quote a bar. One cell in quotes keeps the table from being split at those.
  var text = writer.take_text()
  has_bar = study.columns.any(column => column.name.has('|'))
  if has_bar and text.strip_prefix("Species") is some(rest) { text = `"Species"` + rest }

  // Excel needs this mark to read the file as UTF-8.
  "\u{feff}{text}"
}

// A state that would be misread goes in brackets. This column may make it unknown, as "-" is when
// no species has "+", or join it to another, as with 1 and 1.0.
fn cells_of(column: Trait, species: [Text]) -> List<Text> {
  cells = species.map(name => column.cell_of(name))
  kinds = Set.of(cells).into_list().filter(cell => not cell.is_empty())
  painted = kinds.flat_map(cell => cell.list()).map(state => column.states[state])
  var words: List<Text> = column.states
  for state, name in column.states {
    is_misread = means_unknown(name, painted)
      or column.states[..state].any(
        earlier => painted.has(earlier) and state_key(earlier) == state_key(name)
      )
    if is_misread { words[state] = bracketed(name, words) }
  }

  spelled =
    Map.of(kinds, cell => (cell, spellings.cell_for(cell.list().map(state => words[state]))))
  cells.map(cell => spelled.get(cell) else "?")
}

// Adds as many brackets as it takes to differ from the names that are taken.
fn bracketed(name: Str, taken: [Text]) -> Text {
  var spelling = "[{name}]"
  while taken.any(other => names.key_of(other) == names.key_of(spelling)) {
    spelling = "[{spelling}]"
  }

  spelling
}

// Reads and writes the grid as a table, with a row for each species and a column for each trait.
import csv
import unicode
import ./names
import ./spellings { looks_like_list, means_unknown, names_among, state_key }
import ./splitting
import ./state_sets { StateSet, max_states }
import ./studies { Study, max_traits }
import ./traits { Trait }

pub data Refusal { message: Text }

// Each of `groups` has spellings in this column that differ only in case, and so are one state.
pub data CaseClash { column: Text, groups: List<List<Text>> }

// `strangers` are the table's species that aren't in the tree, and `missing` are the tree's that
// aren't in the table. `notes` say what else the source had that isn't used.
pub data Reading {
  columns: List<Trait>,
  strangers: List<Text>,
  missing: List<Text>,
  case_clashes: List<CaseClash> = [],
  notes: List<Text> = [],
}

// `listed` has the species of the source's rows, as it spells them.
pub fn Reading.new(take columns: List<Trait>, listed: [Text], study: Study) -> Reading {
  in_tree = study.matches(listed)
  found = in_tree.values()
  Reading {
    columns,
    strangers: listed.filter(name => not in_tree.has(name)),
    missing: study.tree.species().filter(name => not found.has(name)),
  }
}

pub fn too_many_states(heading: Str, count: Size) -> Refusal {
  Refusal { message: "“{heading}” has {count} states, and a trait can have up to {max_states}." }
}

// The first of each pair means that a feature is absent, so it's given the quiet color.
const opposites: List<(Text, Text)> = [
  ("absent", "present"), ("no", "yes"), ("n", "y"), ("false", "true"), ("-", "+"), ("0", "1"),
  ("none", "some"),
]

pub fn read(text: Str, study: Study) -> Reading fails Refusal {
  rows = rows_of(text)
  header = rows.first() else fail Refusal { message: "The table is empty." }
  body = rows[1..]
  if shape_problem(header, body) is some(message) { fail Refusal { message } }

  listed = body.map(row => row[0])
  in_tree = study.matches(listed)
  if in_tree.is_empty() {
    fail Refusal { message: "No species in the first column is in the tree. Paste the tree first." }
  }

  used = body.filter(row => in_tree.has(row[0]))
  species = used.map(row => in_tree.get(row[0]) else panic("it was just found"))
  var columns = List<Trait>(), case_clashes = List<CaseClash>()
  for position in 1..header.size {
    cells: List<Text> = used.map(row => row.get(position) else "")
    meanings = spellings.known_cells(cells) catch unclear {
      fail unclear_list(header[position], used[unclear.row][0], cells[unclear.row])
    }

    columns.push(read_column(header[position], species, cells, meanings))
    groups = differing_in_case(names_among(meanings))
    if not groups.is_empty() {
      case_clashes.push(CaseClash { column: header[position], groups })
    }
  }

  Reading { ..Reading(columns, listed, study), case_clashes }
}

// The rows that have anything in them, without the empty cells at their ends.
fn rows_of(text: Str) -> List<List<Text>> fails Refusal {
  var rows = splitting.rows(text) catch e {
    fail Refusal { message: "The table can't be read: {e}." }
  }

  for edit row in rows {
    row = row.map(cell => names.tidy(csv.unescape_formula(cell)))
    while row.last() == "" { _ = row.pop() }
  }

  rows.filter(row => not row.is_empty())
}

fn shape_problem(header: [Text], body: [List<Text>]) -> Text? {
  if header.size < 2 {
    return "The first row needs a heading for the species, and then the traits' names."
  }

  if header.size - 1 > max_traits { return "This page takes up to {max_traits} traits." }
  if header[1..].has("") { return "A column has no name in the first row." }
  if names.first_repeat(header[1..]) is some(name) { return "Two columns are called “{name}”." }
  if body.is_empty() { return "There are no species under the first row." }
  if body.any(row => row[0].is_empty()) { return "A row has no species in its first column." }
  if names.first_repeat(body.map(row => row[0])) is some(name) { return "“{name}” has two rows." }
  long_row = try body.first_where(row => row.size > header.size)
  "The row for “{long_row[0]}” has more cells than the first row."
}

// `species` is as the table spells it.
fn unclear_list(heading: Str, species: Str, cell: Str) -> Refusal {
  Refusal {
    message: "“{heading}” has a cell with several states, “{cell}”, for “{species}”. Join them by “/”, or write “?”.",
  }
}

// `species` has each row's name in the tree.
fn read_column(name: Str, species: [Text], cells: [Text], meanings: Map<Text, List<Text>>) -> Trait
    fails Refusal {
  states = states_among(names_among(meanings))
  if states.size > max_states { fail too_many_states(name, states.size) }

  var column = Trait(name, with_at_least_two(states))
  keys = column.states.map(state => state_key(state))
  var sets = Map<Text, StateSet>()
  for cell, listed in meanings {
    sets[cell] = StateSet.of(
      listed.map(word => keys.find(state_key(word)) else panic("it's one of the states"))
    )
  }

  for row, cell in cells {
    if sets.get(cell) is some(set) { column.set_cell(species[row], set) }
  }

  column
}

// An accent that's typed as one character or as two makes no difference in case.
fn differing_in_case(words: [Text]) -> List<List<Text>> {
  var groups = Map<Text, Set<Text>>()
  for word in words {
    groups.get_or_insert(unicode.name_key(word), Set()).add(unicode.nfc(word))
  }

  groups.values().filter(group => group.size > 1).map(group => group.into_list())
}

// A column's states, once each however they're spelled. Codes are sorted, and words stay in the
// order they came, after any that means "absent".
fn states_among(words: [Text]) -> List<Text> {
  var by_key = Map<Text, Text>()
  for word in words { _ = by_key.get_or_insert(state_key(word), word) }

  var states = by_key.values()
  if states.all(state => state.size == 1) { states.sort() }
  states.sorted_by(state => not opposites.any(pair => pair.0 == state.lower_ascii()))
}

// A column in which every species is alike still needs a second state to paint with.
fn with_at_least_two(states: [Text]) -> List<Text> {
  if states.is_empty() { return ["absent", "present"] }
  [only] = states else return states
  for (absent, present) in opposites {
    if only.lower_ascii() == absent { return [only, present] }
    if only.lower_ascii() == present { return [absent, only] }
  }

  // After "not", a name such as "or less" would read as a list.
  [only, if looks_like_list("not {only}") { "other" } else { "not {only}" }]
}

pub fn write(study: Study) -> Text {
  var writer = csv.Writer.for_people(',')
  writer.write_row(["Species"] + study.columns.map(column => column.name))
  species = study.tree.species()
  columns = study.columns.map(column => cells_of(column, species))
  for row, name in species { writer.write_row([name] + columns.map(cells => cells[row])) }

  // The writer doesn't quote a bar. One cell in quotes keeps the table from being split at those.
  var text = writer.take_text()
  has_bar = study.columns.any(column => column.name.has('|'))
  if has_bar and text.strip_prefix("Species") is some(rest) { text = `"Species"` + rest }

  // Excel needs this mark to read the file as UTF-8.
  "\u{feff}{text}"
}

// A state that would be misread goes in brackets. This column may make it unknown, as "-" is when
// no species has "+", or join it to another, as with 1 and 1.0.
fn cells_of(column: Trait, species: [Text]) -> List<Text> {
  cells = species.map(name => column.cell_of(name))
  kinds = Set.of(cells).into_list().filter(cell => not cell.is_empty())
  painted = kinds.flat_map(cell => cell.list()).map(state => column.states[state])
  var words: List<Text> = column.states
  for state, name in column.states {
    is_misread = means_unknown(name, painted)
      or column.states[..state].any(
        earlier => painted.has(earlier) and state_key(earlier) == state_key(name)
      )
    if is_misread { words[state] = bracketed(name, words) }
  }

  spelled =
    Map.of(kinds, cell => (cell, spellings.cell_for(cell.list().map(state => words[state]))))
  cells.map(cell => spelled.get(cell) else "?")
}

// Adds as many brackets as it takes to differ from the names that are taken.
fn bracketed(name: Str, taken: [Text]) -> Text {
  var spelling = "[{name}]"
  while taken.any(other => names.key_of(other) == names.key_of(spelling)) {
    spelling = "[{spelling}]"
  }

  spelling
}

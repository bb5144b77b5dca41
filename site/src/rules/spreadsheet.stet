// Reads the grid from a table, with a row for each species and a column for each trait.
import unicode
import ./names
import ./readings { CaseClash, Reading, Refusal, too_many_states }
import ./spellings { looks_like_list, names_among, state_key }
import ./splitting { rows_of }
import ./state_sets { StateSet, max_states }
import ./studies { Study, max_traits }
import ./traits { Trait }

// The first of each pair means that a feature is absent, so it's given the quiet color.
const opposites: List<(Text, Text)> = [
  ("absent", "present"), ("no", "yes"), ("n", "y"), ("false", "true"), ("-", "+"), ("0", "1"),
  ("none", "some"),
]

pub fn read(text: Str, study: Study) -> Reading fails Refusal {
  rows = rows_of(text)
  header = rows.first() else fail Refusal { message: "The table is empty." }
  body = rows[1..]
  if shape_problem(header, body) is some(message) { fail Refusal { message } }

  listed = body.map(row => row[0])
  in_tree = study.matches(listed)
  if in_tree.is_empty() {
    fail Refusal { message: "No species in the first column is in the tree. Paste the tree first." }
  }

  used = body.filter(row => in_tree.has(row[0]))
  species = used.map(row => in_tree.get(row[0]) else panic("it was just found"))
  var columns = List<Trait>(), case_clashes = List<CaseClash>()
  for position in 1..header.size {
    cells: List<Text> = used.map(row => row.get(position) else "")
    meanings = spellings.known_cells(cells) catch unclear {
      fail unclear_list(header[position], used[unclear.row][0], cells[unclear.row])
    }

    columns.push(read_column(header[position], species, cells, meanings))
    groups = differing_in_case(names_among(meanings))
    if not groups.is_empty() {
      case_clashes.push(CaseClash { column: header[position], groups })
    }
  }

  Reading { ..Reading(columns, listed, study), case_clashes }
}

fn shape_problem(header: [Text], body: [List<Text>]) -> Text? {
  if header.size < 2 {
    return "The first row needs a heading for the species, and then the traits' names."
  }

  if header.size - 1 > max_traits { return "This page takes up to {max_traits} traits." }
  if header[1..].has("") { return "A column has no name in the first row." }
  if names.first_repeat(header[1..]) is some(name) { return "Two columns are called “{name}”." }
  if body.is_empty() { return "There are no species under the first row." }
  if body.any(row => row[0].is_empty()) { return "A row has no species in its first column." }
  if names.first_repeat(body.map(row => row[0])) is some(name) { return "“{name}” has two rows." }
  long_row = try body.first_where(row => row.size > header.size)
  "The row for “{long_row[0]}” has more cells than the first row."
}

// `species` is as the table spells it.
fn unclear_list(heading: Str, species: Str, cell: Str) -> Refusal {
  Refusal {
    message: "“{heading}” has a cell with several states, “{cell}”, for “{species}”. Join them by “/”, or write “?”.",
  }
}

// `species` has each row's name in the tree.
fn read_column(name: Str, species: [Text], cells: [Text], meanings: Map<Text, List<Text>>) -> Trait
    fails Refusal {
  states = states_among(names_among(meanings))
  if states.size > max_states { fail too_many_states(name, states.size) }

  var column = Trait(name, with_at_least_two(states))
  keys = column.states.map(state => state_key(state))
  var sets = Map<Text, StateSet>()
  for cell, listed in meanings {
    sets[cell] = StateSet.of(
      listed.map(word => keys.find(state_key(word)) else panic("it's one of the states"))
    )
  }

  for row, cell in cells {
    if sets.get(cell) is some(set) { column.set_cell(species[row], set) }
  }

  column
}

// An accent that's typed as one character or as two makes no difference in case.
fn differing_in_case(words: [Text]) -> List<List<Text>> {
  var groups = Map<Text, Set<Text>>()
  for word in words {
    groups.get_or_insert(unicode.name_key(word), Set()).add(unicode.nfc(word))
  }

  groups.values().filter(group => group.size > 1).map(group => group.into_list())
}

// A column's states, once each however they're spelled. Codes are sorted, and words stay in the
// order they came, after any that means "absent".
fn states_among(words: [Text]) -> List<Text> {
  var by_key = Map<Text, Text>()
  for word in words { _ = by_key.get_or_insert(state_key(word), word) }

  var states = by_key.values()
  if states.all(state => state.size == 1) { states.sort() }
  states.sorted_by(state => not opposites.any(pair => pair.0 == state.lower_ascii()))
}

// A column in which every species is alike still needs a second state to paint with.
fn with_at_least_two(states: [Text]) -> List<Text> {
  if states.is_empty() { return ["absent", "present"] }
  [only] = states else return states
  for (absent, present) in opposites {
    if only.lower_ascii() == absent { return [only, present] }
    if only.lower_ascii() == present { return [absent, only] }
  }

  // After "not", a name such as "or less" would read as a list.
  [only, if looks_like_list("not {only}") { "other" } else { "not {only}" }]
}

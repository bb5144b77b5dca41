import ./drafts { Draft }
import ./helpers {
  AnyCell, likeness, pasted_back, six_species, sorted_cells, species_name, study_of, study_with,
  trait_with,
}
import ./parsimony
import ./splitting { rows_of }
import ./state_sets { State, StateSet, max_states }
import ./table_samples {
  Listing, Number, Pieces, marked_name, pick, reading_of, separators, single_names, traits_in,
}

test "a written grid reads back with the same cells" (cells: [AnyCell; 4]) {
  var column = trait_with(cells)
  column.name = `=Tail, "long"`
  original = study_with(column, newick: "((A,B),(C,D))")
  again = pasted_back(original)[0]
  expect again.name == column.name
  expect sorted_cells(original, again) == sorted_cells(original, column)
}

test "an export joins states by “or”, and marks a name that's spelled like a list" {
  var column = Trait("X", ["N", "A", "absent or reduced", "red, brown", `{AG}`])
  cells: List<List<State>> = [[0, 1], [2], [1, 2], [3], [3, 4], []]
  for row, states in cells { column.set_cell(species_name(row), StateSet.of(states)) }
  study = study_with(column)
  expect rows_of(write(study))[1..].map(row => row[1]) == [
    "N or A",
    "`absent or reduced`",
    "A or `absent or reduced`",
    "red, brown",
    "`red, brown` or `\{AG}`",
    "?",
  ]
  expect pasted_back(study) == [column]
}

test "an export's first heading is in quotes just if a trait's name has a bar" {
  for (name, headings) in [("X|Y", `"Species",X|Y,Z`), ("X", "Species,X,Z")] {
    columns = [Trait(name, ["0", "1"]), Trait("Z", ["0", "1"])]
    expect write(Study { ..study_of(six_species), columns }).starts_with("\u{feff}{headings}\r\n")
  }
}

test "an export brackets a second spelling of a number only if some species has the first" {
  var study = study_with(Trait("X", ["1", "1.0"]))
  study.columns[0].paint("A", 1)
  expect rows_of(write(study))[1] == ["A", "1.0"]
  study.columns[0].paint("B", 0)
  expect rows_of(write(study))[1..3] == [["A", "[1.0]"], ["B", "1"]]
}

test "an exported “-” is still known when no species has “+”" {
  var column = Trait("Spines", ["-", "+", "weak"])
  for (species, state) in [("A", 0), ("B", 2), ("C", 0), ("D", 2)] {
    column.paint(species, State(state))
  }

  original = study_with(column, newick: "((A,B),(C,D))")
  again = pasted_back(original)[0]
  expect again.cells.size == 4 and parsimony.fewest_changes(original.tree, again) == 2
}

// What some of these mean depends on which of the others are in their column.
const touchy_names: List<Text> = ["-", "+", "N", "A", "[-]", "[[-]]", "x"]

test "whichever states are painted, an exported grid is pasted back with the same cells" {
  // Each name is left out, or is a state that no species has, or is one species' state.
  for number in 0..3.pow(touchy_names.size) {
    places = List.filled_by(touchy_names.size, place => place)
    uses = places.map(place => number / 3.pow(place) % 3)
    states = places.filter(place => uses[place] > 0).map(place => touchy_names[place])
    if states.size < 2 { continue }
    var column = Trait("X", states)
    if Draft.of(column).problem([]) is not none { continue }
    for row, name in touchy_names {
      if uses[row] == 2 { column.paint(species_name(row), states.find(name)) }
    }

    original = study_with(column, newick: "(A,B,C,D,E,F,G)")
    expect likeness(original, pasted_back(original)[0]) == likeness(original, column)
  }
}

// An earlier save may have any of these as states, though the editor wouldn't take them now.
const saved_names: List<Text> = ["-", "–", "—", "[–]", "+", "NaN", "N.A.", "N", "U", "#N/A", "u"]

test "whichever states a saved trait has, its export is pasted back with the same cells" {
  for number in 0..2.pow(saved_names.size) {
    states = saved_names.filter(name => number / 2.pow(saved_names.find(name) else 0) % 2 == 1)
    if not 2 <= states.size <= max_states { continue }
    var column = Trait("X", states)
    for state in 0..states.size { column.paint(species_name(state), state) }
    column.set_cell("I", StateSet.of([0, states.size - 1]))

    original = study_with(column, newick: "(A,B,C,D,E,F,G,H,I)")
    expect likeness(original, pasted_back(original)[0]) == likeness(original, column)
  }
}

test "a trait whose states are spellings of one number is pasted back with the same cells" (
  given: [Number; 3],
  shift: u8,
  cells: [AnyCell; 6],
) {
  var draft = Draft.of(trait_with(cells))
  for state, edit entry in draft.states { entry.name = given[state].text(shift) }
  if Set.of(draft.states.map(entry => entry.name)).size < 3 { return }
  expect draft.problem([]) is none
  column = draft.applied_to(trait_with(cells))
  study = study_with(column)
  expect likeness(study, pasted_back(study)[0]) == likeness(study, column)
}

test "the trait editor takes every way of listing as a name, and its export is one state" (
  listing: Listing,
) {
  var column = Trait("X", ["x", listing.cell()])
  expect Draft.of(column).problem([]) is none
  column.paint("A", 0)
  column.paint("B", 1)
  study = study_with(column)
  expect likeness(study, pasted_back(study)[0]) == likeness(study, column)
}

// With its second state painted too, since the page makes that one up if the table has no other.
test "any trait that a table gives can be saved in the editor, exported and pasted back" {
  name = single_names[each(0..single_names.size)]
  var study = study_with(reading_of([name]).columns[0])
  expect study.columns[0].states.has(name) and Draft.of(study.columns[0]).problem([]) is none
  study.columns[0].paint("B", 0)
  study.columns[0].paint("C", 1)
  expect pasted_back(study)[0].states.sorted() == study.columns[0].states.sorted()
}

const pieces: List<Text> = [
  "0",
  "1",
  "a",
  "or",
  " ",
  "/",
  "&",
  "|",
  "+",
  "-",
  "[",
  "]",
  "(",
  ",",
  ")",
  " or ",
  "`",
  "A",
  "N",
  "?",
  "'",
  "\"",
  `{`,
  `}`,
]

test "whatever the editor calls three states, their cells are exported and pasted back" (
  chosen: [Pieces; 3],
  cells: [AnyCell; 6],
) {
  var draft = Draft.of(trait_with(cells))
  for state, edit entry in draft.states {
    entry.name = chosen[state].map(number => pick(pieces, number)).join("")
      + if chosen[state].is_empty() { "x{state}" } else { "" }
  }

  if draft.problem([]) is not none { return }
  column = draft.applied_to(trait_with(cells))
  study = study_with(column)
  again = pasted_back(study)[0]
  expect likeness(study, again) == likeness(study, column)

  // Only these two are renamed, where they'd be unknown.
  if not column.states.any(name => name is "-" | "N") {
    expect sorted_cells(study, again) == sorted_cells(study, column)
  }
}

test "any name of up to three pieces is pasted back, alone and on either side of another" {
  set_time_limit(120s)

  choices = pieces + [""]
  for number in 0..choices.size.pow(3) {
    name = names.tidy(
      [1, choices.size, choices.size.pow(2)]
        .map(unit => choices[number / unit % choices.size])
        .join("")
    )
    if spellings.is_always_unknown(name) { continue }
    cases: List<List<Text>> = [[name], [name, "1"], ["1", name], [name, name, name]]
    for states in cases {
      expect spellings.names_in(spellings.cell_for(states)) == states
    }
  }
}

test "names with separators, quotes and formulas are exported and pasted back" (
  species: Pieces,
  heading: Pieces,
  state: Pieces,
) {
  name = marked_name(species) + "z"
  var column = Trait(marked_name(heading), ["x", marked_name(state)])
  if Draft.of(column).problem([]) is not none { return }
  column.paint(name, 1)
  column.paint("B", 0)
  original = study_with(column, newick: "('{name.replace("'", "''")}',B)")

  again = pasted_back(original)[0]
  expect again.name == column.name and again.states.sorted() == column.states.sorted()
  expect again.state_of(name).map(known => again.states[known]) == column.states[1]
}

test "an export whose names have semicolons is pasted back" {
  var column = Trait("Skin; color", ["red; dull", "blue; bright"])
  for row in 0..6 {
    column.paint(species_name(row), if row < 2 { 0 } else { 1 })
  }

  expect traits_in(write(study_with(column))) == [
    "Skin; color (red; dull, blue; bright):{" red; dull".repeat(2)}{" blue; bright".repeat(4)}: 1",
  ]
}

test "an export is pasted back with bars in its headings and in every species" {
  var column = Trait("COI|site|12", ["A", "G"])
  column.paint("gi|1", 0)
  column.paint("gi|2", 1)
  study = study_with(column, newick: "('gi|1','gi|2')")
  expect pasted_back(study) == [column]
}

// The same mark is in every row, as it has to be to mislead a guess at the separator.
fn punctuated(start: Str, mark: u8, chosen: Pieces) -> Text {
  names.tidy("{start}{pick(separators, mark)}z{marked_name(chosen)}")
}

test "an export is pasted back however much of its punctuation looks like separators" (
  mark: u8,
  repeats: u8,
  chosen: [Pieces; 5],
  are_states_plain: Bool,
) {
  species = [punctuated("A", mark, chosen[0]), punctuated("B", mark, chosen[1])]
  heading = punctuated("X", mark, chosen[2]) + punctuated("", mark, []).repeat(Int(repeats % 4))
  states = [punctuated("p", mark, chosen[3]), punctuated("q", mark, chosen[4])]
  var column = Trait(heading, if are_states_plain { ["p", "q"] } else { states })
  for row, name in species { column.paint(name, State(row)) }
  newick = "({species.map(name => "'{name.replace("'", "''")}'").join(",")})"
  study = study_with(column, newick: newick)
  expect pasted_back(study) == [column]
}

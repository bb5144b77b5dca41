import csv
import ./drafts { Draft }
import ./grid_csv { write }
import ./helpers {
  AnyCell, described, likeness, pasted_back, six_species, sorted_cells, species_name, study_of,
  study_with, table_with, trait_with,
}
import ./parsimony
import ./state_sets { State }

// Each trait of a table, or else why it's refused.
fn traits_in(text: Str, newick: Str = six_species) -> List<Text> {
  study = study_of(newick)
  reading = read(text, study) catch e { return [e.message] }
  reading.columns.map(column => described(study.tree, column))
}

fn refusal(text: Str, newick: Str = six_species) -> Text? {
  _ = read(text, study_of(newick)) catch e { return e.message }
  none
}

// How a table of one trait is read, with these cells from A downward.
fn reading_of(cells: [Text]) -> Reading {
  read(table_with(cells), study_of(six_species)) catch e { panic("{e.message}") }
}

const with_turtle = "(A,(B,(C,Sea_turtle)))"

test "rows are matched by name, in any order and with any usual separator" {
  separator = each(",", "\t", ";")
  text =
    "Species,Wings,Legs\nsea_turtle,No,4\n\nB,Yes,2\nMoth,yes,6\nA, no ,\n".replace(",", separator)
  expect traits_in(text, newick: with_turtle)
    == ["Wings (No, Yes): No Yes ? No: 1", "Legs (2, 4): ? 2 ? 4: 1"]
  reading = read(text, study_of(with_turtle))
  expect reading.strangers == ["Moth"] and reading.missing == ["C"]
  expect reading.columns[1].states == ["2", "4"]
}

test "the ways to write unknown aren't states" {
  expect traits_in(",x\nA,?\nB,NA\nC,-\nSea turtle\n", newick: with_turtle)
    == ["x (absent, present): ? ? ? ?: 0"]
  expect traits_in(",x\nA,G\nB,N\nC,-\nSea turtle,A", newick: with_turtle)
    == ["x (A, G): G ? ? A: 1"]
  expect traits_in(",x\nA,+\nB,-\nC,?", newick: with_turtle) == ["x (-, +): + - ? ?: 1"]
  expect traits_in(",x\nA,Y\nB,N", newick: with_turtle) == ["x (N, Y): Y N ? ?: 1"]
}

test "N is still unknown in a column of DNA that also has NA" {
  expect traits_in(",x\nA,G\nB,N\nC,NA\nSea turtle,A", newick: with_turtle)
    == ["x (A, G): G ? ? A: 1"]
}

test "a state is the same with an underscore or a no-break space between its words" {
  expect traits_in(
    ",x\nA,dark red\nB,dark_red\nC,dark\u{a0}red\nSea turtle,blue",
    newick: with_turtle,
  ) == ["x (dark red, blue): dark red dark red dark red blue: 1"]
}

test "a species is found with a no-break space between its words" {
  expect read(",x\nA,0\nSea\u{a0}turtle,1", study_of(with_turtle)).strangers.is_empty()
}

test "a column with one state gets a second" {
  expect traits_in(",x\nA,present", newick: with_turtle)
    == ["x (absent, present): present ? ? ?: 0"]
  expect traits_in(",x\nA,red", newick: with_turtle) == ["x (red, not red): red ? ? ?: 0"]
  for (cell, states) in [
    ("or less", ["or less", "other"]),
    ("YES", ["no", "YES"]),
    ("none", ["none", "some"]),
  ] {
    expect reading_of(List.filled(6, Text(cell))).columns[0].states
      == states.map(state => Text(state))
  }
}

test "a table that would be misread is refused" {
  expect refusal("\n") == "The table is empty."
  expect refusal("A\nB")
    == "The first row needs a heading for the species, and then the traits' names."
  expect refusal("s,x") == "There are no species under the first row."
  expect refusal("s,,y\nA,0,1") == "A column has no name in the first row."
  expect refusal("s,x,X\nA,0,1") == "Two columns are called “X”."
  expect refusal("s,x\nA,0\na,1") == "“a” has two rows."
  expect refusal("s,x\nA,0\n,1") == "A row has no species in its first column."
  expect refusal("s,x\nB,1\nA,0,1") == "The row for “A” has more cells than the first row."
  expect refusal("s,x\nMoth,0")
    == "No species in the first column is in the tree. Paste the tree first."
  expect refusal("s,x\nA,0+1")
    == "“x” has a cell with several states, “0+1”, for “A”. Join them by “/”, or write “?”."
  expect refusal("s{List.filled_by(201, n => ",t{n}").join("")}\nA")
    == "This page takes up to 200 traits."
}

test "a trait can't have more states than there are colors" {
  nine = List.filled_by(9, n => "s{n}")
  table_text = "s,x\n" + nine.map(name => "{name},{name}").join("\n")
  expect refusal(table_text, newick: "({nine.join(",")})")
    == "“x” has 9 states, and a trait can have up to 8."
}

test "a written grid reads back with the same cells" (cells: [AnyCell; 4]) {
  var column = trait_with(cells)
  column.name = `=Tail, "long"`
  original = study_with(column, newick: "((A,B),(C,D))")
  again = pasted_back(original)[0]
  expect again.name == column.name
  expect sorted_cells(original, again) == sorted_cells(original, column)
}

test "an exported “-” is still known when no species has “+”" {
  var column = Trait("Spines", ["-", "+", "weak"])
  for (species, state) in [("A", 0), ("B", 2), ("C", 0), ("D", 2)] {
    column.paint(species, State(state))
  }

  original = study_with(column, newick: "((A,B),(C,D))")
  again = pasted_back(original)[0]
  expect again.cells.size == 4 and parsimony.fewest_changes(original.tree, again) == 2
}

test "any text is either refused or read" (header: Text, first: Text, second: Text) {
  reading = read("s,{header}\nA,{first}\nB,{second}", study_of(with_turtle)) catch _ { return }
  expect not reading.columns.is_empty()
}

// Whether N and "-" are unknown depends on the rest of their column.
const codes: List<Text> = ["A", "g", "T", "N", "n", "-", "+", "Y"]

const unknowns: List<Text> = [
  "", "?", "NA", "na", "N/A", "n/a", "unknown", "Unknown", "NaN", "NAN", "#N/A", "#n/a", "N.A.",
  "n.a.",
]

test "a column is read alike however its unknown cells are spelled" {
  for spelling in unknowns {
    for number in 0..codes.size.pow(3) {
      known = [1, codes.size, codes.size.pow(2)].map(unit => codes[number / unit % codes.size])
      expect reading_of(known + [spelling]).columns == reading_of(known).columns
    }
  }
}

fn several_states(cell: Str, species: Str) -> Text {
  "“X” has a cell with several states, “{cell}”, for “{species}”. Join them by “/”, or write “?”."
}

test "the usual ways to list two states are read" {
  cell = each(
    "[01]",
    "[0 1]",
    "0|1",
    "0 or 1",
    "0 OR 1",
    "0/1",
    "1 & 0",
    "(10)",
    `{0, 1}`,
    "(0/1)",
    "[0;1]",
    "(0 or 1)",
    "0/1/0",
  )
  expect traits_in(table_with(["0", "0", cell, "0", "1", "1"])) == ["X (0, 1): 0 0 0/1 0 1 1: 1"]
  expect traits_in(table_with(["A/G", "herb & shrub", "WA/OR"]))
    == ["X (A, G, herb, shrub, WA, OR): A/G herb/shrub WA/OR ? ? ?: 2"]
  expect traits_in(table_with(["WA | OR | CA", "WA / OR / CA"]))
    == ["X (WA, OR, CA): WA/OR/CA WA/OR/CA ? ? ? ?: 0"]
  expect traits_in(table_with(["G", `{AG}`, "[A G]", "(AG)", "(U,C)", "[GG]"]))
    == ["X (A, C, G, U): G A/G A/G A/G C/U G: 1"]
  expect traits_in(table_with(["red (dark) or blue", "[10-20]/[20-30]"]))
    == ["X (red (dark), blue, [10-20], [20-30]): red (dark)/blue [10-20]/[20-30] ? ? ? ?: 1"]
}

test "a list that could be misread is refused" {
  cell = each(
    "0+1",
    `{10,11}`,
    "red (or brown)",
    "red, green or blue",
    "0 1",
    "0,1",
    "[0+1]",
    `{01 2}`,

    "red (dark or light)",
    "(red/blue)",
    "spines and/or hairs",
    "0//1",
    "0/1/",
    "a or or b",
    "0+1/2",
    `{AG}/T`,
    "'absent or reduced'",
    "a; b/c",
    "a&(Or annual)",
  )
  expect refusal(table_with(["0", "0", cell, "0", "1", "1"])) == several_states(cell, "C")
}

test "an unknown part makes a cell unknown, and its other parts aren't states" {
  cell = each("2/?", "?|2", "2 or N/A", "#N/A & 2", "NA/2", "2/-", "2/–", `{2?}`, "(?, 2)")
  expect traits_in(table_with(["1", cell, "1", "1", cell, "1"])) == ["X (0, 1): 1 ? 1 1 ? 1: 0"]

  // N and "-" go by all the names in their column.
  expect traits_in(table_with(["A/N", "N", "A/G", `{CT}`]))
    == ["X (A, C, G, T): ? ? A/G C/T ? ?: 1"]
  expect traits_in(table_with(["B/N", "N", "A"])) == ["X (N, A, B): N/B N A ? ? ?: 1"]
  expect traits_in(table_with(["+/-", "−"])) == ["X (-, +): -/+ - ? ? ? ?: 0"]
}

test "the limit on states counts those in lists" {
  expect traits_in(table_with([`{0123}`, "4/5/6/7"]))
    == ["X (0, 1, 2, 3, 4, 5, 6, 7): 0/1/2/3 4/5/6/7 ? ? ? ?: 1"]
  expect refusal(table_with([`{0123}`, "4/5/6/7/8"]))
    == "“X” has 9 states, and a trait can have up to 8."
}

test "a cell that only looks a little like a list is one state" {
  cases: List<(List<Text>, List<Text>, Int)> = [
    (
      ["orange", "orange", "dark red", "N/A", "blue-green", "blue-green"],
      ["orange", "dark red", "blue-green"],
      2,
    ),
    (["+", "+", "-", "-", "?", "-"], ["-", "+"], 1),
    (["2+", "2+", "1", "1", "10", "10"], ["2+", "1", "10"], 2),
  ]
  for (cells, states, changes) in cases {
    column = reading_of(cells).columns[0]
    expect column.states == states
    expect parsimony.fewest_changes(study_of(six_species).tree, column) == changes
    for row, cell in cells {
      expect column.state_of(species_name(row)) == states.find(cell)
    }
  }
}

// Each of these is the name of one state, though most have a piece of a list's spelling.
const single_names: List<Text> = [
  "annual",
  "dark red",
  "blue-green",
  "orange",
  "color morph",
  "thorn",
  "OR",
  "or less",
  "d'or type",
  "gold-or-so",
  "é",
  "A",
  "0",
  "10",
  "1.5",
  "2+",
  "+1",
  "A+B",
  "1e+5",
  "[1]",
  "[red]",
  "[10-20]",
  "[12 mm]",
  "/a",
  "a&",
  "|",
  "red, brown",
  `{ag}`,
  `{AN}`,
  "(2C)",
  "(01]",
  "0;1",
  "`red`",
  "a`b",
]

// These can be joined to others as they are.
const joinable_names: List<Text> = [
  "annual", "dark red", "color morph", "OR", "d'or type", "é", "A", "0", "10", "1.5", "2+", "A+B",
  "[1]", "[10-20]",
]

const numbers: List<Text> = ["0", "1", "12", "0.5", "2,5", "-1"]

type Way = slash | ampersand | bar | word | loud_word | aside | plus | brackets | bracketed_commas
type Gap = tight | space | no_break_space

// A cell that lists two or more states. The numbers choose which.
data Listing { way: Way, gap: Gap, first: u8, second: u8, more: u8? }

fn pick(choices: [Text], number: u8) -> Text { choices[Int(number) % choices.size] }

fn Listing.names(self) -> List<Text> {
  chosen = [@first, @second] + (@more.map(number => List.filled(1, number)) else [])
  match @way {
    :plus => chosen.map(number => pick(numbers, number))
    :brackets | :bracketed_commas => chosen.map(number => "{number % 10}")
    :aside => chosen.map(number => pick(single_names, number))
    else => chosen.map(number => pick(joinable_names, number))
  }
}

fn Listing.is_refused(self) -> Bool { @way is :aside | :plus }

fn Listing.cell(self) -> Text {
  words = @names()
  gap = match @gap {
    :tight => ""
    :space => " "
    :no_break_space => "\u{a0}"
  }

  space = if @gap == :tight { " " } else { gap }
  match @way {
    :slash => words.join("{gap}/{gap}")
    :ampersand => words.join("{gap}&{gap}")
    :bar => words.join("{gap}|{gap}")
    :word => words.join("{space}or{space}")
    :loud_word => words.join("{space}OR{space}")
    :aside => "{words[0]}{gap}(Or{space}{words[1]})"
    :plus => words.join("{gap}+{gap}")
    :brackets => "[{words.join(gap)}]"
    :bracketed_commas => "[{gap}{words.join(",{gap}")}{gap}]"
  }
}

type Entry = single(u8) | unknown | several(Listing)

test "a column is refused at its first unclear list, and otherwise each cell has its names" (
  entries: [Entry; 6],
) {
  cells: List<Text> = entries.map(entry => match entry {
    :single(number) => pick(single_names, number)
    :unknown => "N/A"
    :several(listing) => listing.cell()
  })

  text = table_with(cells, each(',', '\t', ';'))
  if entries.find_where(entry => entry is :several(listing) and listing.is_refused()) is some(row) {
    expect refusal(text) == several_states(cells[row], species_name(row))
    return
  }

  meant: List<List<Text>> = entries.map(entry => match entry {
    :single(number) => [pick(single_names, number)]
    :unknown => []
    :several(listing) => Set.of(listing.names()).into_list().sorted()
  })

  count = Set.of(meant.flat_map(listed => listed)).size
  if count > max_states {
    expect refusal(text) == "“X” has {count} states, and a trait can have up to 8."
  } else {
    expect sorted_cells(study_of(six_species), read(text, study_of(six_species)).columns[0])
      == meant
  }
}

test "the trait editor takes every way of listing as a name, and its export is one state" (
  listing: Listing,
) {
  var column = Trait("X", ["x", listing.cell()])
  expect Draft.of(column).problem([]) is none
  column.paint("A", 0)
  column.paint("B", 1)
  study = study_with(column)
  expect likeness(study, pasted_back(study)[0]) == likeness(study, column)
}

// With its second state painted too, since the page makes that one up if the table has no other.
test "any trait that a table gives can be saved in the editor, exported and pasted back" {
  name = single_names[each(0..single_names.size)]
  var study = study_with(reading_of([name]).columns[0])
  expect study.columns[0].states.has(name) and Draft.of(study.columns[0]).problem([]) is none
  study.columns[0].paint("B", 0)
  study.columns[0].paint("C", 1)
  expect pasted_back(study)[0].states.sorted() == study.columns[0].states.sorted()
}

const pieces: List<Text> = [
  "0",
  "1",
  "a",
  "or",
  " ",
  "/",
  "&",
  "|",
  "+",
  "-",
  "[",
  "]",
  "(",
  ",",
  ")",
  " or ",
  "`",
  "A",
  "N",
  "?",
  "'",
  "\"",
  `{`,
  `}`,
]

type Pieces = List<u8> where it.size <= 7

test "whatever the editor calls three states, their cells are exported and pasted back" (
  chosen: [Pieces; 3],
  cells: [AnyCell; 6],
) {
  var draft = Draft.of(trait_with(cells))
  for state, edit entry in draft.states {
    entry.name = chosen[state].map(number => pick(pieces, number)).join("")
      + if chosen[state].is_empty() { "x{state}" } else { "" }
  }

  if draft.problem([]) is not none { return }
  column = draft.applied_to(trait_with(cells))
  study = study_with(column)
  again = pasted_back(study)[0]
  expect likeness(study, again) == likeness(study, column)

  // Only these two are renamed, where they'd be unknown.
  if not column.states.any(name => name is "-" | "N") {
    expect sorted_cells(study, again) == sorted_cells(study, column)
  }
}

test "any name of up to three pieces is pasted back, alone and on either side of another" {
  set_time_limit(120s)

  choices = pieces + [""]
  for number in 0..choices.size.pow(3) {
    name = names.tidy(
      [1, choices.size, choices.size.pow(2)]
        .map(unit => choices[number / unit % choices.size])
        .join("")
    )
    if spellings.is_always_unknown(name) { continue }
    cases: List<List<Text>> = [[name], [name, "1"], ["1", name], [name, name, name]]
    for states in cases {
      expect spellings.names_in(spellings.cell_for(states)) == states
    }
  }
}

test "an export joins states by “or”, and marks a name that's spelled like a list" {
  var column = Trait("X", ["N", "A", "absent or reduced", "red, brown", `{AG}`])
  cells: List<List<State>> = [[0, 1], [2], [1, 2], [3], [3, 4], []]
  for row, states in cells { column.set_cell(species_name(row), StateSet.of(states)) }
  study = study_with(column)
  expect rows_of(write(study))[1..].map(row => row[1]) == [
    "N or A",
    "`absent or reduced`",
    "A or `absent or reduced`",
    "red, brown",
    "`red, brown` or `\{AG}`",
    "?",
  ]
  expect pasted_back(study) == [column]
}

// What some of these mean depends on which of the others are in their column.
const touchy_names: List<Text> = ["-", "+", "N", "A", "[-]", "[[-]]", "x"]

test "whichever states are painted, an exported grid is pasted back with the same cells" {
  // Each name is left out, or is a state that no species has, or is one species' state.
  for number in 0..3.pow(touchy_names.size) {
    places = List.filled_by(touchy_names.size, place => place)
    uses = places.map(place => number / 3.pow(place) % 3)
    states = places.filter(place => uses[place] > 0).map(place => touchy_names[place])
    if states.size < 2 { continue }
    var column = Trait("X", states)
    if Draft.of(column).problem([]) is not none { continue }
    for row, name in touchy_names {
      if uses[row] == 2 { column.paint(species_name(row), states.find(name)) }
    }

    original = study_with(column, newick: "(A,B,C,D,E,F,G)")
    expect likeness(original, pasted_back(original)[0]) == likeness(original, column)
  }
}

const marks: List<Text> = ["a", "1", " ", ",", ";", "|", "\"", "'", "=", "+", "-", "@", "_"]

fn marked_name(chosen: Pieces) -> Text {
  names.tidy(chosen.map(number => pick(marks, number)).join(""))
}

test "names with separators, quotes and formulas are exported and pasted back" (
  species: Pieces,
  heading: Pieces,
  state: Pieces,
) {
  name = marked_name(species) + "z"
  var column = Trait(marked_name(heading), ["x", marked_name(state)])
  if Draft.of(column).problem([]) is not none { return }
  column.paint(name, 1)
  column.paint("B", 0)
  original = study_with(column, newick: "('{name.replace("'", "''")}',B)")

  again = pasted_back(original)[0]
  expect again.name == column.name and again.states.sorted() == column.states.sorted()
  expect again.state_of(name).map(known => again.states[known]) == column.states[1]
}

test "a refusal names the table's first such species, as the table spells it" {
  expect refusal("s,X\nsea_turtle,1+2\nA,0+1", newick: with_turtle)
    == several_states("1+2", "sea_turtle")

  // A row that's left out has no cells to count.
  expect refusal("s,X\nMoth,0+1\nB,a") is none
  expect refusal("s,X\nMoth,0+1\nB,0+1") == several_states("0+1", "B")
}

type Meaning = dark_red | pale_red | sea_turtle

const joints: List<Text> = [" ", "  ", "_", " _", "\u{a0}", "\u{2009}", "\u{202f}", "\u{3000}"]

// One of the ways to write a name of two words.
data Spelling { meaning: Meaning, joint: u8, is_upper: Bool }

fn Spelling.text(self) -> Text {
  text = @meaning.name.replace("_", pick(joints, @joint))
  if @is_upper { text.upper_ascii() } else { text }
}

test "two spellings are one name just when they have the same words, wherever they're given" (
  one: Spelling,
  other: Spelling,
) {
  is_same = one.meaning == other.meaning
  column = reading_of([one.text(), other.text()]).columns[0]
  expect (column.state_of("A") == column.state_of("B")) == is_same
  expect (Draft.of(Trait("X", [one.text(), other.text()])).problem([]) is not none) == is_same
  expect (refusal("s,{one.text()},{other.text()}\nA,0,1") is not none) == is_same

  named = study_of("(A,'{one.text()}')")
  expect read("s,X\nA,0\n{other.text()},1", named).strangers.is_empty() == is_same
}

test "a list is read as one even after a single state that has the same words" {
  expect traits_in(table_with(["red_or_brown", "red or brown"]))
    == ["X (red_or_brown, red, brown): red_or_brown red/brown ? ? ? ?: 1"]
}

test "missing data forces no change" {
  cell = each("NaN", "nan", "#N/A", "N.A.", "–", "—", "−")
  expect traits_in(table_with(["1", cell, "1", "1", cell, "1"])) == ["X (0, 1): 1 ? 1 1 ? 1: 0"]
}

test "beside “+”, every dash is the one state “-”" {
  expect traits_in(table_with(["+", "+", "–", "-", "−", "—"])) == ["X (-, +): + + - - - -: 1"]
}

test "N is unknown in a column of RNA" {
  expect traits_in(table_with(["A", "N", "U", "U", "A", "N"])) == ["X (A, U): A ? U U A ?: 1"]
}

// The words of each pair have to be read alike.
const equivalents: List<(Text, Text)> = [
  ("-", "–"), ("-", "—"), ("-", "−"), ("T", "U"), ("T", "u"), ("?", "NaN"), ("?", "#N/A"),
  ("?", "n.a."),
]

test "in any company, a word is read as its equivalent is, in a table and in the trait editor" {
  (usual, other) = equivalents[each(0..equivalents.size)]
  study = study_of(six_species)
  for first in codes {
    for second in codes {
      // T and U are both bases, but they aren't the same one.
      if usual == "T" and (first == usual or second == usual) { continue }
      (one, another) = ([first, other, second], [first, usual, second])
      expect likeness(study, reading_of(one).columns[0])
        == likeness(study, reading_of(another).columns[0])
      expect (Draft.of(Trait("X", one)).problem([]) is none)
        == (Draft.of(Trait("X", another)).problem([]) is none)
    }
  }
}

// An earlier save may have any of these as states, though the editor wouldn't take them now.
const saved_names: List<Text> = ["-", "–", "—", "[–]", "+", "NaN", "N.A.", "N", "U", "#N/A", "u"]

test "whichever states a saved trait has, its export is pasted back with the same cells" {
  for number in 0..2.pow(saved_names.size) {
    states = saved_names.filter(name => number / 2.pow(saved_names.find(name) else 0) % 2 == 1)
    if not 2 <= states.size <= max_states { continue }
    var column = Trait("X", states)
    for state in 0..states.size { column.paint(species_name(state), state) }
    column.set_cell("I", StateSet.of([0, states.size - 1]))

    original = study_with(column, newick: "(A,B,C,D,E,F,G,H,I)")
    expect likeness(original, pasted_back(original)[0]) == likeness(original, column)
  }
}

fn case_groups(cells: [Text]) -> List<List<Text>> {
  reading_of(cells).case_clashes.flat_map(clash => clash.groups)
}

test "only known cells of the tree's species clash, and only if they differ just in case" {
  expect case_groups(["yes", "No", "Yes", "no", "yes", "maybe"]) == [["yes", "Yes"], ["No", "no"]]
  expect case_groups(["a/b", "B"]) == [["b", "B"]] and case_groups(["a/?", "A"]).is_empty()
  expect case_groups(["Été", "été"]) == [["Été", "été"]]
  expect case_groups(["dark red", "dark_red", "é", "e\u{301}"]).is_empty()
  expect case_groups(["A", "N", "n", "NaN", "nan"]).is_empty()
  expect case_groups(["+", "-", "–"]).is_empty()
  expect case_groups(["a", "a", "a", "a", "a", "a", "A"]).is_empty()
}

test "two spellings with the same joint clash just when they're one state and their case differs" (
  one: Spelling,
  meaning: Meaning,
  is_upper: Bool,
) {
  other = Spelling { meaning, joint: one.joint, is_upper }
  expect case_groups([one.text(), other.text()]).size
    == Int(one.meaning == meaning and one.is_upper != is_upper)
}

test "1 and 1.0 are one state, and 1.5 and 1.50 are two" {
  expect traits_in(table_with(["1", "1.0", "1", "0", "0.0", "0"])) == ["X (0, 1): 1 1 1 0 0 0: 2"]
  expect traits_in(table_with(["1", "10", "1.0", "1.00", "1", "1"]))
    == ["X (1, 10): 1 10 1 1 1 1: 1"]
  expect traits_in(table_with(["1.5", "1.50", "1.5", "1.5", "1.5", "1.5"]))
    == ["X (1.5, 1.50): 1.5 1.50 1.5 1.5 1.5 1.5: 1"]
}

const wholes: List<Text> = ["0", "1", "10", "100", "-1", "+1", "−2", "01"]

table Ending  | spelling: Str | is_whole: Bool {
  bare        | ""            | true
  one_zero    | ".0"          | true
  three_zeros | ".000"        | true
  half        | ".5"          | false
  padded_half | ".50"         | false
  hundredth   | ".01"         | false
  two_points  | ".0.0"        | false
  unit        | ".0 m"        | false
}

data Number { whole: u8, ending: Ending }

// Few numbers are used at once, so that a column often has one of them twice.
fn Number.digits(self, shift: u8) -> Text { pick(wholes, @whole % 3 + shift % 8) }

fn Number.text(self, shift: u8) -> Text { "{@digits(shift)}{@ending.spelling}" }

fn Number.is_same(self, other: Number) -> Bool {
  @whole % 3 == other.whole % 3
    and (@ending == other.ending or (@ending.is_whole and other.ending.is_whole))
}

test "each number in a column, alone or in a list, is named as the first that's the same" (
  given: [Number; 7],
  shift: u8,
) {
  spelled = given.map(number => number.text(shift))
  meant =
    given.map(number => (given.first_where(other => other.is_same(number)) else number).text(shift))
  column = reading_of(spelled[..5] + ["{spelled[5]} or {spelled[6]}"]).columns[0]
  expect sorted_cells(study_of(six_species), column)
    == meant[..5].map(name => List.filled(1, name)) + [Set.of(meant[5..]).into_list().sorted()]
}

test "a trait whose states are spellings of one number is pasted back with the same cells" (
  given: [Number; 3],
  shift: u8,
  cells: [AnyCell; 6],
) {
  var draft = Draft.of(trait_with(cells))
  for state, edit entry in draft.states { entry.name = given[state].text(shift) }
  if Set.of(draft.states.map(entry => entry.name)).size < 3 { return }
  expect draft.problem([]) is none
  column = draft.applied_to(trait_with(cells))
  study = study_with(column)
  expect likeness(study, pasted_back(study)[0]) == likeness(study, column)
}

test "only a state is the same with a point and zeros, and only if it's a whole number" {
  expect traits_in("s,1,1.0\n1,v1,1.\n1.0,v1.0,1", newick: "(1,1.0)")
    == ["1 (v1, v1.0): v1 v1.0: 1", "1.0 (1., 1): 1. 1: 1"]
}

test "an export brackets a second spelling of a number only if some species has the first" {
  var study = study_with(Trait("X", ["1", "1.0"]))
  study.columns[0].paint("A", 1)
  expect rows_of(write(study))[1] == ["A", "1.0"]
  study.columns[0].paint("B", 0)
  expect rows_of(write(study))[1..3] == [["A", "[1.0]"], ["B", "1"]]
}

test "an export whose names have semicolons is pasted back" {
  var column = Trait("Skin; color", ["red; dull", "blue; bright"])
  for row in 0..6 {
    column.paint(species_name(row), if row < 2 { 0 } else { 1 })
  }

  expect traits_in(write(study_with(column))) == [
    "Skin; color (red; dull, blue; bright):{" red; dull".repeat(2)}{" blue; bright".repeat(4)}: 1",
  ]
}

test "a table with tabs may have commas in all of its names" {
  text = """
    Species\tTail, length\tSkin, color, dorsal
    A\tlong, thin\tred
    B\tlong, thin\tred
    C\tshort, thick\tred
    D\tshort, thick\tblue
    E\tshort, thick\tblue
    F\tshort, thick\tblue
    """
  expect traits_in(text) == [
    "Tail, length (long, thin, short, thick):{" long, thin".repeat(2)}{" short, thick".repeat(4)}: 1",
    "Skin, color, dorsal (red, blue): red red red blue blue blue: 2",
  ]
}

test "a table with tabs may have quotes that aren't round a whole cell" {
  text = "Species\tSize\nA\tunder 5\"\nB\tunder 5\""
    + ["C", "D", "E", "F", `"Aus" bus`].map(name => "\n{name}\tover 5\"").join("")
  expect traits_in(text)
    == [`Size (under 5", over 5"):` + ` under 5"`.repeat(2) + ` over 5"`.repeat(4) + ": 1"]
  expect read(text, study_of(six_species)).strangers == [`"Aus" bus`]
}

const separators: List<Text> = [",", ";", "|", "\t"]

// The same mark is in every row, as it has to be to mislead a guess at the separator.
fn punctuated(start: Str, mark: u8, chosen: Pieces) -> Text {
  names.tidy("{start}{pick(separators, mark)}z{marked_name(chosen)}")
}

test "an export is pasted back however much of its punctuation looks like separators" (
  mark: u8,
  repeats: u8,
  chosen: [Pieces; 5],
  are_states_plain: Bool,
) {
  species = [punctuated("A", mark, chosen[0]), punctuated("B", mark, chosen[1])]
  heading = punctuated("X", mark, chosen[2]) + punctuated("", mark, []).repeat(Int(repeats % 4))
  states = [punctuated("p", mark, chosen[3]), punctuated("q", mark, chosen[4])]
  var column = Trait(heading, if are_states_plain { ["p", "q"] } else { states })
  for row, name in species { column.paint(name, State(row)) }
  newick = "({species.map(name => "'{name.replace("'", "''")}'").join(",")})"
  study = study_with(column, newick: newick)
  expect pasted_back(study) == [column]
}

fn in_quotes(cell: Str) -> Text { `"` + cell.replace(`"`, `""`) + `"` }

test "punctuation inside quotes never decides how a table is split" (
  mark: u8,
  chosen: [Pieces; 6],
  is_first_bare: Bool,
  ends_in_crlf: Bool,
) {
  separator = separators[each(0..separators.size)]
  var lines = List<Text>(), meant = List<List<Text>>()
  for row in 0..3 {
    cells = [chosen[2 * row], chosen[2 * row + 1]].map(
      more => "a{pick(separators, mark)}z{more.map(number => pick(separators, number)).join("")}"
    )
    first = if is_first_bare { "A" } else { cells[0] }
    lines.push(
      (if is_first_bare { first } else { in_quotes(first) }) + separator + in_quotes(cells[1])
    )
    meant.push([names.tidy(first), names.tidy(cells[1])])
  }

  expect rows_of(lines.join(if ends_in_crlf { "\r\n" } else { "\n" })) == meant
}

type Quoting = bare | at_start | whole

data TabbedCell { quoting: Quoting, chosen: Pieces }

fn TabbedCell.meaning(self) -> Text {
  name =
    names.tidy("z" + @chosen.map(number => pick([" ", ",", ";", "|", `"`, "a"], number)).join(""))
  if @quoting == :at_start { in_quotes(name) + " z" } else { name }
}

fn TabbedCell.written(self) -> Text {
  if @quoting == :whole { in_quotes(@meaning()) } else { @meaning() }
}

test "with a tab among the headings, each cell is as it's written unless it's wholly in quotes" (
  cells: [TabbedCell; 6],
) {
  (start, ending) = each(("", "\n"), ("\u{feff}", "\r\n"), (" \n\n", "\n"))

  // A quote after a separator could open a cell of CSV, and the first tab would then be in quotes.
  if cells[0].quoting != :whole
      and separators.any(mark => cells[0].written().contains(mark + `"`)) {
    return
  }

  rows = [cells[..2], cells[2..4], cells[4..]]
  text = start + rows.map(row => row.map(cell => cell.written()).join("\t")).join(ending)
  expect rows_of(text) == rows.map(row => row.map(cell => cell.meaning()))
}

const table_pieces: List<Text> = [
  "a",
  "1",
  ",",
  ";",
  "|",
  "\t",
  "\n",
  "\r\n",
  `"`,
  `"a,;|"`,
  "\"\t\n\"",
  " ",
]

test "a table that's strict CSV at its likeliest separator is read as that" (
  mark: u8,
  body: List<u8>,
) {
  text =
    "Species{pick(separators, mark)}X\n" + body.map(number => pick(table_pieces, number)).join("")
  likeliest = if pick(separators, mark) == "\t" { '\t' } else { csv.guess_separator(text) }
  strict = csv.rows(text, likeliest) catch _ { return }
  expect rows_of(text)
    == rows_of(strict.map(row => (row + [""]).map(cell => in_quotes(cell)).join("\t")).join("\n"))
}

test "a first heading may have a quote after a space" {
  expect rows_of("Species \"new\tOver 5\"") == [[`Species "new`, `Over 5"`]]
}

test "a misplaced quote in CSV is refused at its own line, whatever is inside the other quotes" {
  expect refusal("s,\"x;y;z\"\nA,\"a;b\"\nB,\"a;b\"\nC,5\"")?.contains("on line 4") == true
}

test "an export is pasted back with bars in its headings and in every species" {
  var column = Trait("COI|site|12", ["A", "G"])
  column.paint("gi|1", 0)
  column.paint("gi|2", 1)
  study = study_with(column, newick: "('gi|1','gi|2')")
  expect pasted_back(study) == [column]
}

test "an export's first heading is in quotes just if a trait's name has a bar" {
  for (name, headings) in [("X|Y", `"Species",X|Y,Z`), ("X", "Species,X,Z")] {
    columns = [Trait(name, ["0", "1"]), Trait("Z", ["0", "1"])]
    expect write(Study { ..study_of(six_species), columns }).starts_with("\u{feff}{headings}\r\n")
  }
}

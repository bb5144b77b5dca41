import ./drafts { Draft }
import ./helpers { likeness, six_species, sorted_cells, species_name, study_of, table_with }
import ./parsimony
import ./spreadsheet { read }
import ./state_sets { max_states }
import ./table_samples {
  Listing, Number, pick, reading_of, refusal, single_names, traits_in, with_turtle,
}
import ./traits { Trait }

test "the ways to write unknown aren't states" {
  expect traits_in(",x\nA,?\nB,NA\nC,-\nSea turtle\n", newick: with_turtle)
    == ["x (absent, present): ? ? ? ?: 0"]
  expect traits_in(",x\nA,G\nB,N\nC,-\nSea turtle,A", newick: with_turtle)
    == ["x (A, G): G ? ? A: 1"]
  expect traits_in(",x\nA,+\nB,-\nC,?", newick: with_turtle) == ["x (-, +): + - ? ?: 1"]
  expect traits_in(",x\nA,Y\nB,N", newick: with_turtle) == ["x (N, Y): Y N ? ?: 1"]
}

test "missing data forces no change" {
  cell = each("NaN", "nan", "#N/A", "N.A.", "–", "—", "−")
  expect traits_in(table_with(["1", cell, "1", "1", cell, "1"])) == ["X (0, 1): 1 ? 1 1 ? 1: 0"]
}

test "beside “+”, every dash is the one state “-”" {
  expect traits_in(table_with(["+", "+", "–", "-", "−", "—"])) == ["X (-, +): + + - - - -: 1"]
}

test "N is still unknown in a column of DNA that also has NA" {
  expect traits_in(",x\nA,G\nB,N\nC,NA\nSea turtle,A", newick: with_turtle)
    == ["x (A, G): G ? ? A: 1"]
}

test "N is unknown in a column of RNA" {
  expect traits_in(table_with(["A", "N", "U", "U", "A", "N"])) == ["X (A, U): A ? U U A ?: 1"]
}

// Whether N and "-" are unknown depends on the rest of their column.
const codes: List<Text> = ["A", "g", "T", "N", "n", "-", "+", "Y"]

const unknowns: List<Text> = [
  "", "?", "NA", "na", "N/A", "n/a", "unknown", "Unknown", "NaN", "NAN", "#N/A", "#n/a", "N.A.",
  "n.a.",
]

test "a column is read alike however its unknown cells are spelled" {
  for spelling in unknowns {
    for number in 0..codes.size.pow(3) {
      known = [1, codes.size, codes.size.pow(2)].map(unit => codes[number / unit % codes.size])
      expect reading_of(known + [spelling]).columns == reading_of(known).columns
    }
  }
}

// The words of each pair have to be read alike.
const equivalents: List<(Text, Text)> = [
  ("-", "–"), ("-", "—"), ("-", "−"), ("T", "U"), ("T", "u"), ("?", "NaN"), ("?", "#N/A"),
  ("?", "n.a."),
]

test "in any company, a word is read as its equivalent is, in a table and in the trait editor" {
  (usual, other) = equivalents[each(0..equivalents.size)]
  study = study_of(six_species)
  for first in codes {
    for second in codes {
      // T and U are both bases, but they aren't the same one.
      if usual == "T" and (first == usual or second == usual) { continue }
      (one, another) = ([first, other, second], [first, usual, second])
      expect likeness(study, reading_of(one).columns[0])
        == likeness(study, reading_of(another).columns[0])
      expect (Draft.of(Trait("X", one)).problem([]) is none)
        == (Draft.of(Trait("X", another)).problem([]) is none)
    }
  }
}

test "the usual ways to list two states are read" {
  cell = each(
    "[01]",
    "[0 1]",
    "0|1",
    "0 or 1",
    "0 OR 1",
    "0/1",
    "1 & 0",
    "(10)",
    `{0, 1}`,
    "(0/1)",
    "[0;1]",
    "(0 or 1)",
    "0/1/0",
  )
  expect traits_in(table_with(["0", "0", cell, "0", "1", "1"])) == ["X (0, 1): 0 0 0/1 0 1 1: 1"]
  expect traits_in(table_with(["A/G", "herb & shrub", "WA/OR"]))
    == ["X (A, G, herb, shrub, WA, OR): A/G herb/shrub WA/OR ? ? ?: 2"]
  expect traits_in(table_with(["WA | OR | CA", "WA / OR / CA"]))
    == ["X (WA, OR, CA): WA/OR/CA WA/OR/CA ? ? ? ?: 0"]
  expect traits_in(table_with(["G", `{AG}`, "[A G]", "(AG)", "(U,C)", "[GG]"]))
    == ["X (A, C, G, U): G A/G A/G A/G C/U G: 1"]
  expect traits_in(table_with(["red (dark) or blue", "[10-20]/[20-30]"]))
    == ["X (red (dark), blue, [10-20], [20-30]): red (dark)/blue [10-20]/[20-30] ? ? ? ?: 1"]
}

test "a list is read as one even after a single state that has the same words" {
  expect traits_in(table_with(["red_or_brown", "red or brown"]))
    == ["X (red_or_brown, red, brown): red_or_brown red/brown ? ? ? ?: 1"]
}

test "an unknown part makes a cell unknown, and its other parts aren't states" {
  cell = each("2/?", "?|2", "2 or N/A", "#N/A & 2", "NA/2", "2/-", "2/–", `{2?}`, "(?, 2)")
  expect traits_in(table_with(["1", cell, "1", "1", cell, "1"])) == ["X (0, 1): 1 ? 1 1 ? 1: 0"]

  // N and "-" go by all the names in their column.
  expect traits_in(table_with(["A/N", "N", "A/G", `{CT}`]))
    == ["X (A, C, G, T): ? ? A/G C/T ? ?: 1"]
  expect traits_in(table_with(["B/N", "N", "A"])) == ["X (N, A, B): N/B N A ? ? ?: 1"]
  expect traits_in(table_with(["+/-", "−"])) == ["X (-, +): -/+ - ? ? ? ?: 0"]
}

test "a cell that only looks a little like a list is one state" {
  cases: List<(List<Text>, List<Text>, Int)> = [
    (
      ["orange", "orange", "dark red", "N/A", "blue-green", "blue-green"],
      ["orange", "dark red", "blue-green"],
      2,
    ),
    (["+", "+", "-", "-", "?", "-"], ["-", "+"], 1),
    (["2+", "2+", "1", "1", "10", "10"], ["2+", "1", "10"], 2),
  ]
  for (cells, states, changes) in cases {
    column = reading_of(cells).columns[0]
    expect column.states == states
    expect parsimony.fewest_changes(study_of(six_species).tree, column) == changes
    for row, cell in cells {
      expect column.state_of(species_name(row)) == states.find(cell)
    }
  }
}

fn several_states(cell: Str, species: Str) -> Text {
  "“X” has a cell with several states, “{cell}”, for “{species}”. Join them by “/”, or write “?”."
}

test "a list that could be misread is refused" {
  cell = each(
    "0+1",
    `{10,11}`,
    "red (or brown)",
    "red, green or blue",
    "0 1",
    "0,1",
    "[0+1]",
    `{01 2}`,

    "red (dark or light)",
    "(red/blue)",
    "spines and/or hairs",
    "0//1",
    "0/1/",
    "a or or b",
    "0+1/2",
    `{AG}/T`,
    "'absent or reduced'",
    "a; b/c",
    "a&(Or annual)",
  )
  expect refusal(table_with(["0", "0", cell, "0", "1", "1"])) == several_states(cell, "C")
}

test "a refusal names the table's first such species, as the table spells it" {
  expect refusal("s,X\nsea_turtle,1+2\nA,0+1", newick: with_turtle)
    == several_states("1+2", "sea_turtle")

  // A row that's left out has no cells to count.
  expect refusal("s,X\nMoth,0+1\nB,a") is none
  expect refusal("s,X\nMoth,0+1\nB,0+1") == several_states("0+1", "B")
}

type Entry = single(u8) | unknown | several(Listing)

test "a column is refused at its first unclear list, and otherwise each cell has its names" (
  entries: [Entry; 6],
) {
  cells: List<Text> = entries.map(entry => match entry {
    :single(number) => pick(single_names, number)
    :unknown => "N/A"
    :several(listing) => listing.cell()
  })

  text = table_with(cells, each(',', '\t', ';'))
  if entries.find_where(entry => entry is :several(listing) and listing.is_refused()) is some(row) {
    expect refusal(text) == several_states(cells[row], species_name(row))
    return
  }

  meant: List<List<Text>> = entries.map(entry => match entry {
    :single(number) => [pick(single_names, number)]
    :unknown => []
    :several(listing) => Set.of(listing.names()).into_list().sorted()
  })

  count = Set.of(meant.flat_map(listed => listed)).size
  if count > max_states {
    expect refusal(text) == "“X” has {count} states, and a trait can have up to 8."
  } else {
    study = study_of(six_species)
    expect sorted_cells(study, read(text, study).columns[0]) == meant
  }
}

test "1 and 1.0 are one state, and 1.5 and 1.50 are two" {
  expect traits_in(table_with(["1", "1.0", "1", "0", "0.0", "0"])) == ["X (0, 1): 1 1 1 0 0 0: 2"]
  expect traits_in(table_with(["1", "10", "1.0", "1.00", "1", "1"]))
    == ["X (1, 10): 1 10 1 1 1 1: 1"]
  expect traits_in(table_with(["1.5", "1.50", "1.5", "1.5", "1.5", "1.5"]))
    == ["X (1.5, 1.50): 1.5 1.50 1.5 1.5 1.5 1.5: 1"]
}

test "each number in a column, alone or in a list, is named as the first that's the same" (
  given: [Number; 7],
  shift: u8,
) {
  spelled = given.map(number => number.text(shift))
  meant =
    given.map(number => (given.first_where(other => other.is_same(number)) else number).text(shift))
  column = reading_of(spelled[..5] + ["{spelled[5]} or {spelled[6]}"]).columns[0]
  expect sorted_cells(study_of(six_species), column)
    == meant[..5].map(name => List.filled(1, name)) + [Set.of(meant[5..]).into_list().sorted()]
}

test "only a state is the same with a point and zeros, and only if it's a whole number" {
  expect traits_in("s,1,1.0\n1,v1,1.\n1.0,v1.0,1", newick: "(1,1.0)")
    == ["1 (v1, v1.0): v1 v1.0: 1", "1.0 (1., 1): 1. 1: 1"]
}

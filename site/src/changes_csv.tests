import ./rules/helpers { six_species, tree_of }
import ./rules/spreadsheet
import ./rules/studies { Study }

// The file's lines after its headings, for a grid that's given as a table.
fn lines_for(newick: Str, grid: Str) -> List<Text> {
  tree = tree_of(newick)
  text = write(tree, spreadsheet.read(grid, Study.blank(tree)).columns)
  text.lines()[1..].map(line => Text(line))
}

test "a group comes before the branches inside it, and a large one is named by its first species" {
  grid = "s,Spots,Legs\nA,0,absent\nB,0,absent\nC,1,present\nD,0,present\nE,0,present\nF,0,absent"
  expect lines_for("(A,(B,(C,(D,(E,F)))));", grid) == [
    "C + 3 more,Legs,absent,present,in all histories",
    "C,Spots,0,1,in all histories",
    "F,Legs,present,absent,in all histories",
  ]
}

test "an unknown cell, a cell that shares a state and a constant trait add no row" {
  grid = "s,X,Y,Z\nA,1/2,1,1\nB,1/3,1,1\nC,0,0,1\nD,0,?,1\nE,0,0,1\nF,0,0,1"
  expect lines_for(six_species, grid)
    == ["A + B,X,0,1,in all histories", "A + B,Y,0,1,in all histories"]
}

test "with no change, or no trait, the file has just its headings" {
  tree = tree_of(six_species)
  constant = spreadsheet.read("s,Z\nA,1\nB,1\nC,1\nD,1\nE,1\nF,1", Study.blank(tree)).columns
  expect write(tree, constant) == "\u{feff}Branch,Trait,From,To,Certainty\r\n"
  expect write(tree, []) == "\u{feff}Branch,Trait,From,To,Certainty\r\n"
}

test "a change that another history tells differently says so" {
  expect lines_for(six_species, "s,X,Y\nA,0,1/2\nB,0,0\nC,0,0\nD,0,0\nE,1,0\nF,1,0")
    == ["A,Y,0,1,in all histories but the states vary", "E + F,X,0,1,in some histories"]
}

// The file for one change, from `from` to `to` on the branch to `species`.
fn with_names(species: Str, heading: Str, from: Str, to: Str) -> Text {
  var column = Trait(heading, [from, to])
  column.paint(species, 1)
  for other in ["B", "C"] { column.paint(other, 0) }
  write(tree_of("('{species.replace("'", "''")}',B,C)"), [column])
}

test "names are as they're spelled, in quotes where CSV needs them" {
  expect csv.rows(with_names("A", `Tail, "true"`, "short", "long, thin"), ',')[1..]
    == [["A", `Tail, "true"`, "short", "long, thin", "in all histories"]]
  expect with_names("Ä", "Spines", "-", "+").lines()[1] == "Ä,Spines,-,+,in all histories"
  expect with_names("A", "Petals", "absent or reduced", "NaN").lines()[1]
    == "A,Petals,absent or reduced,NaN,in all histories"
  expect csv.rows(with_names("A", "\u{feff}", "\u{feff}0", "1"), ',')[1][..4]
    == ["A", "\u{feff}", "\u{feff}0", "1"]
}

test "no name can run as a formula" {
  expect with_names("=A1", "@SUM(A1)", "-ve", "+ve").lines()[1]
    == "'=A1,'@SUM(A1),'-ve,'+ve,in all histories"
}

test "whatever the names are, a reader finds them in one row of five fields" (
  heading: Text,
  from: Text,
  to: Text,
) {
  rows = csv.rows(with_names("A", heading, from, to), ',')
  expect rows[1..].map(row => row.map(field => csv.unescape_formula(field)))
    == [["A", heading, from, to, "in all histories"]]
}

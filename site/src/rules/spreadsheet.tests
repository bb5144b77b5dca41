import ./helpers { study_of, table_with }
import ./table_samples { reading_of, refusal, traits_in, with_turtle }

test "rows are matched by name, in any order and with any usual separator" {
  separator = each(",", "\t", ";")
  text =
    "Species,Wings,Legs\nsea_turtle,No,4\n\nB,Yes,2\nMoth,yes,6\nA, no ,\n".replace(",", separator)
  expect traits_in(text, newick: with_turtle)
    == ["Wings (No, Yes): No Yes ? No: 1", "Legs (2, 4): ? 2 ? 4: 1"]
  reading = read(text, study_of(with_turtle))
  expect reading.strangers == ["Moth"] and reading.missing == ["C"]
  expect reading.columns[1].states == ["2", "4"]
}

test "a column with one state gets a second" {
  expect traits_in(",x\nA,present", newick: with_turtle)
    == ["x (absent, present): present ? ? ?: 0"]
  expect traits_in(",x\nA,red", newick: with_turtle) == ["x (red, not red): red ? ? ?: 0"]
  for (cell, states) in [
    ("or less", ["or less", "other"]),
    ("YES", ["no", "YES"]),
    ("none", ["none", "some"]),
  ] {
    expect reading_of(List.filled(6, Text(cell))).columns[0].states
      == states.map(state => Text(state))
  }
}

test "a table that would be misread is refused" {
  expect refusal("\n") == "The table is empty."
  expect refusal("A\nB")
    == "The first row needs a heading for the species, and then the traits' names."
  expect refusal("s,x") == "There are no species under the first row."
  expect refusal("s,,y\nA,0,1") == "A column has no name in the first row."
  expect refusal("s,x,X\nA,0,1") == "Two columns are called “X”."
  expect refusal("s,x\nA,0\na,1") == "“a” has two rows."
  expect refusal("s,x\nA,0\n,1") == "A row has no species in its first column."
  expect refusal("s,x\nB,1\nA,0,1") == "The row for “A” has more cells than the first row."
  expect refusal("s,x\nMoth,0")
    == "No species in the first column is in the tree. Paste the tree first."
  expect refusal("s,x\nA,0+1")
    == "“x” has a cell with several states, “0+1”, for “A”. Join them by “/”, or write “?”."
  expect refusal("s{List.filled_by(201, n => ",t{n}").join("")}\nA")
    == "This page takes up to 200 traits."
}

test "a trait can't have more states than there are colors" {
  nine = List.filled_by(9, n => "s{n}")
  table_text = "s,x\n" + nine.map(name => "{name},{name}").join("\n")
  expect refusal(table_text, newick: "({nine.join(",")})")
    == "“x” has 9 states, and a trait can have up to 8."
}

test "any text is either refused or read" (header: Text, first: Text, second: Text) {
  reading = read("s,{header}\nA,{first}\nB,{second}", study_of(with_turtle)) catch _ { return }
  expect not reading.columns.is_empty()
}

test "the limit on states counts those in lists" {
  expect traits_in(table_with([`{0123}`, "4/5/6/7"]))
    == ["X (0, 1, 2, 3, 4, 5, 6, 7): 0/1/2/3 4/5/6/7 ? ? ? ?: 1"]
  expect refusal(table_with([`{0123}`, "4/5/6/7/8"]))
    == "“X” has 9 states, and a trait can have up to 8."
}

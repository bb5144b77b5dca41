import test_tabs { BrowserTab, css, open_tab }
import ../helpers { column, counts, open_swaps, paste_table, paste_tree, rows, total }

with test_tabs

test "a pasted table is previewed, and then replaces the grid" {
  tab = open_tab("/")
  paste_tree(tab, "((Oak,Beech),(Fir,(Larch,Pine)))")
  tab.click("Paste a table")
  expect tab.is_disabled("Use this table")
  tab.type(
    "Table",
    "\tCones\tSheds\nPine\tyes\tno\nLarch\tyes\tyes\nFir\tyes\tno\nOak\tno\t?\nElm\tno\tyes",
  )
  expect tab.texts(css(".preview p")) == [
    "2 traits for 4 species. Left out, as not in the tree: Elm. Unknown, as not in the table: Beech.",
  ]
  expect tab.texts(css(".preview li")) == ["Cones: no, yes", "Sheds: no, yes"]
  tab.click("Use this table")
  expect column(tab, 1) == "0?111" and column(tab, 2) == "??010" and counts(tab) == "1 1"
}

test "a table that can't be read leaves the grid alone" {
  tab = open_tab("/")
  tab.click("Paste a table")
  tab.type("Table", "Species,Wings\nBat,1\nbat,0")
  expect tab.texts(css(".preview")) == ["“bat” has two rows."] and tab.is_disabled("Use this table")
  tab.click("Cancel")
  expect total(tab) == "26"
}

test "an exported tree and grid give the same study in another browser" {
  set_time_limit(120s)

  tab = open_tab("/")
  open_swaps(tab)
  tab.click("Swap Cow with Dolphin")
  for item in ["Copy the tree as Newick", "Download the tree", "Download the grid as CSV"] {
    tab.click("Export")
    tab.click(item)
  }

  files = tab.downloads()
  expect files.map(file => file.name) == ["Wings and flippers.nwk", "Wings and flippers.csv"]
  expect tab.copied() == files[0].text().trim()
    and files[0].text().contains("(Dolphin, (Hippo, Cow))")

  other = open_tab("/", browser: "colleague")
  paste_tree(other, "(Oak,Fir)")
  paste_tree(other, files[0].text())
  paste_table(other, files[1].text())
  expect rows(other) == rows(tab) and counts(other) == "2 4 1 2 1 1 3 2 2 5 2"
  expect column(other, 4) == column(tab, 4)
}

test "a cell with two states is refused, and the open study stays as it was" {
  tab = open_tab("/")
  paste_tree(tab, "(((A,B),(C,D)),(E,F));")
  paste_table(tab, "Species,Tall\nA,0\nB,0\nC,1\nD,1\nE,0\nF,0")
  text = "Species,Life span\nA,annual\nB,annual/perennial\nC,annual\nD,annual\nE,annual/perennial\nF,annual"
  tab.click("Paste a table")
  tab.type("Table", text)
  expect tab.is_disabled("Use this table")
  expect tab.texts(css(".preview")) == [
    "“Life span” has a cell with several states, “annual/perennial”, for “B”. Choose one, or write “?”.",
  ]
  tab.click("Cancel")
  expect column(tab, 1) == "001100" and total(tab) == "1"
  paste_table(tab, text.replace("annual/perennial", "?"))
  expect column(tab, 1) == "0?00?0" and total(tab) == "0"
}

// Pastes a table whose columns each have a name and then cells for A to F, as in "X 0 0 1 1 ? 1".
// Returns the warnings that its preview had.
fn warnings_for(tab: BrowserTab, columns: [Text]) -> List<Text> {
  words =
    (["Species A B C D E F"] + columns).map(text => text.words().list().map(word => Text(word)))
  tab.click("Paste a table")
  tab.paste("Table", List.filled_by(7, row => words.map(cells => cells[row]).join(",")).join("\n"))
  shown = tab.texts(css(".preview .warning"))
  tab.click("Use this table")
  shown
}

fn open_six() -> BrowserTab {
  tab = open_tab("/")
  paste_tree(tab, "(((A,B),(C,D)),(E,F));")
  tab
}

test "spellings that were joined by their case are warned of, and the table can be used" {
  tab = open_six()
  expect warnings_for(tab, ["Genotype AA AA Aa Aa aa aa"]) == [
    "Spellings that differ only in case were joined into one state in “Genotype” (AA, Aa, aa). Rename them if they're different states.",
  ]
  expect column(tab, 1) == "000000" and total(tab) == "0"
}

test "N, R or Y as a state beside a base is warned of, and the table can be used" {
  set_time_limit(120s)

  tab = open_six()
  warning: Text = "N, R and Y are counted as states in “Site”. Write “?” for an uncertain base."
  for (cells, is_warned, changes) in [
    ("A N A R A N", true, "3"),
    ("u u u u y y", true, "1"),
    ("G G G G R R", true, "1"),
    ("C C N N K K", true, "2"),
    ("A A G G N N", false, "1"),
    ("A N U U A N", false, "1"),
    ("Y Y Y Y N N", false, "1"),
  ] {
    expect warnings_for(tab, ["Site {cells}"]) == List.filled(Int(is_warned), warning)
    expect total(tab) == changes
  }
}

test "each warning names the first three such traits, and counts the rest" {
  tab = open_six()
  sites = List.filled_by(5, number => "S{number + 1} A N A R A N")
  genes = List.filled_by(4, number => "G{number + 1} B b B X x X")
  expect warnings_for(tab, ["Tall 0 0 1 1 0 0"] + sites + genes) == [
    "Spellings that differ only in case were joined into one state in “G1” (B, b; X, x), “G2” (B, b; X, x), “G3” (B, b; X, x) and 1 more. Rename them if they're different states.",
    "N, R and Y are counted as states in “S1”, “S2”, “S3” and 2 more. Write “?” for an uncertain base.",
  ]
  expect warnings_for(tab, sites[..3])
    == ["N, R and Y are counted as states in “S1”, “S2” and “S3”. Write “?” for an uncertain base."]
}

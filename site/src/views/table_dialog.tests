import test_tabs { css, open_tab }
import ../helpers { column, counts, open_swaps, paste_table, paste_tree, rows, total }

with test_tabs

test "a pasted table is previewed, and then replaces the grid" {
  tab = open_tab("/")
  paste_tree(tab, "((Oak,Beech),(Fir,(Larch,Pine)))")
  tab.click("Paste a table")
  expect tab.is_disabled("Use this table")
  tab.type(
    "Table",
    "\tCones\tSheds\nPine\tyes\tno\nLarch\tyes\tyes\nFir\tyes\tno\nOak\tno\t?\nElm\tno\tyes",
  )
  expect tab.texts(css(".preview p")) == [
    "2 traits for 4 species. Left out, as not in the tree: Elm. Unknown, as not in the table: Beech.",
  ]
  expect tab.texts(css(".preview li")) == ["Cones: no, yes", "Sheds: no, yes"]
  tab.click("Use this table")
  expect column(tab, 1) == "0?111" and column(tab, 2) == "??010" and counts(tab) == "1 1"
}

test "a table that can't be read leaves the grid alone" {
  tab = open_tab("/")
  tab.click("Paste a table")
  tab.type("Table", "Species,Wings\nBat,1\nbat,0")
  expect tab.texts(css(".preview")) == ["“bat” has two rows."] and tab.is_disabled("Use this table")
  tab.click("Cancel")
  expect total(tab) == "26"
}

test "an exported tree and grid give the same study in another browser" {
  set_time_limit(120s)

  tab = open_tab("/")
  open_swaps(tab)
  tab.click("Swap Cow with Dolphin")
  for item in ["Copy the tree as Newick", "Download the tree", "Download the grid as CSV"] {
    tab.click("Export")
    tab.click(item)
  }

  files = tab.downloads()
  expect files.map(file => file.name) == ["Wings and flippers.nwk", "Wings and flippers.csv"]
  expect tab.copied() == files[0].text().trim()
    and files[0].text().contains("(Dolphin, (Hippo, Cow))")

  other = open_tab("/", browser: "colleague")
  paste_tree(other, "(Oak,Fir)")
  paste_tree(other, files[0].text())
  paste_table(other, files[1].text())
  expect rows(other) == rows(tab) and counts(other) == "2 4 1 2 1 1 3 2 2 5 2"
  expect column(other, 4) == column(tab, 4)
}

test "a cell with two states is refused, and the open study stays as it was" {
  tab = open_tab("/")
  paste_tree(tab, "(((A,B),(C,D)),(E,F));")
  paste_table(tab, "Species,Tall\nA,0\nB,0\nC,1\nD,1\nE,0\nF,0")
  text = "Species,Life span\nA,annual\nB,annual/perennial\nC,annual\nD,annual\nE,annual/perennial\nF,annual"
  tab.click("Paste a table")
  tab.type("Table", text)
  expect tab.is_disabled("Use this table")
  expect tab.texts(css(".preview")) == [
    "“Life span” has a cell with several states, “annual/perennial”, for “B”. Choose one, or write “?”.",
  ]
  tab.click("Cancel")
  expect column(tab, 1) == "001100" and total(tab) == "1"
  paste_table(tab, text.replace("annual/perennial", "?"))
  expect column(tab, 1) == "0?00?0" and total(tab) == "0"
}

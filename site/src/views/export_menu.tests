import csv
import test_tabs { BrowserTab, css, open_tab }
import ../helpers {
  cell, cells_in, column, counts, drawn_tree, export, hold_and_move, latest_download,
  open_six_species, paste_export, paste_table, paste_tree, rows, section, total,
}
import ../rules/helpers as samples { six_species, table_with }

with test_tabs

// The rows of the latest download, after its headings.
fn latest_rows(tab: BrowserTab) -> List<List<Text>> {
  rows = csv.rows(latest_download(tab), ',') catch e { panic("the download can't be read: {e}") }
  rows[1..]
}

fn download_changes(tab: BrowserTab) -> List<List<Text>> {
  export(tab, "Download the changes as CSV")
  latest_rows(tab)
}

// Each row's branch, trait and states.
fn listed(tab: BrowserTab) -> List<Text> { download_changes(tab).map(row => row[..4].join(", ")) }

test "the file is named for the study, and has every trait's changes whichever is traced" {
  set_time_limit(120s)

  tab = open_tab("/")
  tab.set_reduced_motion(true)
  paste_tree(tab, six_species)
  paste_table(tab, """
    Species,Wings,Color,Horns
    A,present,white,0
    B,present,white,0
    C,absent,red,0
    D,absent,red,1
    E,absent,red,0
    F,absent,blue,1
    """)
  expect total(tab) == "5"
  for name in ["Wings", "Color", "Horns"] {
    tab.click("Trace {name}")
    expect listed(tab) == [
      "A + B, Wings, absent, present",
      "A + B, Color, red, white",
      "D, Horns, 0, 1",
      "F, Color, red, blue",
      "F, Horns, 0, 1",
    ]
  }

  expect tab.downloads()[0].name == "My tree changes.csv"
}

test "the file follows the tree that's shown, and a download is no step to undo" {
  set_time_limit(120s)

  tab = open_tab("/")
  tab.set_reduced_motion(true)
  paste_tree(tab, six_species)
  paste_table(tab, table_with(["1", "0", "1", "0", "0", "0"]))
  expect listed(tab) == ["A, X, 0, 1", "C, X, 0, 1"]
  paste_tree(tab, "(((A,C),(B,D)),(E,F));")
  expect listed(tab) == ["A + C, X, 0, 1"]
  expect drawn_tree(tab) == "(((A,C),(B,D)),(E,F))" and column(tab, 1) == "110000"
  tab.click("Undo")
  expect "{drawn_tree(tab)};" == six_species
  expect listed(tab) == ["A, X, 0, 1", "C, X, 0, 1"]
  expect not tab.is_disabled("Redo")
}

test "each trait has as many rows as its count, which are its first history whichever is shown" {
  set_time_limit(120s)

  tab = open_tab("/")
  rows = download_changes(tab)
  names = tab.texts(css(".grid thead .name"))
  expect counts(tab) == names.map(name => "{rows.count(row => row[1] == name)}").join(" ")
  expect total(tab) == "{rows.size}" and tab.is_disabled("Undo")

  tab.click("Trace Hooves")
  tab.click("Next history")
  hooves = rows.filter(row => row[1] == "Hooves")
  expect tab.texts(css(".changes .where")) == hooves.map(row => row[0])
  expect tab.texts(css(".changes .what")) == hooves.map(row => "{row[2]} → {row[3]}")
  expect hooves.map(row => row[4]) == ["in some histories", "in some histories"]
  tab.click("Next history")
  expect download_changes(tab) == rows and tab.is_visible("History 2")
}

test "the rows add up to the total even in the middle of a drag" {
  set_time_limit(120s)

  tab = open_tab("/")
  hold_and_move(tab, cell(5, 1), cell(2, 1))
  tab.press_in("Export", "enter")
  tab.press_in("Download the changes as CSV", "enter")
  expect total(tab) == "27" and latest_rows(tab).size == 27
}

test "an exported tree and grid give the same study in another browser" {
  set_time_limit(120s)

  tab = open_tab("/")
  tab.click(section("Swaps"))
  tab.click("Swap Cow with Dolphin")
  for item in ["Copy the tree as Newick", "Download the tree", "Download the grid as CSV"] {
    export(tab, item)
  }

  files = tab.downloads()
  expect files.map(file => file.name) == ["Wings and flippers.nwk", "Wings and flippers.csv"]
  expect tab.copied() == files[0].text().trim()
    and files[0].text().contains("(Dolphin, (Hippo, Cow))")

  other = open_tab("/", browser: "colleague")
  paste_tree(other, "(Oak,Fir)")
  paste_tree(other, files[0].text())
  paste_table(other, files[1].text())
  expect rows(other) == rows(tab) and counts(other) == "2 4 1 2 1 1 3 2 2 5 2"
  expect column(other, 4) == column(tab, 4)
}

test "a cell that's both N and A is exported and pasted back" {
  set_time_limit(120s)

  tab = open_six_species()
  paste_table(tab, table_with(["B", "N&A", "B", "B", "B", "B"]))
  expect cells_in(tab, 1) == "B NA B B B B" and total(tab) == "1"
  paste_export(tab)
  expect cells_in(tab, 1) == "B NA B B B B" and total(tab) == "1"
}

test "an export whose names have semicolons is pasted back, as text and as a file" {
  set_time_limit(120s)

  tab = open_six_species()
  paste_table(tab, table_with(["a", "a", "b", "b", "b", "b"]))
  tab.click("Edit X")
  tab.type("Name", "Skin; color")
  tab.type("State 0", "red; dull")
  tab.type("State 1", "blue; bright")
  tab.click("Save")
  export(tab, "Download the grid as CSV")
  file = tab.downloads()[0]
  paste_table(tab, table_with(["?"]))

  tab.click("Paste a table")
  if each(false, true) {
    tab.add_file(file.name, "text/csv", file.body)
    tab.drop_files("Table", [file.name])
  } else {
    tab.paste("Table", file.text())
  }

  expect tab.texts(css(".preview li")) == ["Skin; color: red; dull, blue; bright"]
  tab.click("Use this table")
  expect column(tab, 1) == "001111" and total(tab) == "1"
}

test "a name that has double quotes keeps them, through an export and a reload" {
  tab = open_tab("/")
  paste_tree(tab, `(('"A"',B),C);`)
  tab.click(cell(1, 1))
  export(tab, "Copy the tree as Newick")
  paste_tree(tab, tab.copied() else panic("the tree was copied"))
  expect rows(tab) == [`"A"`, "B", "C"] and column(tab, 1) == "0??"
  tab.reload()
  expect rows(tab) == [`"A"`, "B", "C"] and column(tab, 1) == "0??"
}

test "a number keeps its first spelling in lists, from the preview to the export" {
  tab = open_six_species()
  tab.click("Paste a table")
  tab.paste("Table", table_with(["1.0/2", "1", "2.00", `{12}`, "2", "?"]))
  expect tab.texts(css(".preview p"))[1] == "2 cells have several states, in “X”."
  expect tab.texts(css(".preview li")) == ["X: 1.0, 2"]
  tab.click("Use this table")
  expect total(tab) == "1"
  export(tab, "Download the grid as CSV")
  expect latest_rows(tab).map(row => row[1]) == ["1.0 or 2", "1.0", "2", "1.0 or 2", "2", "?"]
}

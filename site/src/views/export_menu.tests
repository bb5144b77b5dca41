import csv
import test_tabs { BrowserTab, css, open_tab }
import ../helpers {
  cell, column, counts, drawn_tree, export, hold_and_move, latest_download, paste_table, paste_tree,
  total,
}
import ../rules/helpers as samples { six_species, table_with }

with test_tabs

// The rows of the latest download, after its headings.
fn latest_rows(tab: BrowserTab) -> List<List<Text>> {
  rows = csv.rows(latest_download(tab), ',') catch e { panic("the download can't be read: {e}") }
  rows[1..]
}

fn download_changes(tab: BrowserTab) -> List<List<Text>> {
  export(tab, "Download the changes as CSV")
  latest_rows(tab)
}

// Each row's branch, trait and states.
fn listed(tab: BrowserTab) -> List<Text> { download_changes(tab).map(row => row[..4].join(", ")) }

test "the file is named for the study, and has every trait's changes whichever is traced" {
  set_time_limit(120s)

  tab = open_tab("/")
  tab.set_reduced_motion(true)
  paste_tree(tab, six_species)
  paste_table(tab, """
    Species,Wings,Color,Horns
    A,present,white,0
    B,present,white,0
    C,absent,red,0
    D,absent,red,1
    E,absent,red,0
    F,absent,blue,1
    """)
  expect total(tab) == "5"
  for name in ["Wings", "Color", "Horns"] {
    tab.click("Trace {name}")
    expect listed(tab) == [
      "A + B, Wings, absent, present",
      "A + B, Color, red, white",
      "D, Horns, 0, 1",
      "F, Color, red, blue",
      "F, Horns, 0, 1",
    ]
  }

  expect tab.downloads()[0].name == "My tree changes.csv"
}

test "the file follows the tree that's shown, and a download is no step to undo" {
  set_time_limit(120s)

  tab = open_tab("/")
  tab.set_reduced_motion(true)
  paste_tree(tab, six_species)
  paste_table(tab, table_with(["1", "0", "1", "0", "0", "0"]))
  expect listed(tab) == ["A, X, 0, 1", "C, X, 0, 1"]
  paste_tree(tab, "(((A,C),(B,D)),(E,F));")
  expect listed(tab) == ["A + C, X, 0, 1"]
  expect drawn_tree(tab) == "(((A,C),(B,D)),(E,F))" and column(tab, 1) == "110000"
  tab.click("Undo")
  expect "{drawn_tree(tab)};" == six_species
  expect listed(tab) == ["A, X, 0, 1", "C, X, 0, 1"]
  expect not tab.is_disabled("Redo")
}

test "each trait has as many rows as its count, which are its first history whichever is shown" {
  set_time_limit(120s)

  tab = open_tab("/")
  rows = download_changes(tab)
  names = tab.texts(css(".grid thead .name"))
  expect counts(tab) == names.map(name => "{rows.count(row => row[1] == name)}").join(" ")
  expect total(tab) == "{rows.size}" and tab.is_disabled("Undo")

  tab.click("Trace Hooves")
  tab.click("Next history")
  hooves = rows.filter(row => row[1] == "Hooves")
  expect tab.texts(css(".changes .where")) == hooves.map(row => row[0])
  expect tab.texts(css(".changes .what")) == hooves.map(row => "{row[2]} → {row[3]}")
  expect hooves.map(row => row[4]) == ["in some histories", "in some histories"]
  tab.click("Next history")
  expect download_changes(tab) == rows and tab.is_visible("History 2")
}

test "the rows add up to the total even in the middle of a drag" {
  set_time_limit(120s)

  tab = open_tab("/")
  hold_and_move(tab, cell(5, 1), cell(2, 1))
  tab.press_in("Export", "enter")
  tab.press_in("Download the changes as CSV", "enter")
  expect total(tab) == "27" and latest_rows(tab).size == 27
}

import test_tabs { BrowserTab, css, open_tab, role }
import ../helpers {
  cell, cells_in, colors, column, counts, example_wings, hold_and_move, open_six_species,
  paste_table, total,
}
import ../rules/helpers as samples { table_with }

with test_tabs

test "a brush paints its own state, and only in a trait that has it" {
  tab = open_tab("/")
  tab.click("Trace Covering")
  tab.click(role(:button, "feathers"))
  tab.click(cell(15, 10))
  expect column(tab, 10) == "011111111002223333"
  tab.click(cell(1, 1))
  expect column(tab, 1) == example_wings
  expect tab.texts(css(".brushes [aria-pressed=true]")) == ["the next state"]
  tab.click(role(:button, "unknown"))
  tab.click(cell(6, 1))
  expect column(tab, 1) == "00000?000000000111" and counts(tab).starts_with("1 4")
}

// The states are red, white and blue, and the cells are red, red, blue, blue, red and unknown.
fn open_flag() -> BrowserTab {
  tab = open_six_species()
  paste_table(tab, table_with(["red", "white", "blue", "blue", "red", "?"]))
  tab.focus(css("#grid"))
  for key in ["down", "0"] { tab.press(key) }
  tab
}

test "a stroke adds its state to each cell, and removing that state takes it out again" {
  set_time_limit(120s)

  tab = open_flag()
  tab.click("Add to cell")
  tab.click(role(:button, "white"))
  hold_and_move(tab, cell(4, 1), cell(6, 1))
  tab.pointer_up()
  expect cells_in(tab, 1) == "0 0 2 12 01 1" and total(tab) == "2"
  expect tab.attribute(cell(4, 1), "aria-label") == "D, X: white or blue"
  expect tab.count(css("#cell-3-0 :is([data-state='1'], [data-state='2'])")) == 2

  // Every shortest history gives D blue, but its tip shows the whole cell.
  expect colors(tab, "D: white or blue") == [1, 2]
  tab.click("Undo")
  expect cells_in(tab, 1) == "0 0 2 2 0 ?"
  tab.click("Redo")
  tab.reload()
  expect cells_in(tab, 1) == "0 0 2 12 01 1" and total(tab) == "2"

  tab.click("Edit X")
  tab.click("Remove state 1")
  expect tab.is_visible("1 cell will become unknown.")
  tab.click("Save")
  expect cells_in(tab, 1) == "0 0 1 1 0 ?" and total(tab) == "1"
  expect tab.attribute(cell(4, 1), "aria-label") == "D, X: blue"
}

test "only a chosen state is added, and only while the switch is on" {
  set_time_limit(120s)

  tab = open_flag()
  expect not tab.is_checked("Add to cell")
  tab.click("Add to cell")
  tab.focus(css("#grid"))
  for key in ["ctrl+up", "1", "2", "2", "1", "2", "0"] { tab.press(key) }
  expect cells_in(tab, 1) == "01 02 2 12 02 0"

  // These are "the next state" on several states and on one, and then unknown.
  tab.click(cell(4, 1))
  tab.click(cell(6, 1))
  for key in ["up", "?"] { tab.press(key) }
  expect cells_in(tab, 1) == "01 02 2 0 ? 1"
  tab.click(role(:button, "blue"))
  tab.press_in(css("#grid"), "space")
  tab.click(role(:button, "unknown"))
  tab.click(cell(2, 1))
  expect cells_in(tab, 1) == "01 ? 2 0 ? 12"

  tab.click("Add to cell")
  tab.click(role(:button, "blue"))
  tab.click(cell(1, 1))
  for key in ["ctrl+down", "1"] { tab.press(key) }
  expect cells_in(tab, 1) == "2 ? 2 0 ? 1"
}

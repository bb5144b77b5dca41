import test_tabs { BrowserTab, css, open_tab, role }
import ../helpers {
  cell, cells_in, colors, column, counts, example_wings, hold_and_move, marked, open_six_species,
  paste_table, total,
}
import ../rules/helpers as samples { table_with }

with test_tabs

test "a click moves a cell through its states, and the tree follows" {
  tab = open_tab("/")
  tab.click(cell(1, 1))
  expect column(tab, 1) == "100001000000000111" and total(tab) == "27"
  expect marked(tab, "possible") == ["Frog", "Platypus + 16 more"]

  // An unknown cell never forces a change.
  tab.click(cell(1, 1))
  expect column(tab, 1) == "?00001000000000111" and total(tab) == "26"
  tab.click(cell(1, 1))
  expect column(tab, 1) == example_wings
}

test "a drag paints one column, and is one step to undo" {
  tab = open_tab("/")
  hold_and_move(tab, cell(5, 1), cell(1, 3))
  tab.hover(cell(2, 2))
  expect column(tab, 1) == "011111000000000111" and counts(tab) == "3 4 2 2 1 1 3 2 2 4 3"
  tab.pointer_up()
  tab.hover(cell(12, 1))
  expect column(tab, 1) == "011111000000000111" and column(tab, 2) == "000000010010100010"
  tab.click("Undo")
  expect column(tab, 1) == example_wings and tab.is_disabled("Undo")
  tab.press("ctrl+shift+z")
  expect column(tab, 1) == "011111000000000111"
}

test "a drag that ends outside the grid stops at its last row" {
  tab = open_tab("/")
  hold_and_move(tab, cell(3, 1), css("h1"))
  tab.pointer_up()
  expect column(tab, 1) == "111001000000000111"
}

test "Escape or Undo in the middle of a drag drops the stroke" {
  tab = open_tab("/")
  tab.click(cell(1, 2))
  for key in ["escape", "ctrl+z"] {
    hold_and_move(tab, cell(1, 1), cell(3, 1))
    tab.press(key)
    tab.pointer_up()
    expect column(tab, 1) == example_wings
  }

  expect total(tab) == "26"
}

test "a brush paints its own state, and only in a trait that has it" {
  tab = open_tab("/")
  tab.click("Trace Covering")
  tab.click(role(:button, "feathers"))
  tab.click(cell(15, 10))
  expect column(tab, 10) == "011111111002223333"
  tab.click(cell(1, 1))
  expect column(tab, 1) == example_wings
  expect tab.texts(css(".brushes [aria-pressed=true]")) == ["the next state"]
  tab.click(role(:button, "unknown"))
  tab.click(cell(6, 1))
  expect column(tab, 1) == "00000?000000000111" and counts(tab).starts_with("1 4")
}

test "a finger paints by tapping, and paints nothing by scrolling" {
  tab = test_tabs.open_blank_tab()
  tab.add_touch_screen()
  tab.visit("/")
  tab.finger_down(cell(1, 1), 5.0, 5.0)
  tab.cancel_touch()
  expect column(tab, 1) == example_wings
  tab.tap(cell(2, 1))
  expect column(tab, 1) == "010001000000000111"
}

test "a click paints one cell when the board is scrolled, and a right click paints none" {
  tab = open_tab("/")
  tab.resize(1000, 420)
  tab.scroll_by(css("#board"), 0.0, 200.0)
  place = tab.bounding_box(cell(10, 1))
  tab.right_click(cell(9, 1))
  hold_and_move(tab, cell(10, 1), cell(10, 2))
  tab.pointer_up()
  expect tab.bounding_box(cell(10, 1)).y == place.y
  tab.resize(1000, 900)
  expect column(tab, 1) == "000001000100000111"
}

// The states are red, white and blue, and the cells are red, red, blue, blue, red and unknown.
fn open_flag() -> BrowserTab {
  tab = open_six_species()
  paste_table(tab, table_with(["red", "white", "blue", "blue", "red", "?"]))
  tab.focus(css("#grid"))
  for key in ["down", "0"] { tab.press(key) }
  tab
}

test "a stroke adds its state to each cell, and removing that state takes it out again" {
  set_time_limit(120s)

  tab = open_flag()
  tab.click("Add to cell")
  tab.click(role(:button, "white"))
  hold_and_move(tab, cell(4, 1), cell(6, 1))
  tab.pointer_up()
  expect cells_in(tab, 1) == "0 0 2 12 01 1" and total(tab) == "2"
  expect tab.attribute(cell(4, 1), "aria-label") == "D, X: white or blue"
  expect tab.count(css("#cell-3-0 :is([data-state='1'], [data-state='2'])")) == 2

  // Every shortest history gives D blue, but its tip shows the whole cell.
  expect colors(tab, "D: white or blue") == [1, 2]
  tab.click("Undo")
  expect cells_in(tab, 1) == "0 0 2 2 0 ?"
  tab.click("Redo")
  tab.reload()
  expect cells_in(tab, 1) == "0 0 2 12 01 1" and total(tab) == "2"

  tab.click("Edit X")
  tab.click("Remove state 1")
  expect tab.is_visible("1 cell will become unknown.")
  tab.click("Save")
  expect cells_in(tab, 1) == "0 0 1 1 0 ?" and total(tab) == "1"
  expect tab.attribute(cell(4, 1), "aria-label") == "D, X: blue"
}

test "only a chosen state is added, and only while the switch is on" {
  set_time_limit(120s)

  tab = open_flag()
  expect not tab.is_checked("Add to cell")
  tab.click("Add to cell")
  tab.focus(css("#grid"))
  for key in ["ctrl+up", "1", "2", "2", "1", "2", "0"] { tab.press(key) }
  expect cells_in(tab, 1) == "01 02 2 12 02 0"

  // These are "the next state" on several states and on one, and then unknown.
  tab.click(cell(4, 1))
  tab.click(cell(6, 1))
  for key in ["up", "?"] { tab.press(key) }
  expect cells_in(tab, 1) == "01 02 2 0 ? 1"
  tab.click(role(:button, "blue"))
  tab.press_in(css("#grid"), "space")
  tab.click(role(:button, "unknown"))
  tab.click(cell(2, 1))
  expect cells_in(tab, 1) == "01 ? 2 0 ? 12"

  tab.click("Add to cell")
  tab.click(role(:button, "blue"))
  tab.click(cell(1, 1))
  for key in ["ctrl+down", "1"] { tab.press(key) }
  expect cells_in(tab, 1) == "2 ? 2 0 ? 1"
}

import test_tabs { css, open_tab, wait }
import ../helpers { cell, column, example_wings, open_deepest_tree, paste_table, paste_tree }

with test_tabs

test "a column can be typed" {
  tab = open_tab("/")
  tab.focus(css("#grid"))
  for key in ["right", "1", "?", "7", "down", "space", "ctrl+down", "delete", "1"] {
    tab.press(key)
  }

  expect column(tab, 2) == "1?0100010010100011" and column(tab, 1) == example_wings
}

test "a state that's a number is shown and typed as that number, even beside one of two digits" {
  tab = open_tab("/")
  paste_tree(tab, "((A,B),(C,D))")
  paste_table(tab, "Species,Toes\nA,2\nB,1\nC,0\nD,10")
  expect column(tab, 1).starts_with("210")
  tab.press_in(css("#grid"), "1")
  expect tab.attribute(cell(1, 1), "aria-label") == "A, Toes: 1"
}

test "the keys still undo while the switch has the focus" {
  tab = open_tab("/")
  tab.click(cell(1, 1))
  tab.click("Add to cell")
  tab.press("ctrl+z")
  expect column(tab, 1) == example_wings
}

test "the keys reach the last row of a large grid" {
  set_time_limit(120s)

  tab = open_deepest_tree()
  tab.focus(css("#grid"))
  for key in ["ctrl+down", "1"] { tab.press(key) }
  wait(100ms)
  expect tab.attribute(cell(500, 1), "aria-label") == "s500, a: 1"
  (row, board) = (tab.bounding_box(cell(500, 1)), tab.bounding_box(css("#board")))
  tip = tab.bounding_box(css(".node[aria-label='s500: 1']"))
  expect row.overlaps(board) and (tip.y + tip.height / 2.0 - row.y - row.height / 2.0).abs() < 1.0
}

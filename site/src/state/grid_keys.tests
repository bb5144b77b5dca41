import test_tabs { css, open_tab, wait }
import ../helpers { cell, column, example_wings, open_deepest_tree }

with test_tabs

test "a column can be typed" {
  tab = open_tab("/")
  tab.focus(css("#grid"))
  for key in ["right", "1", "?", "7", "down", "space", "ctrl+down", "delete", "1"] {
    tab.press(key)
  }

  expect column(tab, 2) == "1?0100010010100011" and column(tab, 1) == example_wings
}

test "the keys still undo while the switch has the focus" {
  tab = open_tab("/")
  tab.click(cell(1, 1))
  tab.click("Add to cell")
  tab.press("ctrl+z")
  expect column(tab, 1) == example_wings
}

test "the keys reach the last row of a large grid" {
  set_time_limit(120s)

  tab = open_deepest_tree()
  tab.focus(css("#grid"))
  for key in ["ctrl+down", "1"] { tab.press(key) }
  wait(100ms)
  expect tab.attribute(cell(500, 1), "aria-label") == "s500, a: 1"
  (row, board) = (tab.bounding_box(cell(500, 1)), tab.bounding_box(css("#board")))
  tip = tab.bounding_box(css(".node[aria-label='s500: 1']"))
  expect row.overlaps(board) and (tip.y + tip.height / 2.0 - row.y - row.height / 2.0).abs() < 1.0
}

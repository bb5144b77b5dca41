import test_tabs { css, open_tab }
import ../helpers { cell, column, example_wings, marked, paste_table, paste_tree, total }

with test_tabs

test "a click moves a cell through its states, and the tree follows" {
  tab = open_tab("/")
  tab.click(cell(1, 1))
  expect column(tab, 1) == "100001000000000111" and total(tab) == "27"
  expect marked(tab, "possible") == ["Frog", "Platypus + 16 more"]

  // An unknown cell never forces a change.
  tab.click(cell(1, 1))
  expect column(tab, 1) == "?00001000000000111" and total(tab) == "26"
  tab.click(cell(1, 1))
  expect column(tab, 1) == example_wings
}

test "a state that's a number is shown and typed as that number, even beside one of two digits" {
  tab = open_tab("/")
  paste_tree(tab, "((A,B),(C,D))")
  paste_table(tab, "Species,Toes\nA,2\nB,1\nC,0\nD,10")
  expect column(tab, 1).starts_with("210")
  tab.press_in(css("#grid"), "1")
  expect tab.attribute(cell(1, 1), "aria-label") == "A, Toes: 1"
}

import test_tabs { open_tab }
import ../helpers { drawn_tree, paste_tree }

with test_tabs

test "the lines lead from the root to the names just as the pasted brackets do" {
  tab = open_tab("/")
  tab.set_reduced_motion(true)
  for newick in ["(A,B)", "(((A,B),C),D)", "(A,(B,C,(D,E),F),((G,H),I))"] {
    paste_tree(tab, newick)
    expect drawn_tree(tab) == newick
  }
}

test "the lines follow a swap, and its undoing" {
  tab = open_tab("/")
  tab.set_reduced_motion(true)
  paste_tree(tab, "(A,(B,C,(D,E),F),((G,H),I))")
  tab.click("Ancestor of D + E: absent or present")
  tab.click("Swap with…")
  tab.click("A: unknown")
  expect drawn_tree(tab) == "((D,E),(B,C,A,F),((G,H),I))"
  tab.click("Undo")
  expect drawn_tree(tab) == "(A,(B,C,(D,E),F),((G,H),I))"
}

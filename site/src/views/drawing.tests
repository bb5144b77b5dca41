import test_tabs { css, open_tab }
import ../helpers { colors, drawn_tree, marked, paste_tree }

with test_tabs

test "the lines lead from the root to the names just as the pasted brackets do" {
  tab = open_tab("/")
  tab.set_reduced_motion(true)
  for newick in ["(A,B)", "(((A,B),C),D)", "(A,(B,C,(D,E),F),((G,H),I))"] {
    paste_tree(tab, newick)
    expect drawn_tree(tab) == newick
  }
}

test "the lines follow a swap, and its undoing" {
  tab = open_tab("/")
  tab.set_reduced_motion(true)
  paste_tree(tab, "(A,(B,C,(D,E),F),((G,H),I))")
  tab.click("Ancestor of D + E: absent or present")
  tab.click("Swap with…")
  tab.click("A: unknown")
  expect drawn_tree(tab) == "((D,E),(B,C,A,F),((G,H),I))"
  tab.click("Undo")
  expect drawn_tree(tab) == "(A,(B,C,(D,E),F),((G,H),I))"
}

test "wings are drawn as arising twice" {
  tab = open_tab("/")
  expect marked(tab, "certain") == ["Bat", "Ostrich + Penguin + Eagle"]
  expect marked(tab, "possible").is_empty()
  expect colors(tab, "Ancestor of Penguin + Eagle: present") == [1]
  expect colors(tab, "The root: absent") == [0]
}

test "a branch runs from its parent to its own node, and changes color at its diamond" {
  tab = open_tab("/")
  lines = [1, 2, 3].map(number => css("[data-branch='Bat'] line:nth-of-type({number})"))
  expect lines.map(line => tab.attribute(line, "data-state") else "") == ["0", "0", "1"]
  parent = css("svg:has(> .node[aria-label='Ancestor of Bat + 5 more: absent'])")
  tip = css("svg:has(> .node[aria-label='Bat: present'])")
  for axis in ["x", "y"] {
    expect tab.attribute(lines[0], "{axis}1") == tab.attribute(parent, axis)
    expect tab.attribute(lines[2], "{axis}2") == tab.attribute(tip, axis)
  }
}

test "an unknown cell has a hollow tip, and no change on its branch" {
  tab = open_tab("/")
  tab.click("Trace Warm blood")
  expect tab.count(css(".node .unknown")) == 1
  expect tab.count(css(".node[aria-label='Tyrannosaurus: unknown'] .unknown")) == 1
  expect marked(tab, "possible") == ["Ostrich + Penguin + Eagle", "Tyrannosaurus + 3 more"]
}

test "an ambiguous ancestor has a slice for each state, and stripes on its branches" {
  tab = open_tab("/")
  tab.click("Trace Hooves")
  expect colors(tab, "Ancestor of Hippo + Dolphin: absent or present") == [0, 1]
  expect tab.count(css(".node.ambiguous")) == 2
  expect marked(tab, "possible") == ["Cow", "Cow + Hippo + Dolphin", "Dolphin", "Hippo"]
  expect marked(tab, "certain").is_empty()
  expect tab.count(css("[data-branch='Dolphin'] .stripe")) == 2
  expect tab.count(css("[data-branch='Seal'] .stripe")) == 0
}

test "each tip is level with its row" {
  tab = open_tab("/")
  for (label, name) in [("Frog: absent", "Frog"), ("Eagle: present", "Eagle")] {
    (tip, row) = (
      tab.bounding_box(css(".node[aria-label='{label}']")),
      tab.bounding_box(css(".species", text: name)),
    )
    expect (tip.y + tip.height / 2.0 - row.y - row.height / 2.0).abs() < 1.0
  }
}

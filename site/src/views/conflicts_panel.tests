import test_tabs { BrowserTab, css, open_tab, role }
import ../helpers { cell, drawn_tree, open_example, paste_table, paste_tree, section, total }
import ../rules/helpers as samples { table_with }

with test_tabs

fn open_conflicts() -> BrowserTab {
  tab = open_tab("/")
  tab.click(section("Conflicts"))
  tab
}

test "a trait's disagreements are listed" {
  tab = open_conflicts()
  tab.click("Only pairs with Wings")
  expect tab.texts(css(".choice"))
    == ["Flippers", "Milk", "Live birth", "Two-legged", "Horny beak", "Sonar"].map(
      other => "Wings against {other}"
    )
  tab.click("Trace Hooves")
  expect tab.texts(css(".choice")) == ["Hooves against Covering"]
}

test "a pair's evidence is shown, and is marked in the grid" {
  tab = open_conflicts()
  tab.click("Wings against Milk")
  expect tab.texts(css(".evidence p"))
    == ["All 4 of these combinations occur. This tree sides with Milk."]
  expect tab.texts(css(".evidence td:first-child"))
    == ["Frog + 3 more", "Platypus + 8 more", "Ostrich, Penguin, Eagle", "Bat"]
  expect tab.texts(css(".evidence .named-swatch > :last-child")).join(" ")
    == "absent absent absent present present absent present present"
  expect tab.texts(css(".grid tr:has(.evidence) .species"))
    == ["Frog", "Platypus", "Bat", "Ostrich"]
  expect tab.texts(css(".in-conflict .name")) == ["Wings", "Milk"]
  tab.click("Wings against Flippers")
  expect tab.has_text(css(".evidence p"), "This tree fits neither trait.")
}

test "making the only witness unknown ends a conflict" {
  tab = open_conflicts()
  tab.click("Wings against Milk")
  tab.click(cell(6, 1))
  expect tab.count(css(".evidence")) == 0
  expect not tab.is_visible("Wings against Milk") and tab.is_visible("Wings against Flippers")
}

test "traits that all fit one tree have no conflicts, however wrong the tree is" {
  tab = open_conflicts()
  open_example(tab, "Scrambled primates (made-up DNA)")
  expect tab.has_text(role(:tabpanel), "No two traits disagree.")
  expect tab.texts(section("Conflicts")) == ["Conflicts 0"]
}

test "a cell of several states counts for a swap, but not for a conflict" {
  set_time_limit(120s)

  tab = open_tab("/")
  tab.set_reduced_motion(true)
  paste_tree(tab, "((A,B),(C,D));")
  paste_table(tab, table_with(["0", "1/2", "0", "1"]))
  tab.click(section("Swaps"))
  expect total(tab) == "2" and tab.count(css(".suggestion")) == 1
  tab.click(css(".suggestion > button"))
  expect drawn_tree(tab) == "((A,C),(B,D))" and total(tab) == "1"
  tab.click("Undo")

  paste_table(tab, "Species,X,Y\nA,0,0\nB,1/2,0\nC,0,1\nD,1,1")
  tab.click(section("Conflicts"))
  expect tab.texts(css(".panel .empty")) == [
    "No two traits disagree in their cells of one state. Cells of several states aren't compared.",
  ]
  tab.focus(css("#grid"))
  for key in ["down", "1"] { tab.press(key) }
  expect tab.texts(css(".choice")) == ["X against Y"]
}

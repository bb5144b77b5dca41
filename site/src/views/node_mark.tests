import test_tabs { css, open_tab, role }
import ../helpers { column, counts, paste_tree, rows, total }

with test_tabs

const birds = "Ancestor of Ostrich + Penguin + Eagle: present"

test "any two branches can trade places, and their cells go with them" {
  tab = open_tab("/")
  tab.click(role(:button, birds))
  expect tab.texts(css("[data-shade] .species")) == ["Ostrich", "Penguin", "Eagle"]
  tab.click("Swap with…")

  // The birds' 5 nodes and their 6 ancestors are ruled out.
  expect tab.count(css(".partner")) == 35 - 11
  tab.click(role(:button, "Kangaroo: absent"))
  expect rows(tab)[2..5] == ["Ostrich", "Penguin", "Eagle"] and rows(tab)[17] == "Kangaroo"
  expect column(tab, 1) == "001110010000000000" and counts(tab).starts_with("2 4 2 2 3")
}

test "a branch can't be swapped with a part of itself, and Escape gives up" {
  tab = open_tab("/")
  tab.click(role(:button, birds))
  tab.click("Swap with…")
  tab.click(role(:button, "Eagle: present"))
  expect tab.texts(css(".picked [role=status]")) == ["Eagle: present"]
  tab.click("Swap with…")
  tab.press("escape")
  tab.click(role(:button, "Bat: present"))
  expect total(tab) == "26" and tab.is_disabled("Undo")
  tab.click(role(:button, "The root: absent"))
  expect not tab.is_visible("Swap with…")
}

test "a swap can be made by the keys" {
  tab = open_tab("/")
  tab.focus(role(:button, "The root: absent"))
  for key in ["down", "enter"] { tab.press(key) }
  tab.press_in("Swap with…", "enter")
  for key in ["down", "down", "down", "enter"] { tab.press(key) }
  expect rows(tab)[..2] == ["Platypus", "Frog"]
}

test "a picked branch is let go when the tree changes under it" {
  tab = open_tab("/")
  tab.click(role(:button, birds))
  tab.click("Swap with…")
  paste_tree(tab, "(Bat,(Frog,Eagle))")
  expect tab.count(css(".picked, .partner, .shade")) == 0
  tab.click(role(:button, "Bat: present"))
  expect rows(tab) == ["Bat", "Frog", "Eagle"] and tab.count(css(".picked, .shade")) == 2
}

import test_tabs { css, wait }
import ../helpers { cell, open_deepest_tree, total }

with test_tabs

test "a large tree is searched in the background, and an edit starts the search again" {
  set_time_limit(120s)

  tab = open_deepest_tree()
  expect total(tab) == "8" and tab.count(css("progress")) == 1
  wait(5ms)

  // This adds a change near the top of the ladder, which no one swap removes.
  tab.click(cell(9, 1))
  tab.click(cell(9, 1))
  expect total(tab) == "9" and tab.count(css(".pair")) == 0
  wait(1s)
  tab.click(css(".upper button"))
  expect tab.bounding_box(css(".node[aria-label='s250: 0']"))
    .overlaps(tab.bounding_box(css("#board")))
  expect tab.texts(css(".pair"))[0] == "s250 ⇄ s251"
    and tab.texts(css(".saving"))[0] == "9 → 5 changes"
}

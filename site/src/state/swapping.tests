import test_tabs { BrowserTab, css, open_tab, wait }
import ../helpers { cell, paste_table, paste_tree, section, total }
import ../rules/helpers as samples { ladder }

with test_tabs

// A ladder of 500 species, which is the largest and deepest tree that the page takes. In every
// trait the first 250 species have a 1, except that the 250th and the 251st are the wrong way
// round.
fn open_ladder() -> BrowserTab {
  var table_text = "Species,a,b,c,d"
  for number in 1..=500 {
    table_text.add(
      "\ns{number}{(if number < 250 or number == 251 { ",1" } else { ",0" }).repeat(4)}"
    )
  }

  tab = open_tab("/")
  paste_tree(tab, ladder(500))
  tab.click(section("Swaps"))
  paste_table(tab, table_text)
  tab
}

test "a large tree is searched in the background, and an edit starts the search again" {
  set_time_limit(120s)

  tab = open_ladder()
  expect total(tab) == "8" and tab.count(css("progress")) == 1
  wait(5ms)

  // This adds a change near the top of the ladder, which no one swap removes.
  tab.click(cell(9, 1))
  tab.click(cell(9, 1))
  expect total(tab) == "9" and tab.count(css(".pair")) == 0
  wait(1s)
  tab.click(css(".upper button"))
  expect tab.bounding_box(css(".node[aria-label='s250: 0']"))
    .overlaps(tab.bounding_box(css("#board")))
  expect tab.texts(css(".pair"))[0] == "s250 ⇄ s251"
    and tab.texts(css(".saving"))[0] == "9 → 5 changes"
}

test "the keys reach the last row of a large grid" {
  set_time_limit(120s)

  tab = open_ladder()
  tab.focus(css("#grid"))
  for key in ["ctrl+down", "1"] { tab.press(key) }
  wait(100ms)
  expect tab.attribute(cell(500, 1), "aria-label") == "s500, a: 1"
  (row, board) = (tab.bounding_box(cell(500, 1)), tab.bounding_box(css("#board")))
  tip = tab.bounding_box(css(".node[aria-label='s500: 1']"))
  expect row.overlaps(board) and (tip.y + tip.height / 2.0 - row.y - row.height / 2.0).abs() < 1.0
}

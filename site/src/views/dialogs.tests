import test_tabs { css, open_tab, wait }
import ../helpers { click_in_place, total }

with test_tabs

test "a double click on a dialog's button paints nothing, and a later click there does" {
  set_time_limit(120s)

  (opener, button) =
    each(("Edit Wings", "Save"), ("Paste a table", "Cancel"), ("Paste a tree", "Cancel"))
  tab = open_tab("/")
  tab.resize(1366, 768)
  before = tab.texts(css(".grid td"))
  tab.click(opener)
  if each(false, true) {
    tab.double_click(button)
  } else {
    tab.click(button)
    wait(120ms)
    click_in_place(tab)
  }

  expect tab.count(css("dialog")) == 0 and total(tab) == "26"
  expect tab.texts(css(".grid td")) == before
  wait(500ms)
  click_in_place(tab)
  expect tab.texts(css(".grid td")) != before
}

import test_tabs { BrowserTab, css, open_tab, wait }
import ../helpers { cell, click_in_place, column, paste_table, paste_tree, section, total }

with test_tabs

test "a double click on a dialog's button paints nothing, and a later click there does" {
  set_time_limit(120s)

  (opener, button) =
    each(("Edit Wings", "Save"), ("Paste a table", "Cancel"), ("Paste a tree", "Cancel"))
  tab = open_tab("/")
  tab.resize(1366, 768)
  before = tab.texts(css(".grid td"))
  tab.click(opener)
  if each(false, true) {
    tab.double_click(button)
  } else {
    tab.click(button)
    wait(120ms)
    click_in_place(tab)
  }

  expect tab.count(css("dialog")) == 0 and total(tab) == "26"
  expect tab.texts(css(".grid td")) == before
  wait(500ms)
  click_in_place(tab)
  expect tab.texts(css(".grid td")) != before
}

const species: List<Text> = List.filled_by(24, row => "S{row}")

const wide_table = "Species"
  + List.filled_by(24, number => ",T{number}").join("")
  + species.map(name => "\n{name}{",0".repeat(24)}").join("")

// The grid fills the window, so that there's a cell behind each of a dialog's buttons.
fn open_wide_grid() -> BrowserTab {
  tab = open_tab("/")
  tab.resize(880, 1000)
  paste_tree(tab, "({species.join(",")})")
  paste_table(tab, wide_table)
  wait(1s)
  tab
}

// The first of the two clicks has just been made.
fn expect_second_click_dropped(tab: BrowserTab) {
  wait(120ms)
  before = tab.texts(css(".grid td, .panel h2"))
  expect tab.count(css(".grid td:hover")) == 1
  click_in_place(tab)
  expect tab.texts(css(".grid td, .panel h2")) == before

  wait(500ms)
  click_in_place(tab)
  expect tab.texts(css(".grid td, .panel h2")) != before
}

test "whichever dialog or menu a click closes, a second click there does nothing" {
  set_time_limit(120s)

  tab = open_wide_grid()
  for (opener, closer) in [
    ("Paste a table", "Cancel"),
    ("Paste a table", "Use this table"),
    ("Paste a tree", "Cancel"),
    ("Paste a tree", "Use this tree"),
    ("Add a trait", "Cancel"),
    ("How it works", "Close"),
  ] {
    tab.click(opener)
    if closer == "Use this table" { tab.paste("Table", wide_table) }
    if closer == "Use this tree" { tab.click("Start from the open tree") }
    tab.click(closer)
    expect_second_click_dropped(tab)
  }

  // A click outside closes these.
  for opener in ["How it works", "Examples", "Export"] {
    tab.focus(opener)
    tab.hover(cell(22, 18))
    tab.press("enter")
    click_in_place(tab)
    expect_second_click_dropped(tab)
  }
}

test "a second tap paints nothing, though a finger doesn't land in just the same place" {
  set_time_limit(120s)

  tab = open_wide_grid()
  before = tab.texts(css(".grid td"))
  tab.click("Paste a tree")
  (button, grid) = (tab.bounding_box("Cancel"), tab.bounding_box(css("#grid")))
  tab.finger_down("Cancel", 20.0, 10.0)
  tab.finger_up()
  for pause in [120ms, 500ms] {
    expect tab.texts(css(".grid td")) == before
    wait(pause)
    tab.finger_down(css("#grid"), button.x - grid.x + 32.0, button.y - grid.y + 20.0)
    tab.finger_up()
  }

  expect tab.texts(css(".grid td")) != before
}

test "a second click does nothing to a field that was behind a dialog" {
  tab = open_tab("/")
  tab.focus("How it works")
  tab.hover("Title of the study")
  tab.press("enter")
  for _ in 0..2 { click_in_place(tab) }
  expect tab.is_focused("How it works")
  wait(500ms)
  click_in_place(tab)
  expect tab.is_focused("Title of the study")
}

test "a second click paints nothing when the first has scrolled the grid under the pointer" {
  set_time_limit(120s)

  tab = open_wide_grid()
  tab.click("Summary")
  tab.scroll_by(css("h1"), 0.0, 600.0)
  tab.click(section("Swaps"))
  expect_second_click_dropped(tab)
}

test "quick clicks on the grid all paint, even just after a dialog has closed" {
  tab = open_tab("/")
  tab.click("Paste a tree")
  tab.click("Cancel")
  tab.double_click(cell(1, 1))
  tab.click(cell(2, 1))
  for _ in 0..3 { click_in_place(tab) }
  expect column(tab, 1) == "?10001000000000111"
}

test "a tap paints where a finger that was scrolling came down earlier" {
  tab = open_tab("/")
  tab.click("Paste a table")
  (button, grid) = (tab.bounding_box("Cancel"), tab.bounding_box(css("#grid")))
  tab.finger_down("Cancel", 20.0, 10.0)
  tab.cancel_touch()
  tab.press("escape")
  wait(1s)
  before = tab.texts(css(".grid td"))
  tab.finger_down(css("#grid"), button.x - grid.x + 20.0, button.y - grid.y + 10.0)
  tab.finger_up()
  expect tab.texts(css(".grid td")) != before
}

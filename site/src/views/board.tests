import test_tabs { BoundingBox, BrowserTab, css, open_tab }
import ../helpers { cell, paste_table, paste_tree }

with test_tabs

// Opens a tree that's shaped like a ladder, with the root near its top.
fn open_ladder(width: Int, species: [Text], trait_count: Size) -> BrowserTab {
  tab = open_tab("/")
  tab.resize(width, 800)
  last = species.size - 1
  paste_tree(
    tab,
    species[..last].map(name => "({name},").join("") + species[last] + ")".repeat(last),
  )
  var text = "Species" + List.filled_by(trait_count, column => ",Trait {column + 1}").join("")
  for row, name in species {
    text.add(
      "\n{name}" + List.filled_by(trait_count, column => ",{row / (column % 7 + 2) % 2}").join("")
    )
  }

  paste_table(tab, text)
  tab
}

fn numbered(name: Str, count: Size) -> List<Text> {
  List.filled_by(count, row => "{name}{row + 1}")
}

fn right_of(box: BoundingBox) -> F64 { box.x + box.width }

fn is_between(box: BoundingBox, left: F64, right: F64) -> Bool {
  left - 1.0 <= box.x and right_of(box) <= right + 1.0
}

// The edges of the part of the board in which traits can be seen.
fn traits_room(tab: BrowserTab) -> (F64, F64) {
  (right_of(tab.bounding_box(css("thead .species"))), right_of(tab.bounding_box(css("#board"))))
}

fn is_uncovered(tab: BrowserTab, target: Str) -> Bool {
  (left, right) = traits_room(tab)
  is_between(tab.bounding_box(target), left, right)
}

fn is_cursor_in_view(tab: BrowserTab) -> Bool { is_uncovered(tab, css(".at-cursor .selected")) }

// Whether the total and every dot are between the board's left edge and the names.
fn is_tree_in_view(tab: BrowserTab) -> Bool {
  (left, right) = (tab.bounding_box(css("#board")).x, tab.bounding_box(css("thead .species")).x)
  tab.bounding_boxes(css(".total, .node .pie")).all(box => is_between(box, left, right))
}

test "the tree, the names and the total stay in view beside the last of 80 traits" {
  set_time_limit(480s)

  tab = open_ladder(1200, numbered("Species_", 40), 80)
  tab.scroll_by(css("#board"), 5000.0, 0.0)
  tab.click("Trace Trait 80")
  expect is_tree_in_view(tab) and is_uncovered(tab, cell(1, 80))
  tab.focus(css("#grid"))
  for _ in 0..79 {
    tab.press("left")
    expect is_cursor_in_view(tab)
  }

  expect tab.texts(css(".panel h2")) == ["Trait 1"]
}

const long_name = "Pseudotyrannochthonius_octospinosus_of_the_western_caves_"

fn expect_room_for_all(tab: BrowserTab) {
  (left, right) = traits_room(tab)
  columns = tab.bounding_boxes(css("thead th:not(.species)"))
  expect is_tree_in_view(tab) and columns.count(box => is_between(box, left, right)) >= 6
  expect tab.bounding_box(css(".drawing")).width >= 150.0
  tips = tab.bounding_boxes(css(".tip .pie"))
  for row in tab.bounding_boxes(css("tbody .species")) {
    expect tips.any(tip => (tip.y + tip.height / 2.0 - row.y - row.height / 2.0).abs() < 1.0)
  }
}

test "any wide window has room for the tree, the names and six columns, however it's scrolled" {
  set_time_limit(240s)

  tab = open_ladder(1000, numbered(each("S", long_name), 26), 50)
  for width in [1200, 1400, 1920] {
    // The divider starts as far to the left as a narrower window lets it go. Shift leaves it there.
    tab.resize(1000, 800)
    tab.press_in(css("[role=separator]"), "home")
    tab.resize(width, 800)
    for divider_key in ["shift", "home", "end"] {
      tab.press_in(css("[role=separator]"), divider_key)
      for (across, down) in [(-5000.0, -5000.0), (333.0, 70.0), (5000.0, 5000.0)] {
        tab.scroll_by(css("#board"), across, down)
        expect_room_for_all(tab)
      }
    }
  }
}

test "no key leaves the cursor hidden" {
  set_time_limit(120s)

  tab = open_ladder(1200, numbered(each("S", long_name), 26), 50)
  tab.focus(css("#grid"))
  for key in ["end", "ctrl+down", "home", "right", "ctrl+right", "ctrl+left"] {
    tab.press(key)
    expect is_cursor_in_view(tab)
  }

  for keys in ["down", "right", "1", "space", "enter", "shift+tab tab"] {
    tab.scroll_by(css("#board"), 400.0, 0.0)
    expect not is_cursor_in_view(tab)
    for key in keys.words() { tab.press(key) }
    expect is_cursor_in_view(tab)
  }

  // Tab also goes through the traits' names. The browser only scrolls to one that's wholly hidden.
  tab.focus("Trace Trait 30")
  for number in reverse 18..30 {
    tab.press("shift+tab")
    heading = "Trace Trait {number}"
    expect tab.is_focused(heading) and right_of(tab.bounding_box(heading)) > traits_room(tab).0
  }
}

test "the tree can be used without losing the traced column" {
  set_time_limit(120s)

  tab = open_ladder(1200, numbered("Species_", 12), 50)
  tab.scroll_by(css("#board"), 5000.0, 0.0)
  tab.click("Trace Trait 50")
  place = tab.bounding_box(cell(1, 50))
  tab.click(css("#node-1"))
  expect tab.texts(css("[data-shade] .species")) == ["Species 1"]
  tab.click(css(".changes li:first-child .branch-link"))
  tab.press("left")
  tab.focus("Title of the study")
  expect tab.bounding_box(cell(1, 50)) == place
}

// Only the rows near the visible ones are drawn, so the long name isn't at first.
test "a long name far down the grid doesn't push the cursor's column out of view" {
  set_time_limit(120s)

  tab = open_ladder(1200, numbered("S", 399) + numbered(long_name, 1), 20)
  tab.press_in(css("#grid"), "end")
  expect is_uncovered(tab, cell(1, 20))
  tab.scroll_by(css("#board"), 0.0, 20000.0)
  expect is_uncovered(tab, cell(400, 20))
}

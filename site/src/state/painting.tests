import test_tabs { BrowserTab, css, open_tab }
import ../helpers { column, hold_and_move, open_example, total }

with test_tabs

// Each cell by its species and trait, as in "Bat, Wings".
fn cell_of(name: Str) -> Text { css("td[aria-label^='{name}:']") }

// A place in the window, which stays where it is when the page moves.
data Spot { x: F64, y: F64 }

fn middle_of(tab: BrowserTab, target: Str) -> Spot {
  box = tab.bounding_box(target)
  Spot { x: box.x + box.width / 2.0, y: box.y + box.height / 2.0 }
}

fn move_to(tab: BrowserTab, spot: Spot) {
  page = tab.bounding_box(css(".app"))
  tab.point_at(css(".app"), spot.x - page.x, spot.y - page.y)
}

fn press_and_move(tab: BrowserTab, from: Spot, across: F64, down: F64) {
  move_to(tab, from)
  tab.pointer_down()
  move_to(tab, Spot { x: from.x + across, y: from.y + down })
  tab.pointer_up()
}

// The labels of the cells that these steps change, as in "Bat, Wings: unknown".
fn changed_by(tab: BrowserTab, steps: fn()) -> List<Text> {
  before = tab.texts(css(".grid td"))
  steps()
  width = tab.count(css(".count"))
  var changed = List<Text>()
  for place, text in tab.texts(css(".grid td")) {
    if text != before[place] {
      changed.push(tab.name_of(css("#cell-{place / width}-{place % width}")))
    }
  }

  changed
}

fn open_at(width: Int, height: Int) -> BrowserTab {
  tab = open_tab("/")
  tab.resize(width, height)
  tab
}

test "a click that slips paints one cell at the bottom of a narrow page" {
  set_time_limit(120s)

  (name, state) = each(("Eagle, Milk", "present"), ("Penguin, Flippers", "unknown"))
  tab = open_at(860, 900)
  tab.click("Trace Flippers")
  tab.scroll_by(css("h1"), 0.0, 5000.0)
  expect changed_by(tab, () => press_and_move(tab, middle_of(tab, cell_of(name)), 1.0, 0.0))
    == ["{name}: {state}"]
}

test "a click that slips paints one cell at the end of the board" {
  set_time_limit(120s)

  tab = open_at(1366, 650)
  open_example(tab, "Plants that eat animals")
  tab.scroll_by(css("#board"), 0.0, 5000.0)
  middle = middle_of(tab, cell_of("Roridula, Rootless"))
  expect changed_by(tab, () => press_and_move(tab, Spot { ..middle, y: middle.y - 6.0 }, 1.0, 0.0))
    == ["Roridula, Rootless: present"]
}

test "a drag down a column paints a run, which one Undo takes back" {
  set_time_limit(120s)

  tab = open_at(1366, 768)
  milk = column(tab, 5)
  painted = changed_by(tab, () => {
    hold_and_move(tab, cell_of("Crocodile, Milk"), cell_of("Ostrich, Milk"))
    tab.pointer_up()
  })

  expect painted == ["Crocodile", "Tyrannosaurus", "Ostrich"].map(name => "{name}, Milk: present")
  tab.click("Undo")
  expect column(tab, 5) == milk and total(tab) == "26" and tab.is_disabled("Undo")
}

import test_tabs { BrowserTab, css, open_tab, role }
import ../helpers {
  cell, column, counts, example_wings, hold_and_move, open_example, paste_tree, total,
}
import ../rules/helpers as samples { six_species }

with test_tabs

test "a drag paints one column, and is one step to undo" {
  tab = open_tab("/")
  hold_and_move(tab, cell(5, 1), cell(1, 3))
  tab.hover(cell(2, 2))
  expect column(tab, 1) == "011111000000000111" and counts(tab) == "3 4 2 2 1 1 3 2 2 4 3"
  tab.pointer_up()
  tab.hover(cell(12, 1))
  expect column(tab, 1) == "011111000000000111" and column(tab, 2) == "000000010010100010"
  tab.click("Undo")
  expect column(tab, 1) == example_wings and tab.is_disabled("Undo")
  tab.press("ctrl+shift+z")
  expect column(tab, 1) == "011111000000000111"
}

test "a drag that ends outside the grid stops at its last row" {
  tab = open_tab("/")
  hold_and_move(tab, cell(3, 1), css("h1"))
  tab.pointer_up()
  expect column(tab, 1) == "111001000000000111"
}

test "Escape or Undo in the middle of a drag drops the stroke" {
  tab = open_tab("/")
  tab.click(cell(1, 2))
  for key in ["escape", "ctrl+z"] {
    hold_and_move(tab, cell(1, 1), cell(3, 1))
    tab.press(key)
    tab.pointer_up()
    expect column(tab, 1) == example_wings
  }

  expect total(tab) == "26"
}

test "a finger paints by tapping, and paints nothing by scrolling" {
  tab = test_tabs.open_blank_tab()
  tab.add_touch_screen()
  tab.visit("/")
  tab.finger_down(cell(1, 1), 5.0, 5.0)
  tab.cancel_touch()
  expect column(tab, 1) == example_wings
  tab.tap(cell(2, 1))
  expect column(tab, 1) == "010001000000000111"
}

test "a click paints one cell when the board is scrolled, and a right click paints none" {
  tab = open_tab("/")
  tab.resize(1000, 420)
  tab.scroll_by(css("#board"), 0.0, 200.0)
  place = tab.bounding_box(cell(10, 1))
  tab.right_click(cell(9, 1))
  hold_and_move(tab, cell(10, 1), cell(10, 2))
  tab.pointer_up()
  expect tab.bounding_box(cell(10, 1)).y == place.y
  tab.resize(1000, 900)
  expect column(tab, 1) == "000001000100000111"
}

// Each cell by its species and trait, as in "Bat, Wings".
fn cell_of(name: Str) -> Text { css("td[aria-label^='{name}:']") }

// A place in the window, which stays where it is when the page moves.
data Spot { x: F64, y: F64 }

fn middle_of(tab: BrowserTab, target: Str) -> Spot {
  box = tab.bounding_box(target)
  Spot { x: box.x + box.width / 2.0, y: box.y + box.height / 2.0 }
}

fn move_to(tab: BrowserTab, spot: Spot) {
  page = tab.bounding_box(css(".app"))
  tab.point_at(css(".app"), spot.x - page.x, spot.y - page.y)
}

fn press_and_move(tab: BrowserTab, from: Spot, across: F64, down: F64) {
  move_to(tab, from)
  tab.pointer_down()
  move_to(tab, Spot { x: from.x + across, y: from.y + down })
  tab.pointer_up()
}

// The labels of the cells that these steps change, as in "Bat, Wings: unknown".
fn changed_by(tab: BrowserTab, steps: fn()) -> List<Text> {
  before = tab.texts(css(".grid td"))
  steps()
  width = tab.count(css(".count"))
  var changed = List<Text>()
  for place, text in tab.texts(css(".grid td")) {
    if text != before[place] {
      changed.push(tab.name_of(css("#cell-{place / width}-{place % width}")))
    }
  }

  changed
}

fn open_at(width: Int, height: Int) -> BrowserTab {
  tab = open_tab("/")
  tab.resize(width, height)
  tab
}

test "a click that slips paints one cell at the bottom of a narrow page" {
  set_time_limit(120s)

  (name, state) = each(("Eagle, Milk", "present"), ("Penguin, Flippers", "unknown"))
  tab = open_at(860, 900)
  tab.click("Trace Flippers")
  tab.scroll_by(css("h1"), 0.0, 5000.0)
  expect changed_by(tab, () => press_and_move(tab, middle_of(tab, cell_of(name)), 1.0, 0.0))
    == ["{name}: {state}"]
}

test "a click that slips paints one cell at the end of the board" {
  set_time_limit(120s)

  tab = open_at(1366, 650)
  open_example(tab, "Plants that eat animals")
  tab.scroll_by(css("#board"), 0.0, 5000.0)
  middle = middle_of(tab, cell_of("Roridula, Rootless"))
  expect changed_by(tab, () => press_and_move(tab, Spot { ..middle, y: middle.y - 6.0 }, 1.0, 0.0))
    == ["Roridula, Rootless: present"]
}

test "a drag down a column paints a run, which one Undo takes back" {
  set_time_limit(120s)

  tab = open_at(1366, 768)
  milk = column(tab, 5)
  painted = changed_by(tab, () => {
    hold_and_move(tab, cell_of("Crocodile, Milk"), cell_of("Ostrich, Milk"))
    tab.pointer_up()
  })

  expect painted == ["Crocodile", "Tyrannosaurus", "Ostrich"].map(name => "{name}, Milk: present")
  tab.click("Undo")
  expect column(tab, 5) == milk and total(tab) == "26" and tab.is_disabled("Undo")
}

test "a drag that turns back paints only as far as where it's let go" {
  set_time_limit(120s)

  tab = open_at(1366, 768)
  painted = changed_by(tab, () => {
    hold_and_move(tab, cell_of("Frog, Wings"), cell_of("Human, Wings"))
    tab.hover(cell_of("Platypus, Wings"))
    tab.pointer_up()
  })

  expect painted == ["Frog, Wings: present", "Platypus, Wings: present"] and total(tab) == "28"
}

fn scroll_to_end(tab: BrowserTab) {
  tab.scroll_by(css("#board"), 5000.0, 5000.0)
  tab.scroll_by(css("h1"), 0.0, 5000.0)
}

// The rows in which at least so many pixels of a column's height can be seen, counted from 1.
fn rows_in_view(tab: BrowserTab, number: Int, pixels: F64) -> List<Int> {
  (board, corner) = (tab.bounding_box(css("#board")), tab.bounding_box(css("thead .species")))
  boxes = tab.bounding_boxes(css(".grid td:nth-of-type({number})"))
  List.filled_by(boxes.size, row => row + 1).filter(row => {
    box = boxes[row - 1]
    top = max(max(corner.y + corner.height, 0.0), box.y)
    min(board.y + board.height, box.y + box.height) - top >= pixels
      and corner.x + corner.width < box.x + box.width / 2.0 < board.x + board.width
  })
}

// The brush has to be "unknown". This undoes what the steps painted.
fn expect_painted(tab: BrowserTab, number: Int, rows: [Int], steps: fn()) {
  before = tab.texts(css(".grid td"))
  width = tab.count(css(".count"))
  var expected = copy before
  for row in rows { expected[(row - 1) * width + number - 1] = "?" }
  steps()
  expect tab.texts(css(".grid td")) == expected
  if expected != before { tab.press("ctrl+z") }
}

type Gesture = slipping_click | double_click | drag

// Each press is in another trait than the last, so the panel and the brushes change their heights.
test "a gesture paints just the cells that were under its path when it began, in any window" {
  set_time_limit(240s)

  (width, height) = each((860, 900), (480, 800), (1000, 500), (1366, 650))
  tab = open_at(width, height)
  open_example(tab, each("Wings and flippers", "Plants that eat animals"))
  tab.click(role(:button, "unknown"))
  count = tab.count(css(".count"))
  for turn in 0..count * Gesture.all.size {
    number = turn % count + 1
    scroll_to_end(tab)
    rows = rows_in_view(tab, number, 20.0)
    if rows.size < 3 { continue }
    row = rows[turn % (rows.size - 2)]
    spot = middle_of(tab, cell(row, number))
    match Gesture.all[turn / count] {
      :slipping_click =>
        expect_painted(tab, number, [row], () => press_and_move(tab, spot, 1.0, 1.0))
      :double_click => expect_painted(tab, number, [row], () => {
        for _ in 0..2 { press_and_move(tab, spot, 0.0, 0.0) }
      })
      :drag => expect_painted(
        tab,
        number,
        [row, row + 1, row + 2],
        () => press_and_move(tab, spot, 0.0, 60.0),
      )
    }

    expect middle_of(tab, cell(row, number)).y == spot.y
  }
}

fn open_half_scrolled() -> BrowserTab {
  tab = open_at(1366, 500)
  tab.click(role(:button, "unknown"))
  tab.scroll_by(css("#board"), 0.0, 120.0)
  tab
}

test "a click paints its own cell, wherever in it the press is and whichever way it slips" {
  set_time_limit(120s)

  tab = open_half_scrolled()
  middle = middle_of(tab, cell(8, 2))
  for offset in [-14.0, 0.0, 14.0] {
    for slip in [-3.0, 0.0, 3.0] {
      spot = Spot { ..middle, y: middle.y + offset }
      expect_painted(tab, 2, [8], () => press_and_move(tab, spot, 1.0, slip))
    }
  }
}

test "a held pointer paints a run when its wheel turns, and not when something else moves the grid" {
  set_time_limit(120s)

  tab = open_half_scrolled()
  spot = middle_of(tab, cell(8, 2))
  expect_painted(tab, 2, [8], () => {
    move_to(tab, spot)
    tab.pointer_down()

    // The bar at the top wraps onto a second line.
    tab.resize(900, 500)
    move_to(tab, Spot { ..spot, x: spot.x + 1.0 })
    expect middle_of(tab, cell(8, 2)).y > spot.y + 15.0
    tab.pointer_up()
  })

  moved = middle_of(tab, cell(8, 2))
  expect_painted(tab, 2, [8, 9, 10], () => {
    move_to(tab, moved)
    tab.pointer_down()
    tab.scroll_by(cell(8, 2), 0.0, 60.0)
    move_to(tab, Spot { ..moved, x: moved.x + 1.0 })
    tab.pointer_up()
  })
}

test "a drag past the edge of the board paints no row that's out of sight" {
  set_time_limit(120s)

  tab = open_half_scrolled()
  rows = rows_in_view(tab, 2, 1.0)
  spot = middle_of(tab, cell(8, 2))
  expect rows[0] > 1 and rows[rows.size - 1] < 18
  expect_painted(tab, 2, rows.filter(row => row <= 8), () => press_and_move(tab, spot, 0.0, -200.0))
  expect_painted(tab, 2, rows.filter(row => row >= 8), () => {
    press_and_move(tab, spot, 0.0, 495.0 - spot.y)
  })
}

test "a drag downward paints nothing above it when the brushes grow over the pressed row" {
  set_time_limit(120s)

  tab = open_at(1150, 500)
  tab.click(role(:button, "unknown"))
  open_example(tab, "Plants that eat animals")
  tab.click("Trace Rootless")
  board = tab.bounding_box(css("#board"))
  tab.scroll_by(css("#board"), 0.0, middle_of(tab, cell(12, 1)).y + 4.0 - board.y - board.height)
  spot = middle_of(tab, cell(12, 1))
  expect_painted(tab, 1, [12], () => press_and_move(tab, spot, 0.0, 8.0))
  expect not rows_in_view(tab, 1, 1.0).has(12)
}

test "a smaller tree isn't left scrolled out of sight by a press in a larger one" {
  set_time_limit(120s)

  tab = open_at(each(860, 1366), 500)
  scroll_to_end(tab)
  tab.click(cell(18, 1))
  paste_tree(tab, six_species)
  expect rows_in_view(tab, 1, 30.0) == [1, 2, 3, 4, 5, 6]
}

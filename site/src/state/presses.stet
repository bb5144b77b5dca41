// A press on the grid, from the pointer's going down until it's let go.
//
// 1. double_clicks.stet hears it first, and drops it if it's the stray half of a double click.
// 2. `begin` holds the grid still, and starts a stroke of one cell with painting.stet's brush.
// 3. It's a click until `follow` or the wheel makes it a drag. Then the stroke runs to the pointer.
// 4. `finish` makes the stroke an edit, unless `cancel` has dropped it.
import browser
import page
import ../layout
import ../rules/studies { Stroke }
import ./editor
import ./motion
import ./painting
import ./spotlight

// How many pixels the pointer may move up or down in a click.
const max_slip = 4.0

// The stroke that's under way. It's shown at once, but isn't an edit until it's finished.
pub var stroke: Stroke? = none

// How far down the window the latest press was. It becomes a drag by a move of the pointer or its
// wheel, and never by a move of the grid.
var pressed_y = 0.0
var is_dragging = false

// How far the page and the board were scrolled at the latest press. A press can make the panel or
// the brushes shorter, and a browser that's scrolled to the end would then scroll back, and move
// the grid under the pointer. So app.stet and board.stet keep room to stay scrolled this far.
pub var page_top = 0.0
pub var board_top = 0.0

// The pressed cell calls this.
pub fn begin(pointer: PointerEvent, column: Size, row: Size) {
  // On a Mac, a click with Control opens a menu, as the right button does.
  if pointer.button != 0 or pointer.ctrl { return }

  // A row that's still sliding can't be painted, since a drag goes by where the rows will end up.
  if (motion.row_offsets.get(row) else 0.0) != 0.0 { return }

  hold_scroll_room()
  started = painting.stroke_from(column, row) else return
  spotlight.clear()
  @stroke = started
}

// The table's body hears the same press next, and all the rest of it.
pub fn note_start(pointer: PointerEvent) { (@pressed_y, @is_dragging) = (pointer.client_y, false) }

// A finger's drag is left to scroll.
pub fn follow(pointer: PointerEvent) {
  if pointer.touch or @stroke is none { return }
  if (pointer.client_y - @pressed_y).abs() > max_slip { @is_dragging = true }
  if not @is_dragging { return }
  row = row_at(pointer)
  if edit @stroke is some(stroke) { stroke.end = row }
}

task drag_by_wheel {
  run while @stroke is not none

  await Window.wait_for(["wheel"])
  @is_dragging = true
}

pub fn finish() {
  if @stroke.take() is some(stroke) { editor.change_to(painting.painted(stroke)) }
}

pub fn cancel() { @stroke = none }

// The nearest row that can be seen, for a pointer event of the table's body. The brushes may have
// grown over the place that was pressed, but that still counts as seen.
fn row_at(pointer: PointerEvent) -> Size {
  headings = page.rect("#grid thead") else panic("the grid has headings")
  board = page.rect("#board") else panic("the grid is on the board")
  top = max(headings.y + headings.height, 0.0)
  bottom = max(min(board.y + board.height, F64(Window.size().1)) - 1.0, @pressed_y)
  y = pointer.y - pointer.client_y + max(top, min(pointer.client_y, bottom))
  (y / F64(layout.row_height)).to_int_clamped(0, editor.species.size - 1)
}

fn hold_scroll_room() {
  board = document.get_element_by_id("board") else panic("the grid is on the board")
  (@page_top, @board_top) = (window.scroll_y, board.scroll_top)
}

// Another tree may be too short to be seen from so far down.
pub fn release_scroll_room() { (@page_top, @board_top) = (0.0, 0.0) }

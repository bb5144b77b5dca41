// Keeps the grid still under the pointer. A press can make the panel or the brushes shorter, and a
// browser that's scrolled to the end would then scroll back. So the views keep room for the page
// and the board to stay scrolled as far as they were at the latest press.
import browser

pub var page_top = 0.0
pub var board_top = 0.0

pub fn hold() {
  board = document.get_element_by_id("board") else panic("the grid is on the board")
  (@page_top, @board_top) = (window.scroll_y, board.scroll_top)
}

pub fn release() { (@page_top, @board_top) = (0.0, 0.0) }

// The keys that move the grid's cursor, and paint at it.
import unicode
import extra/data_table/cells
import ../rules/state_sets { State }
import ../rules/traits { Trait }
import ../wording
import ./painting
import ./presses
import ./results

// Returns false if the key means nothing in the grid.
pub fn press(key: KeyEvent) -> Bool {
  column = results.traced else return false
  if presses.stroke is not none { return false }
  if cells.move_for(key.key, key.ctrl or key.meta, false) is some(move) {
    move_cursor(move)
    return true
  }

  if key.ctrl or key.meta or key.alt { return false }
  if key.key is " " | "Enter" {
    painting.paint_at_cursor(painting.brush)
    show_cursor()
    return true
  }

  state = state_typed(column, key.key)
  if state is none and key.key is not "?" | "Delete" | "Backspace" { return false }

  // Moving on lets a whole column be typed in one go.
  painting.paint_at_cursor(if state is some(typed) { :state(typed) } else { :unknown })
  move_cursor(:down)
  true
}

fn state_typed(column: Trait, key: Str) -> State? {
  symbols = List.filled_by(column.states.size, state => wording.symbol(column, state))
  symbols.find_where(symbol => unicode.equals_no_case(symbol, key))
}

fn move_cursor(move: cells.Move) {
  painting.move_cursor(move)
  show_cursor()
}

pub fn show_cursor() {
  Window.reveal_row("board", "{painting.cursor.line}")
  Window.scroll_into_view("cell-{painting.cursor.line}-{painting.cursor.column}")
}

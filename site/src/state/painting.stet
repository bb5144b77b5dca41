// The brush and the cursor, which both presses.stet and grid_keys.stet paint with.
import extra/data_table/cells { Cell, Move }
import ../rules/studies { Stroke, Study }
import ../rules/state_sets { State }
import ../rules/traits { Trait }
import ./editor

// `next` moves a cell on to its next state, and from the last one to unknown. After unknown or
// several states comes the first.
pub type Brush = next | state(State) | unknown

var chosen_brush = Brush.next

// Whether a chosen state is added to a cell, or replaces what's there.
pub var is_adding = false

var cursor_row: Size = 0

// A state that the selected trait doesn't have can't be painted with.
pub live brush: Brush = match @chosen_brush {
  :state(state) if state >= (editor.columns.get(editor.selected)?.states.size else 0) => :next
  else => @chosen_brush
}

pub live cursor = Cell { line: min(@cursor_row, editor.species.size - 1), column: editor.selected }

pub fn choose(brush: Brush) { @chosen_brush = brush }

pub fn set_adding(is_on: Bool) { @is_adding = is_on }

// Moves the cursor to a pressed cell, and returns the stroke that the brush makes there. It's none
// if this trait doesn't have the brush's state, so that the press only selects it.
pub fn stroke_from(column: Size, row: Size) -> Stroke? {
  @chosen_brush = @brush
  editor.select(column)
  @cursor_row = row
  if @brush == @chosen_brush { stroke_at_cursor(@brush) } else { none }
}

pub fn painted(stroke: Stroke) -> Study {
  var study = copy editor.study
  study.paint(stroke)
  study
}

pub fn move_cursor(move: Move) {
  last = Cell { line: editor.species.size - 1, column: editor.columns.size - 1 }
  next = @cursor.after(move, last, 10)
  @cursor_row = next.line
  editor.select(next.column)
}

pub fn paint_at_cursor(brush: Brush) { editor.change_to(painted(stroke_at_cursor(brush))) }

fn stroke_at_cursor(brush: Brush) -> Stroke {
  Cell { line, column } = @cursor
  selected = editor.columns[column]
  state: State? = match brush {
    :next => state_after(selected, selected.state_of(editor.species[line]))
    :state(chosen) => chosen
    :unknown => none
  }

  Stroke { column, start: line, end: line, state, is_added: @is_adding and brush is :state(_) }
}

fn state_after(column: Trait, state: State?) -> State? {
  known = state else return 0
  if known + 1 < column.states.size { known + 1 } else { none }
}

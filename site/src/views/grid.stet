// The grid of species and traits, whose rows line up with the tips of the tree.
import page
import ../layout
import ../rules/origins { Finding }
import ../rules/traits { Trait }
import ../state/editor
import ../state/grid_keys
import ../state/motion
import ../state/painting
import ../state/results
import ../state/spotlight
import ../wording
import ./swatch { CellSwatch }

// How many pixels the pointer may move up or down in a click.
const max_slip = 4.0

pub view Grid() {
  // How far down the window the latest press was. It becomes a drag by a move of the pointer or its
  // wheel, and never by a move of the grid.
  var pressed_y = 0.0
  var is_dragging = false

  live shaded_rows =
    results.shaded.map(shaded => (layout.rows_under(editor.tree, shaded.node), shaded.side))

  task drag_by_wheel {
    run while painting.stroke is not none

    await Window.wait_for(["wheel"])
    @is_dragging = true
  }

  fn follow(pointer: PointerEvent) {
    if pointer.touch or painting.stroke is none { return }
    if (pointer.client_y - @pressed_y).abs() > max_slip { @is_dragging = true }
    if @is_dragging { painting.drag_to(row_at(pointer, @pressed_y)) }
  }

  <table
    id="grid"
    class="grid"
    class.weighing={not results.evidence.is_empty()}
    role="grid"
    tabindex="0"
    aria-label="Traits of each species"
    aria-activedescendant="cell-{painting.cursor.line}-{painting.cursor.column}"
    on.keydown={if event.target_is_self and grid_keys.press(event) { event.prevent_default() }}
    on.keyup={if event.target_is_self and event.key == "Tab" { grid_keys.show_cursor() }}
  >
    <thead>
      <tr>
        <th class="species" scope="col" data-names={editor.species.join("\n")}>"Changes"</th>
        for position, column in results.columns key position {
          <Heading position={position} column={column} finding={results.findings[position]}/>
        }
      </tr>
    </thead>
    // With both of these handlers, the body follows a drag even outside its edges. A finger's drag
    // is left to scroll.
    <tbody
      on.pointerdown={(@pressed_y, @is_dragging) = (event.client_y, false)}
      on.pointermove={follow(event)}
      on.pointerup={painting.finish()}
      on.pointercancel={painting.cancel()}
      on.lostpointercapture={if event.target_is_self { painting.cancel() }}
    >
      for row, species in editor.species key row row_height 30 {
        side = @shaded_rows.first_where((((first, end), _)) => first <= row < end)?.1
        <Row row={row} species={species} shaded_side={side}/>
      }
    </tbody>
  </table>
}

view Heading(position: Size, column: Trait, finding: Finding) {
  <th
    scope="col"
    class.selected={position == editor.selected}
    class.in-conflict={spotlight.current is :conflict(conflict) and conflict.involves(position)}
  >
    <button
      class="plain"
      aria-label="Trace {column.name}"
      aria-pressed={position == editor.selected}
      on.click={editor.select(position)}
    >
      <span class="name">{column.name}</span>
      <span class="count" class.repeats={finding.extra() > 0}>"{finding.changes}"</span>
    </button>
  </th>
}

view Row(row: Size, species: Str, shaded_side: Size?) {
  // A row that's still sliding can't be painted, since a drag goes by where the rows will end up.
  offset = (motion.row_offsets.get(row) else 0.0) * F64(layout.row_height)

  <tr
    style.translate={if offset == 0.0 { "none" } else { "0 {offset}px" }}
    class.at-cursor={row == painting.cursor.line}
    data-shade={shaded_side}
  >
    <th class="species" scope="row">{species}</th>
    for position, column in results.columns key position {
      cell = column.cell_of(species)
      <td
        id="cell-{row}-{position}"
        class.selected={position == editor.selected}
        class.evidence={results.evidence.has((row, Size(position)))}
        aria-label="{species}, {column.name}: {wording.cell_name(column, cell)}"
        on.pointerdown={
          if is_plain_press(event) and offset == 0.0 { painting.begin(position, row) }
        }
      >
        <CellSwatch column={column} cell={cell}/>
      </td>
    }
  </tr>
}

// On a Mac, a click with Control opens a menu, as the right button does.
fn is_plain_press(pointer: PointerEvent) -> Bool { pointer.button == 0 and not pointer.ctrl }

// The nearest row that can be seen, for a pointer event of the table's body. The brushes may have
// grown over the place that was pressed, but that still counts as seen.
fn row_at(pointer: PointerEvent, pressed_y: F64) -> Int {
  headings = page.rect("#grid thead") else panic("the grid has headings")
  board = page.rect("#board") else panic("the grid is on the board")
  top = max(headings.y + headings.height, 0.0)
  bottom = max(min(board.y + board.height, F64(Window.size().1)) - 1.0, pressed_y)
  y = pointer.y - pointer.client_y + max(top, min(pointer.client_y, bottom))
  (y / F64(layout.row_height)).to_int_clamped(0, editor.species.size)
}

// The grid of species and traits, whose rows line up with the tips of the tree.
import ../layout
import ../rules/origins { Finding }
import ../rules/traits { Trait }
import ../state/editor
import ../state/grid_keys
import ../state/motion
import ../state/painting
import ../state/presses
import ../state/results
import ../state/spotlight
import ../wording
import ./swatch { CellSwatch }

pub view Grid() {
  live shaded_rows =
    results.shaded.map(shaded => (layout.rows_under(editor.tree, shaded.node), shaded.side))

  <table
    id="grid"
    class="grid"
    class.weighing={not results.evidence.is_empty()}
    role="grid"
    tabindex="0"
    aria-label="Traits of each species"
    aria-activedescendant="cell-{painting.cursor.line}-{painting.cursor.column}"
    on.keydown={if event.target_is_self and grid_keys.press(event) { event.prevent_default() }}
    on.keyup={if event.target_is_self and event.key == "Tab" { grid_keys.show_cursor() }}
  >
    <thead>
      <tr>
        <th class="species" scope="col" data-names={editor.species.join("\n")}>"Changes"</th>
        for position, column in results.columns key position {
          <Heading position={position} column={column} finding={results.findings[position]}/>
        }
      </tr>
    </thead>
    // With both of these handlers, the body follows a drag even outside its edges.
    <tbody
      on.pointerdown={presses.note_start(event)}
      on.pointermove={presses.follow(event)}
      on.pointerup={presses.finish()}
      on.pointercancel={presses.cancel()}
      on.lostpointercapture={if event.target_is_self { presses.cancel() }}
    >
      for row, species in editor.species key row row_height 30 {
        side = @shaded_rows.first_where((((first, end), _)) => first <= row < end)?.1
        <Row row={row} species={species} shaded_side={side}/>
      }
    </tbody>
  </table>
}

view Heading(position: Size, column: Trait, finding: Finding) {
  <th
    scope="col"
    class.selected={position == editor.selected}
    class.in-conflict={spotlight.current is :conflict(conflict) and conflict.involves(position)}
  >
    <button
      class="plain"
      aria-label="Trace {column.name}"
      aria-pressed={position == editor.selected}
      on.click={editor.select(position)}
    >
      <span class="name">{column.name}</span>
      <span class="count" class.repeats={finding.extra() > 0}>"{finding.changes}"</span>
    </button>
  </th>
}

view Row(row: Size, species: Str, shaded_side: Size?) {
  offset = (motion.row_offsets.get(row) else 0.0) * F64(layout.row_height)

  <tr
    style.translate={if offset == 0.0 { "none" } else { "0 {offset}px" }}
    class.at-cursor={row == painting.cursor.line}
    data-shade={shaded_side}
  >
    <th class="species" scope="row">{species}</th>
    for position, column in results.columns key position {
      cell = column.cell_of(species)
      <td
        id="cell-{row}-{position}"
        class.selected={position == editor.selected}
        class.evidence={results.evidence.has((row, Size(position)))}
        aria-label="{species}, {column.name}: {wording.cell_name(column, cell)}"
        on.pointerdown={presses.begin(event, position, row)}
      >
        <CellSwatch column={column} cell={cell}/>
      </td>
    }
  </tr>
}

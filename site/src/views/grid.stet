// The grid of species and traits, whose rows line up with the tips of the tree.
import ../rules/origins { Finding }
import ../rules/traits { Trait }
import ../state/editor
import ../state/results
import ../wording
import ./swatch { Swatch }

pub view Grid() {
  <table class="grid" aria-label="Traits of each species">
    <thead>
      <tr>
        <th class="species" scope="col">"Changes"</th>
        for position, column in editor.study.columns key position {
          <Heading position={position} column={column} finding={results.findings[position]}/>
        }
      </tr>
    </thead>
    <tbody>
      for species in editor.species row_height 30 {
        <tr>
          <th class="species" scope="row">{species}</th>
          for position, column in editor.study.columns key position {
            state = column.state_of(species)
            <td
              class.selected={position == editor.selected}
              aria-label="{species}, {column.name}: {wording.state_name(column, state)}"
            >
              <Swatch column={column} state={state}/>
            </td>
          }
        </tr>
      }
    </tbody>
  </table>
}

view Heading(position: Size, column: Trait, finding: Finding) {
  <th scope="col" class.selected={position == editor.selected}>
    <button
      class="plain"
      aria-label="Trace {column.name}"
      aria-pressed={position == editor.selected}
      on.click={editor.select(position)}
    >
      <span class="name">{column.name}</span>
      <span class="count" class.repeats={finding.extra() > 0}>"{finding.changes}"</span>
    </button>
  </th>
}

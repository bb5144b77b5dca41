import ../rules/state_sets { State, StateSet }
import ../rules/traits { Trait }
import ../wording

// A small tile in a state's color, as in the grid.
pub view Swatch(column: Trait, state: State?) {
  <span
    class="swatch"
    data-state={if state is some(known) { "{known}" } else { "unknown" }}
    aria-hidden="true"
  >
    {wording.symbol(column, state)}
  </span>
}

// A cell of several states is split into a part for each, in two rows if there are more than three.
pub view CellSwatch(column: Trait, cell: StateSet) {
  if cell.is_several() {
    <span class="swatch several" class.stacked={cell.size() > 3} aria-hidden="true">
      for state in cell.list() {
        <span data-state={state}>{wording.symbol(column, state)}</span>
      }
    </span>
  } else {
    <Swatch column={column} state={cell.only()}/>
  }
}

pub view NamedSwatch(column: Trait, state: State?) {
  name = wording.state_name(column, state)

  <span class="named-swatch">
    <Swatch column={column} state={state}/>
    <span class.sr-only={name == wording.symbol(column, state)}>{name}</span>
  </span>
}

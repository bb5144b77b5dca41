import ../rules/state_sets { State }
import ../rules/traits { Trait }
import ../wording

// A small tile in a state's color, as in the grid.
pub view Swatch(column: Trait, state: State?) {
  <span
    class="swatch"
    data-state={if state is some(known) { "{known}" } else { "unknown" }}
    aria-hidden="true"
  >
    {wording.symbol(column, state)}
  </span>
}

pub view NamedSwatch(column: Trait, state: State?) {
  name = wording.state_name(column, state)

  <span class="named-swatch">
    <Swatch column={column} state={state}/>
    <span class.sr-only={name == wording.symbol(column, state)}>{name}</span>
  </span>
}

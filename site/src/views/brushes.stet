// The bar that chooses what a click or a drag in the grid paints.
import icons { Icon }
import ../rules/traits { Trait }
import ../state/painting { Brush }
import ./swatch { NamedSwatch }

pub view Brushes(column: Trait) {
  <div class="brushes" role="group" aria-label="Brush">
    <span class="muted">"Paint with"</span>
    <BrushButton brush={:next}><Icon name={icons.refresh_cw}/>"the next state"</BrushButton>
    for state in 0..column.states.size {
      <BrushButton brush={:state(state)}><NamedSwatch column={column} state={state}/></BrushButton>
    }
    <BrushButton brush={:unknown}><NamedSwatch column={column} state={none}/></BrushButton>
    <span class="muted hint wide-only">"Click a cell, or drag down a column."</span>
  </div>
}

view BrushButton(brush: Brush, children: view()) {
  <button
    class="ghost small"
    aria-pressed={painting.brush == brush}
    on.click={painting.choose(brush)}
  >
    children()
  </button>
}

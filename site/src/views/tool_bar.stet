// The bar under the board. It has the brushes, unless a branch is picked.
import icons { Icon }
import ../rules/traits { Trait }
import ../state/editor
import ../state/painting { Brush }
import ../state/results
import ../state/spotlight
import ../wording
import ./node_mark
import ./swatch { NamedSwatch }

pub view ToolBar() {
  match spotlight.current {
    :node(node) => <PickedBranch node={node}/>
    :trading(node) => <PartnerPrompt node={node}/>
    else => if results.traced is some(column) { <Brushes column={column}/> }
  }
}

view Brushes(column: Trait) {
  <div class="tool-bar brushes" role="group" aria-label="Brush">
    <span class="muted">"Paint with"</span>
    <BrushButton brush={:next}><Icon name={icons.refresh_cw}/>"the next state"</BrushButton>
    for state in 0..column.states.size {
      <BrushButton brush={:state(state)}><NamedSwatch column={column} state={state}/></BrushButton>
    }
    <BrushButton brush={:unknown}><NamedSwatch column={column} state={none}/></BrushButton>
    <label class="adding">
      <input
        type="checkbox"
        role="switch"
        checked={painting.is_adding}
        on.change={painting.set_adding(checked)}
      />
      "Add to cell"
    </label>
    <span class="muted hint wide-only">"Click a cell, or drag down a column."</span>
  </div>
}

view BrushButton(brush: Brush, children: view()) {
  <button
    class="ghost small"
    aria-pressed={painting.brush == brush}
    on.click={painting.choose(brush)}
  >
    children()
  </button>
}

view PickedBranch(node: Size) {
  fn choose_partner() {
    spotlight.show(:trading(node))
    node_mark.focus(node)
  }

  <div class="tool-bar picked">
    <span role="status">{node_mark.describe(node)}</span>
    if node > 0 {
      <button class="primary small" on.click={choose_partner()}>
        <Icon name={icons.arrow_up_down}/>"Swap with…"
      </button>
    }
    <button class="ghost small" on.click={spotlight.clear()}>"Done"</button>
  </div>
}

view PartnerPrompt(node: Size) {
  <div class="tool-bar picked">
    <span role="status">
      "Choose a ringed dot to trade places with {wording.branch_name(editor.tree, node)}."
    </span>
    <button class="ghost small" on.click={spotlight.clear()}>"Cancel"</button>
  </div>
}

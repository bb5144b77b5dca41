// The dot at each ancestor and tip. Pressing one picks its branch, to read about or to swap.
import ../rules/swaps { Swap }
import ../rules/state_sets { State }
import ../state/editor
import ../state/results
import ../state/spotlight
import ../state/swapping
import ../wording

const radius = 7.0

// Tab stops at just one of the dots, and the arrow keys go on from there.
var tab_stop: Size = 0

// A pie with an equal slice for each of an ancestor's possible states, or of a species' cell. It's
// hollow if that cell is unknown.
pub view NodeMark(node: Size) {
  live states = possible_at(node)
  live species = editor.tree.nodes[node].species
  live is_unknown = @species is not none and @states.is_empty()

  <g
    id="node-{node}"
    class="node"
    class.tip={@species is not none}
    class.ambiguous={@states.size > 1}
    class.partner={partner_swap(node) is not none}
    role="button"
    tabindex={if node == min(@tab_stop, editor.tree.size() - 1) { 0 } else { -1 }}
    aria-label={describe(node)}
    data-tip={describe(node)}
    on.click={pick(node)}
    on.keydown={if press(node, event.key) { event.prevent_default() }}
  >
    <circle class="halo" r="12"/>
    <g class="pie">
      if @is_unknown {
        <circle class="unknown" r={radius}/>
      } else {
        <circle r={radius} data-state={@states.first()}/>
        for slice in 1..max(@states.size, 1) {
          <path d={slice_path(slice, @states.size)} data-state={@states[slice]}/>
        }
      }
    </g>
  </g>
}

fn possible_at(node: Size) -> List<State> {
  column = results.traced else return []
  if editor.tree.nodes[node].species is some(species) { return column.cell_of(species).list() }

  results.ancestry?.states.get(node) else []
}

pub fn describe(node: Size) -> Text {
  tree = editor.tree
  name = wording.node_name(tree, node)
  column = results.traced else return name
  if tree.nodes[node].species is some(species) {
    return "{name}: {wording.cell_name(column, column.cell_of(species))}"
  }

  "{name}: {wording.either_state(column, possible_at(node))}"
}

// The swap that pressing this node would make, if a partner is being chosen and it can be one.
fn partner_swap(node: Size) -> Swap? {
  :trading(picked) = spotlight.current else return none
  swap = Swap.between(picked, node)
  if swap.is_apart(editor.tree) { swap } else { none }
}

fn pick(node: Size) {
  @tab_stop = node
  if partner_swap(node) is some(swap) { return swapping.make(swap) }
  spotlight.show(if spotlight.current == :node(node) { :nothing } else { :node(node) })
}

// Returns false if the key means nothing on a node.
fn press(node: Size, key: Str) -> Bool {
  tree = editor.tree
  match key {
    "Enter" | " " => pick(node)
    "ArrowLeft" => focus(if node == 0 { 0 } else { tree.parents[node] })
    "ArrowUp" => focus(max(node - 1, 0))
    "ArrowDown" | "ArrowRight" => focus(min(node + 1, tree.size() - 1))
    else => return false
  }

  true
}

pub fn focus(node: Size) {
  @tab_stop = node
  Window.focus("node-{node}")
}

// A branch's name, or that of a group that it leads, which scrolls to it when it's pressed.
pub view BranchLink(node: Size, name: Str? = none) {
  <button class="plain branch-link" on.click={focus(node)}>
    {name else wording.branch_name(editor.tree, node)}
  </button>
}

fn slice_path(slice: Int, count: Int) -> Text {
  "M0 0 L{on_rim(slice, count)} A{radius} {radius} 0 0 1 {on_rim(slice + 1, count)} Z"
}

fn on_rim(slice: Int, count: Int) -> Text {
  angle = (360.0 * F64(slice) / F64(count)).to_radians()
  "{(radius * angle.sin()).to_fixed(2)} {(-radius * angle.cos()).to_fixed(2)}"
}

// Lists every trait's changes, branch by branch.
import ./ancestors { Ancestry, can_differ }
import ./histories
import ./parsimony { is_minimum, is_shortest }
import ./state_sets { State }
import ./traits { Trait }
import ./trees { Tree }

// What a trait's shortest histories say about a change that one of them has.
// - `in_all`: they all have it.
// - `states_vary`: they all change on its branch, but not all between the same states.
// - `in_some`: some of them don't change on its branch.
pub type Certainty = in_all | states_vary | in_some

// A change on the branch that leads to `node`, in the trait at `position` in the grid.
pub data Row { node: Size, position: Size, from: State, to: State, certainty: Certainty }

// Changes from different histories may not fit together, so all of a trait's are from its first.
pub fn rows_for(tree: Tree, columns: [Trait]) -> List<Row> {
  chosen = columns.map(column => histories.nth(tree, column, 0))
  ancestries = columns.map(column => ancestors.trace(tree, column))
  var rows = List<Row>()
  for node in 1..tree.size() {
    for position, history in chosen {
      (from, to) = (history[tree.parents[node]], history[node])
      if from == to { continue }
      certainty = certainty_at(tree, ancestries[position], node)
      rows.push(Row { node, position, from, to, certainty })
    }
  }

  rows
}

fn certainty_at(tree: Tree, ancestry: Ancestry, node: Size) -> Certainty {
  if ancestry.changes[node] != :certain { return :in_some }
  if is_ambiguous(ancestry.states[tree.parents[node]]) or is_ambiguous(ancestry.states[node]) {
    :states_vary
  } else {
    :in_all
  }
}

fn is_ambiguous(states: [State]) -> Bool { states.any(state => state != states[0]) }

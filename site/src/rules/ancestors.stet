// What all of a trait's shortest histories say about each ancestor and each branch.
import ./parsimony { Tally, is_best_step, is_minimum, is_shortest }
import ./state_sets { State }
import ./traits { Trait }
import ./trees { Tree }

part proofs/ancestors

// Whether the trait changes along a branch in none of its shortest histories, in some, or in all.
pub type Change = none_needed | possible | certain

// Both lists have an entry for each node. A node with several states is ambiguous, and a node's
// change is the one on the branch that leads to it.
pub data Ancestry { states: List<List<State>>, changes: List<Change> }

pub spec fn can_have(tree: Tree, column: Trait, node: Size, state: State) -> Bool {
  any history: List<State> {
    is_shortest(tree, column, history) and history.get(node) == state
  }
}

// Some shortest history changes on the branch to this node, or with `differs` false, doesn't.
pub spec fn can_differ(tree: Tree, column: Trait, node: Size, differs: Bool) -> Bool {
  require node < tree.size()

  any history: List<State> {
    is_shortest(tree, column, history) and (history[node] != history[tree.parents[node]]) == differs
  }
}

pub fn trace(tree: Tree, column: Trait) -> Ancestry {
  claim result.states.size == tree.size() and result.changes.size == tree.size()

  // A node has every state that it has in some shortest history, and no other.
  claim every node in 0..tree.size() {
    every state: State {
      result.states[node].has(state) == can_have(tree, column, node, state)
    }
  }

  claim every node in 1..tree.size() {
    (result.changes[node] != :none_needed) == can_differ(tree, column, node, true)
      and (result.changes[node] != :certain) == can_differ(tree, column, node, false)
  }

  // No change is ever marked on the branch to an unknown cell.
  claim every node in 1..tree.size() {
    if tree.nodes[node].species is some(species) and not column.cells.has(species) {
      result.changes[node] == :none_needed
    }
  }

  counted = parsimony.tally(tree, column)
  states = possible_states(tree, column, counted)
  var changes: List<Change> = [:none_needed]
  for node in 1..tree.size() {
    invariant changes.size == node
    invariant every done in 1..node {
      (changes[done] != :none_needed) == can_differ(tree, column, done, true)
        and (changes[done] != :certain) == can_differ(tree, column, done, false)
    }

    proof branch_is_exact(tree, column, counted, states, node, true)
    proof branch_is_exact(tree, column, counted, states, node, false)
    proof parsimony.tally_is_minimum(tree, column, counted)
    changes.push(change_on(counted.extra[node], states[tree.parents[node]], states[node]))
  }

  prove every node in 0..tree.size() {
    every state: State {
      states[node].has(state) == can_have(tree, column, node, state)
    }
  } by {
    node_is_exact(tree, column, counted, states, node)
  }

  proof unknown_tips_never_differ(tree, column)
  Ancestry { states, changes }
}

// Works from the root to the tips, keeping each state that follows from one of the parent's.
fn possible_states(tree: Tree, column: Trait, counted: Tally) -> List<List<State>> {
  proved require parsimony.is_tally(tree, column, counted)
  claim result.size == tree.size() and are_reached(tree, column, counted, result)

  all_states = List.filled_by(column.states.size, state => State(state))
  var states: List<List<State>> = [all_states.filter(state => counted.extra[0][state] == 0)]
  for node in 1..tree.size() {
    invariant states.size == node and are_reached(tree, column, counted, states)

    above = states[tree.parents[node]]
    reached = all_states.filter(
      state => above.any(inherited => is_best_step(counted.extra[node], inherited, state))
    )
    states.push(reached)
  }

  states
}

fn change_on(extra: [Int], above: [State], below: [State]) -> Change {
  proved require (every from in above { from < extra.size })
    and every to in below { to < extra.size }

  if not has_step(extra, above, below, true) { return :none_needed }
  if has_step(extra, above, below, false) { :possible } else { :certain }
}

fn has_step(extra: [Int], above: [State], below: [State], differs: Bool) -> Bool {
  proved require (every from in above { from < extra.size })
    and every to in below { to < extra.size }

  above.any(from => below.any(to => (from != to) == differs and is_best_step(extra, from, to)))
}

// The same picture for just one history, in which nothing is in doubt.
pub fn along(tree: Tree, history: [State]) -> Ancestry {
  require history.size == tree.size()
  claim result.states.size == tree.size() and result.changes.size == tree.size()
  claim every node in 0..tree.size() { result.states[node] == [history[node]] }
  claim every node in 1..tree.size() {
    result.changes[node] != :possible
      and (result.changes[node] == :certain) == (history[node] != history[tree.parents[node]])
  }

  Ancestry {
    states: history.map(state => [state]),
    changes: List.filled_by(
      tree.size(),
      node => if history[node] == history[tree.parents[node]] or node == 0 {
        :none_needed
      } else {
        :certain
      },
    ),
  }
}

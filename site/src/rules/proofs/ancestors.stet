// Why the ancestors' states are exact. A shortest history is one that takes a best step on every
// branch, so it never leaves the states that best steps reach from the root. And any run of best
// steps from the root can be carried on into a whole shortest history.
part of ancestors

// `states` has what best steps reach, for the first nodes or for all of them.
spec fn are_reached(tree: Tree, column: Trait, counted: Tally, states: [List<State>]) -> Bool {
  require parsimony.has_shape(tree, column, counted.extra)

  0 < states.size <= tree.size()
    and (every row in states {
      every state in row { state < column.states.size }
    })
    and (every state in 0..column.states.size {
      states[0].has(state) == (counted.extra[0][state] == 0)
    })
    and every node in 1..states.size {
      every state in 0..column.states.size {
        states[node].has(state) == any inherited in states[tree.parents[node]] {
          is_best_step(counted.extra[node], inherited, state)
        }
      }
    }
}

spec fn is_traced(tree: Tree, column: Trait, counted: Tally, states: [List<State>]) -> Bool {
  parsimony.is_tally(tree, column, counted)
    and states.size == tree.size()
    and are_reached(tree, column, counted, states)
}

proof fn shortest_stays_reached(
  tree: Tree,
  column: Trait,
  counted: Tally,
  states: [List<State>],
  history: List<State>,
  node: Size,
) {
  require is_traced(tree, column, counted, states)
    and is_shortest(tree, column, history)
    and node < tree.size()
  claim states[node].has(history[node])
  claim node == 0 or is_best_step(counted.extra[node], history[tree.parents[node]], history[node])
  decreases node

  parsimony.shortest_is_thrifty(tree, column, counted, history)
  if node > 0 {
    shortest_stays_reached(tree, column, counted, states, history, tree.parents[node])
  }
}

// States for the nodes up to this one, which waste nothing and end with `state`.
spec fn route_to(
  tree: Tree,
  column: Trait,
  counted: Tally,
  states: [List<State>],
  node: Size,
  state: State,
) -> List<State> {
  require is_traced(tree, column, counted, states)
    and node < tree.size()
    and states[node].has(state)
  claim result.size == node + 1
    and result[node] == state
    and parsimony.is_thrifty(tree, counted.extra, result)
  decreases node

  if node == 0 { return [state] }
  parent = tree.parents[node]
  inherited =
    states[parent].first_where(from => is_best_step(counted.extra[node], from, state)) else 0
  start = route_to(tree, column, counted, states, parent, inherited)
  parsimony.carried_on(tree, column, counted, start, node) + [state]
}

proof fn reached_is_possible(
  tree: Tree,
  column: Trait,
  counted: Tally,
  states: [List<State>],
  node: Size,
  state: State,
) {
  require is_traced(tree, column, counted, states)
    and node < tree.size()
    and states[node].has(state)
  claim can_have(tree, column, node, state)

  start = route_to(tree, column, counted, states, node, state)
  history = parsimony.carried_on(tree, column, counted, start, tree.size())
  parsimony.shortest_is_thrifty(tree, column, counted, history)
}

proof fn node_is_exact(
  tree: Tree,
  column: Trait,
  counted: Tally,
  states: [List<State>],
  node: Size,
) {
  require is_traced(tree, column, counted, states) and node < tree.size()
  claim every state: State {
    states[node].has(state) == can_have(tree, column, node, state)
  }

  prove every state in states[node] { can_have(tree, column, node, state) } by {
    reached_is_possible(tree, column, counted, states, node, state)
  }

  prove every history: List<State> {
    if is_shortest(tree, column, history) { states[node].has(history[node]) }
  } by {
    shortest_stays_reached(tree, column, counted, states, history, node)
  }
}

proof fn step_is_possible(
  tree: Tree,
  column: Trait,
  counted: Tally,
  states: [List<State>],
  node: Size,
  from: State,
  to: State,
) {
  require is_traced(tree, column, counted, states) and 0 < node < tree.size()
  require states[tree.parents[node]].has(from) and to < column.states.size
  require is_best_step(counted.extra[node], from, to)
  claim can_differ(tree, column, node, from != to)

  above = route_to(tree, column, counted, states, tree.parents[node], from)
  start = parsimony.carried_on(tree, column, counted, above, node) + [to]
  history = parsimony.carried_on(tree, column, counted, start, tree.size())
  parsimony.shortest_is_thrifty(tree, column, counted, history)
}

proof fn branch_is_exact(
  tree: Tree,
  column: Trait,
  counted: Tally,
  states: [List<State>],
  node: Size,
  differs: Bool,
) {
  require is_traced(tree, column, counted, states) and 0 < node < tree.size()

  spec above = states[tree.parents[node]]
  claim has_step(counted.extra[node], above, states[node], differs)
    == can_differ(tree, column, node, differs)

  prove every from in above {
    every to in states[node] {
      if is_best_step(counted.extra[node], from, to) { can_differ(tree, column, node, from != to) }
    }
  } by {
    step_is_possible(tree, column, counted, states, node, from, to)
  }

  prove every history: List<State> {
    if is_shortest(tree, column, history) {
      above.has(history[tree.parents[node]])
        and states[node].has(history[node])
        and is_best_step(counted.extra[node], history[tree.parents[node]], history[node])
    }
  } by {
    shortest_stays_reached(tree, column, counted, states, history, node)
    shortest_stays_reached(tree, column, counted, states, history, tree.parents[node])
  }
}

proof fn unknown_tips_never_differ(tree: Tree, column: Trait) {
  claim every node in 1..tree.size() {
    if tree.nodes[node].species is some(species) and not column.cells.has(species) {
      not can_differ(tree, column, node, true)
    }
  } by {
    prove every history: List<State> {
      if is_shortest(tree, column, history) { history[node] == history[tree.parents[node]] }
    } by {
      parsimony.unknown_tip_never_changes(tree, column, history, node)
    }
  }
}

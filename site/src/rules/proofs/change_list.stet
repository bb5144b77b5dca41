// Why the rows say just what the shortest histories do.
part of change_list

// The history's changes on the branches to the nodes before `end`.
spec fn changes_before(tree: Tree, history: [State], end: Int) -> Int {
  require history.size == tree.size() and end <= tree.size()

  range_list(1, end).count(node => history[node] != history[tree.parents[node]])
}

proof fn one_history_has_all(
  tree: Tree,
  column: Trait,
  position: Int,
  rows: [Row],
  history: List<State>,
) {
  require is_shortest(tree, column, history)
  require every row in rows { row.position != position or is_change_in(tree, history, row) }
  claim are_from_one_history(tree, column, position, rows)
}

// Every shortest history has this change just when neither end of its branch is ambiguous.
proof fn certainty_is_right(
  tree: Tree,
  column: Trait,
  ancestry: Ancestry,
  history: List<State>,
  row: Row,
) {
  require identical(ancestry, ancestors.trace(tree, column))
  require is_shortest(tree, column, history) and is_change_in(tree, history, row)
  require row.certainty == certainty_at(tree, ancestry, row.node)
  claim has_right_certainty(tree, column, row)

  settled_when_unambiguous(tree, column, ancestry.states[row.node], history, row.node)
  parent = tree.parents[row.node]
  settled_when_unambiguous(tree, column, ancestry.states[parent], history, parent)
}

proof fn settled_when_unambiguous(
  tree: Tree,
  column: Trait,
  states: [State],
  history: List<State>,
  node: Size,
) {
  require is_shortest(tree, column, history) and node < tree.size()
  require every state: State {
    states.has(state) == ancestors.can_have(tree, column, node, state)
  }

  claim is_ambiguous(states) == any other: List<State> {
    is_shortest(tree, column, other) and other[node] != history[node]
  }
}

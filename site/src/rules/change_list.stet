// Lists every trait's changes, branch by branch.
import ./ancestors { Ancestry, can_differ }
import ./histories
import ./parsimony { is_minimum, is_shortest }
import ./state_sets { State }
import ./traits { Trait }
import ./trees { Tree }

part proofs/change_list

// What a trait's shortest histories say about a change that one of them has.
// - `in_all`: they all have it.
// - `states_vary`: they all change on its branch, but not all between the same states.
// - `in_some`: some of them don't change on its branch.
pub type Certainty = in_all | states_vary | in_some

// A change on the branch that leads to `node`, in the trait at `position` in the grid.
pub data Row { node: Size, position: Size, from: State, to: State, certainty: Certainty }

// Every shortest history has the row's two states at the ends of its branch.
spec fn is_in_all(tree: Tree, column: Trait, row: Row) -> Bool {
  require row.node < tree.size()

  every history: List<State> {
    if is_shortest(tree, column, history) {
      history[tree.parents[row.node]] == row.from and history[row.node] == row.to
    }
  }
}

spec fn has_right_certainty(tree: Tree, column: Trait, row: Row) -> Bool {
  opaque

  0 < row.node < tree.size()
    and (row.certainty == :in_all) == is_in_all(tree, column, row)
    and (row.certainty == :in_some) == can_differ(tree, column, row.node, false)
}

// The row is one of this history's changes.
spec fn is_change_in(tree: Tree, history: [State], row: Row) -> Bool {
  0 < row.node < min(tree.size(), history.size)
    and row.from == history[tree.parents[row.node]]
    and row.to == history[row.node]
    and row.from != row.to
}

spec fn are_from_one_history(tree: Tree, column: Trait, position: Int, rows: [Row]) -> Bool {
  opaque

  any history: List<State> {
    is_shortest(tree, column, history)
      and every row in rows { row.position != position or is_change_in(tree, history, row) }
  }
}

spec fn comes_before(row: Row, node: Int, position: Int) -> Bool {
  row.node < node or (row.node == node and row.position < position)
}

// Changes from different histories may not fit together, so all of a trait's are from its first.
pub fn rows_for(tree: Tree, columns: [Trait]) -> List<Row> {
  // Each trait has exactly as many rows as its count.
  claim every position in 0..columns.size {
    is_minimum(tree, columns[position], result.count(row => row.position == position))
  }

  // They're all changes of one shortest history.
  claim every position in 0..columns.size {
    are_from_one_history(tree, columns[position], position, result)
  }

  // No change is made out to be more certain than it is, or less.
  claim every row in result {
    row.position < columns.size and has_right_certainty(tree, columns[row.position], row)
  }

  // Rows are in the outline's order and then the grid's, and none comes twice.
  claim every later in 0..result.size {
    every earlier in 0..later {
      comes_before(result[earlier], result[later].node, result[later].position)
    }
  }

  chosen = columns.map(column => histories.nth(tree, column, 0))
  ancestries = columns.map(column => ancestors.trace(tree, column))
  var rows = List<Row>()
  for node in 1..tree.size() {
    invariant every other in 0..columns.size {
      rows.count(row => row.position == other) == changes_before(tree, chosen[other], node)
    }

    invariant every row in rows { row.node < node }
    invariant every row in rows {
      row.position < columns.size
        and is_change_in(tree, chosen[row.position], row)
        and has_right_certainty(tree, columns[row.position], row)
    }

    for position, history in chosen {
      invariant every other in 0..columns.size {
        rows.count(row => row.position == other)
          == changes_before(tree, chosen[other], if other < position { node + 1 } else { node })
      }

      invariant every row in rows { comes_before(row, node, position) }
      invariant every row in rows {
        row.position < columns.size
          and is_change_in(tree, chosen[row.position], row)
          and has_right_certainty(tree, columns[row.position], row)
      }

      (from, to) = (history[tree.parents[node]], history[node])
      if from == to { continue }
      certainty = certainty_at(tree, ancestries[position], node)
      row = Row { node, position, from, to, certainty }
      proof certainty_is_right(tree, columns[position], ancestries[position], history, row)
      rows.push(row)
    }
  }

  prove every position in 0..columns.size {
    are_from_one_history(tree, columns[position], position, rows)
  } by {
    one_history_has_all(tree, columns[position], position, rows, chosen[position])
  }

  rows
}

fn certainty_at(tree: Tree, ancestry: Ancestry, node: Size) -> Certainty {
  if ancestry.changes[node] != :certain { return :in_some }
  if is_ambiguous(ancestry.states[tree.parents[node]]) or is_ambiguous(ancestry.states[node]) {
    :states_vary
  } else {
    :in_all
  }
}

fn is_ambiguous(states: [State]) -> Bool { states.any(state => state != states[0]) }

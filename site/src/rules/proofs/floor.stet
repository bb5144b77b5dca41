// Why no count is below the floor, and how that's related to states that appear twice.
//
// Each state that a history uses appears at least once, and each appearance but the root's is a
// change. So it has at least one change for each state but one, and just that if none is repeated.
// If each cell has one state, then a state that no species has can be painted over with a
// neighbor's, which saves a change.
part of origins

// Some species in the tree has just this state.
spec fn is_seen(tree: Tree, column: Trait, state: Int) -> Bool {
  any node in 0..tree.size() {
    observed(tree, column, node).only() is some(known) and known == state
  }
}

spec fn seen_count(tree: Tree, column: Trait) -> Int {
  range_list(0, column.states.size).count(state => is_seen(tree, column, state))
}

// How many of the states below `bound` the history uses.
spec fn used(history: [State], bound: Int) -> Int {
  range_list(0, bound).count(state => history.any(other => other == state))
}

// How often the state appears before `end`.
pub spec fn appearances(tree: Tree, history: [State], state: Int, end: Int) -> Int {
  require history.size == tree.size() and 1 <= end <= tree.size()

  range_list(1, end).count(node => history[node] == state and history[tree.parents[node]] != state)
    + Int(history[0] == state)
}

pub proof fn used_states_appear(tree: Tree, history: [State], state: Int, end: Int) {
  require history.size == tree.size() and 1 <= end <= tree.size()
  claim (appearances(tree, history, state, end) > 0)
    == any node in 0..end { history[node] == state }
  decreases end

  if end > 1 { used_states_appear(tree, history, state, end - 1) }
}

// How often the states below `bound` appear before `end`.
spec fn all_appearances(tree: Tree, history: [State], bound: Int, end: Int) -> Int {
  require history.size == tree.size() and 1 <= end <= tree.size()

  range_list(1, end)
      .count(node => history[node] < bound and history[node] != history[tree.parents[node]])
    + Int(history[0] < bound)
}

proof fn appearances_add_up(tree: Tree, history: [State], state: Int, end: Int) {
  require history.size == tree.size() and 1 <= end <= tree.size()
  claim all_appearances(tree, history, state + 1, end)
    == all_appearances(tree, history, state, end) + appearances(tree, history, state, end)
  decreases end

  if end > 1 { appearances_add_up(tree, history, state, end - 1) }
}

proof fn appearances_cover_used(tree: Tree, history: [State], bound: Int) {
  require history.size == tree.size() and bound >= 0
  claim all_appearances(tree, history, bound, tree.size()) >= used(history, bound)
  claim (all_appearances(tree, history, bound, tree.size()) == used(history, bound))
    == every state in 0..bound { appearances(tree, history, state, tree.size()) <= 1 }
  decreases bound

  if bound > 0 {
    appearances_cover_used(tree, history, bound - 1)
    appearances_add_up(tree, history, bound - 1, tree.size())
    used_states_appear(tree, history, bound - 1, tree.size())
  }
}

// The appearances after each state's first.
spec fn repeat_count(tree: Tree, column: Trait, history: [State]) -> Int {
  require history.size == tree.size()

  changes(tree, history) + 1 - used(history, column.states.size)
}

proof fn repeats_are_counted(tree: Tree, column: Trait, history: [State]) {
  require is_history(tree, column, history)
  claim repeat_count(tree, column, history) >= 0
  claim (repeat_count(tree, column, history) == 0) == is_unrepeated(tree, history)
  claim used(history, column.states.size) >= max(seen_count(tree, column), 1)

  appearances_cover_used(tree, history, column.states.size)
  count_same(
    range_list(1, tree.size()),
    node => history[node] < column.states.size and history[node] != history[tree.parents[node]],
    node => history[node] != history[tree.parents[node]],
  )
  prove every state: State {
    appearances(tree, history, state, tree.size())
      == gains(tree, history, state) + Int(history[0] == state)
  }

  prove every state: State {
    state < column.states.size or gains(tree, history, state) == 0
  }

  seen_states_are_used(tree, column, history, column.states.size)
}

proof fn seen_states_are_used(tree: Tree, column: Trait, history: [State], bound: Int) {
  require is_history(tree, column, history) and bound >= 0

  spec seen = range_list(0, bound).count(state => is_seen(tree, column, state))
  claim used(history, bound) >= seen
  claim used(history, bound) == seen
    or any node in 0..tree.size() { not is_seen(tree, column, history[node]) }

  decreases bound

  if bound > 0 { seen_states_are_used(tree, column, history, bound - 1) }
}

// A branch that has the state at just one end. There is one if only some nodes have it.
spec fn border_of(tree: Tree, history: [State], state: State, node: Int) -> Int {
  require history.size == tree.size()
    and 0 <= node < tree.size()
    and (history[node] == state) != (history[0] == state)
  claim 0 < result < tree.size()
    and (history[result] == state) != (history[tree.parents[result]] == state)
  decreases node

  parent = tree.parents[node]
  if (history[node] == state) != (history[parent] == state) {
    node
  } else {
    border_of(tree, history, state, parent)
  }
}

proof fn painting_over_saves(
  tree: Tree,
  before: [State],
  after: [State],
  from: State,
  to: State,
  border: Int,
  end: Int,
) {
  require before.size == tree.size()
    and after.size == tree.size()
    and 1 <= end <= tree.size()
    and 0 < border < tree.size()
  require every node in 0..tree.size() {
    after[node] == if before[node] == from { to } else { before[node] }
  }

  require before[border] != before[tree.parents[border]]
    and after[border] == after[tree.parents[border]]
  claim range_list(1, end).count(node => after[node] != after[tree.parents[node]])
      + Int(border < end)
    <= range_list(1, end).count(node => before[node] != before[tree.parents[node]])
  decreases end

  if end > 1 {
    painting_over_saves(tree, before, after, from, to, border, end - 1)
  }
}

proof fn painting_over_keeps_others(before: [State], after: [State], from: State, bound: Int) {
  require before.size == after.size and bound >= 0
  require every node in 0..before.size { before[node] == from or after[node] == before[node] }
  claim used(after, bound) + Int(from < bound) >= used(before, bound)
  decreases bound

  if bound > 0 { painting_over_keeps_others(before, after, from, bound - 1) }
}

// The history without the states that no species has.
spec fn without_unseen(tree: Tree, column: Trait, history: List<State>) -> List<State> {
  opaque

  require is_history(tree, column, history) and not column.has_cell_of_several()
  claim is_history(tree, column, result)
  claim changes(tree, result)
    <= max(seen_count(tree, column) - 1, 0) + repeat_count(tree, column, history)
  decreases changes(tree, history)

  repeats_are_counted(tree, column, history)
  if used(history, column.states.size) <= max(seen_count(tree, column), 1) { return history }
  seen_states_are_used(tree, column, history, column.states.size)
  from = history.first_where(state => not is_seen(tree, column, state)) else 0
  prove changes(tree, history) > 0
  other = history.find_where(state => (state == from) != (history[0] == from)) else 0
  border = border_of(tree, history, from, other)
  to = if history[border] == from { history[tree.parents[border]] } else { history[border] }
  painted = history.map(state => if state == from { to } else { state })
  painting_over_saves(tree, history, painted, from, to, border, tree.size())
  painting_over_keeps_others(history, painted, from, column.states.size)
  without_unseen(tree, column, painted)
}

proof fn cover_goes_by_species(tree: Tree, column: Trait, chosen: StateSet) {
  claim is_cover(tree, column, chosen)
    == (not chosen.is_empty() and every name in tree.species() {
      column.cell_of(name).is_empty() or column.cell_of(name).overlaps(chosen)
    })

  prove every name in tree.species() {
    any node in 0..tree.size() { tree.nodes[node].species == name }
  }
}

// The states that a history uses are a cover.
proof fn floor_is_below_used(tree: Tree, column: Trait, history: List<State>, floor: Int) {
  require is_history(tree, column, history) and is_floor(tree, column, floor)
  claim floor < used(history, column.states.size)

  chosen = StateSet.of(history)
  prove is_cover(tree, column, chosen)
  prove every bound in 0..=max_states {
    range_list(0, bound).count(state => chosen.has(state))
      == used(history, min(bound, column.states.size))
  }
}

// A cover has every state that's some species' only one.
proof fn floor_counts_seen(tree: Tree, column: Trait, floor: Int) {
  require is_floor(tree, column, floor)
  claim max(seen_count(tree, column) - 1, 0) <= floor

  prove every chosen: StateSet {
    if is_cover(tree, column, chosen) { max(seen_count(tree, column), 1) <= chosen.size() }
  } by {
    // No other state will do for that species.
    prove every state in 0..max_states {
      if is_seen(tree, column, state) { chosen.has(state) }
    }

    prove every bound in 0..=max_states {
      range_list(0, min(bound, column.states.size)).count(state => is_seen(tree, column, state))
        <= range_list(0, bound).count(state => chosen.has(state))
    }
  }
}

proof fn floor_is_met_by_fitting(tree: Tree, column: Trait, fewest: Int, floor: Int) {
  require parsimony.is_minimum(tree, column, fewest) and is_floor(tree, column, floor)
  claim 0 <= floor <= fewest and (fewest == floor) == fits(tree, column)
  claim every history: List<State> {
    if fewest == floor and is_shortest(tree, column, history) { is_unrepeated(tree, history) }
  }

  claim column.has_cell_of_several() or (fewest == floor) == can_be_unrepeated(tree, column)

  floor_counts_seen(tree, column, floor)
  prove every history: List<State> {
    if is_history(tree, column, history) {
      changes(tree, history) >= floor
        and (if changes(tree, history) == floor { is_unrepeated(tree, history) })
        and if is_unrepeated(tree, history) and not column.has_cell_of_several() { fewest <= floor }
    }
  } by {
    repeats_are_counted(tree, column, history)
    floor_is_below_used(tree, column, history, floor)
    if not column.has_cell_of_several() {
      prove is_history(tree, column, without_unseen(tree, column, history))
    }
  }
}

proof fn constant_needs_no_change(tree: Tree, column: Trait, fewest: Int) {
  require parsimony.is_minimum(tree, column, fewest)
  claim (fewest == 0) == is_constant(tree, column)

  prove every history: List<State> {
    if is_history(tree, column, history) and changes(tree, history) == 0 {
      is_constant(tree, column)
    }
  } by {
    prove every node in 0..tree.size() { history[node] == history[0] } by {
      if history[node] != history[0] {
        border = border_of(tree, history, history[0], node)
        prove range_list(1, tree.size())[border - 1] == border
      }
    }
  }

  prove every only: State {
    if every node in 0..tree.size() { observed(tree, column, node).allows(only) } { fewest == 0 }
  } by {
    history = tree.nodes.map(_ => if only < column.states.size { only } else { 0 })
    prove is_history(tree, column, history)
  }
}

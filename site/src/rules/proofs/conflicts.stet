// Why no tree fits both traits of a knot.
//
// Say that one did, and take the knot's combination that the outline reaches last. Where it's first
// reached, one of its states is gained. But that state is also in another combination, which came
// earlier, so it appears twice.
part of conflicts

// The combination is in one of the rows before `end`.
spec fn occurs(first_cells: [State?], second_cells: [State?], one: Combination, end: Int) -> Bool {
  require end <= first_cells.size == second_cells.size

  any row in 0..end {
    first_cells[row] == one.first and second_cells[row] == one.second
  }
}

spec fn are_evident(species: [Text], columns: [Trait], found: [Conflict]) -> Bool {
  every conflict in found {
    conflict.first < conflict.second < columns.size
      and is_knot(species, columns[conflict.first], columns[conflict.second], conflict.knot)
  }
}

spec fn has_no_knot(species: [Text], first: Trait, second: Trait) -> Bool {
  opaque

  every knot: List<Combination> { not is_knot(species, first, second, knot) }
}

// Before `end`, each change is to a state that no earlier node has.
spec fn gains_only_new(tree: Tree, history: [State], end: Int) -> Bool {
  end <= history.size == tree.size() and every node in 1..end {
    history[node] == history[tree.parents[node]]
      or every earlier in 0..node { history[earlier] != history[node] }
  }
}

proof fn unrepeated_gains_only_new(tree: Tree, history: [State]) {
  require history.size == tree.size()
  claim is_unrepeated(tree, history) == gains_only_new(tree, history, tree.size())

  unrepeated_so_far(tree, history, tree.size())
}

proof fn unrepeated_so_far(tree: Tree, history: [State], end: Int) {
  require history.size == tree.size() and 1 <= end <= tree.size()
  claim (every state: State { origins.appearances(tree, history, state, end) <= 1 })
    == gains_only_new(tree, history, end)
  decreases end

  if end > 1 {
    node = end - 1
    unrepeated_so_far(tree, history, node)
    origins.used_states_appear(tree, history, history[node], node)
  }
}

// No node before `end` has had every combination of the knot.
proof fn knot_is_never_reached(
  tree: Tree,
  first: [State],
  second: [State],
  knot: [Combination],
  end: Int,
) {
  require gains_only_new(tree, first, tree.size())
    and gains_only_new(tree, second, tree.size())
    and 0 <= end <= tree.size()
  require knot.size > 0 and every one in knot { is_tied(one, knot) }
  claim any one in knot {
    every node in 0..end { first[node] != one.first or second[node] != one.second }
  }

  decreases end

  if end > 0 { knot_is_never_reached(tree, first, second, knot, end - 1) }
}

proof fn no_tree_fits_a_knot(species: [Text], first: Trait, second: Trait, knot: [Combination]) {
  require is_knot(species, first, second, knot)
  claim not can_agree(species, first, second)

  prove every tree: Tree {
    if is_permutation(tree.species(), species) {
      not (can_be_unrepeated(tree, first) and can_be_unrepeated(tree, second))
    }
  } by {
    tree_does_not_fit(tree, first, second, knot)
  }
}

proof fn tree_does_not_fit(tree: Tree, first: Trait, second: Trait, knot: [Combination]) {
  require is_knot(tree.species(), first, second, knot)
  claim not (can_be_unrepeated(tree, first) and can_be_unrepeated(tree, second))

  prove every name in tree.species() {
    any node in 0..tree.size() { tree.nodes[node].species == name }
  }

  prove every one: List<State> {
    every other: List<State> {
      if is_history(tree, first, one) and is_history(tree, second, other) {
        not (is_unrepeated(tree, one) and is_unrepeated(tree, other))
      }
    }
  } by {
    if is_history(tree, first, one)
        and is_history(tree, second, other)
        and is_unrepeated(tree, one)
        and is_unrepeated(tree, other) {
      unrepeated_gains_only_new(tree, one)
      unrepeated_gains_only_new(tree, other)  // The same goes for the second trait.
      knot_is_never_reached(tree, one, other, knot, tree.size())
    }
  }
}

// Why a finished search has missed nothing. Each neighboring swap is like one that was tried, and
// any history after the first can be turned into one after the second, with no more changes.
part of search

proof fn finds_all_that_help(search: Search) {
  require search.is_done()
  claim every swap: Swap {
    if is_neighboring(search.tree, swap)
        and helps(search.tree, search.columns, swap, search.counts.sum()) {
      search.found.any(suggestion => are_alike(search.tree, swap, suggestion.swap))
    }
  } by {
    prove every other in search.candidates {
      if are_alike(search.tree, swap, other) {
        not is_no_help(search.tree, search.columns, other, search.counts.sum())
      }
    } by {
      alike_swaps_help_alike(search.tree, search.columns, swap, other, search.counts.sum())
    }
  }
}

proof fn alike_swaps_help_alike(tree: Tree, columns: [Trait], one: Swap, other: Swap, total: Int) {
  require are_alike(tree, one, other) and helps(tree, columns, one, total)
  claim not is_no_help(tree, columns, other, total)

  prove every first: Tree {
    every second: Tree {
      if is_swap_of(tree, one, first) and is_swap_of(tree, other, second) {
        is_no_longer(second, first, columns)
      }
    }
  } by {
    if is_swap_of(tree, one, first) and is_swap_of(tree, other, second) {
      prove every column in columns { has_rivals(first, second, column) } by {
        alike_swaps_have_rivals(tree, one, other, first, second, column)
      }

      rivals_add_up(first, second, columns)
    }
  }
}

spec fn is_no_longer(rival: Tree, tree: Tree, columns: [Trait]) -> Bool {
  every counts: List<Int> {
    every rival_counts: List<Int> {
      if are_minimums(tree, columns, counts) and are_minimums(rival, columns, rival_counts) {
        rival_counts.sum() <= counts.sum()
      }
    }
  }
}

// For each history on `tree`, `rival` has one with no more changes.
spec fn has_rivals(tree: Tree, rival: Tree, column: Trait) -> Bool {
  every history: List<State> {
    if is_history(tree, column, history) {
      any matching: List<State> {
        is_history(rival, column, matching) and changes(rival, matching) <= changes(tree, history)
      }
    }
  }
}

proof fn rivals_add_up(tree: Tree, rival: Tree, columns: [Trait]) {
  require every column in columns { has_rivals(tree, rival, column) }
  claim is_no_longer(rival, tree, columns)
}

// Whether a node differs from the parent that the swap gives it. `history` goes by the positions
// before the swap.
spec fn differs(tree: Tree, swap: Swap, history: [State], node: Int) -> Bool {
  history.get(node) != history.get(new_parent(tree, swap, node))
}

spec fn changes_after(tree: Tree, swap: Swap, history: [State], end: Int) -> Int {
  range_list(1, end).count(node => differs(tree, swap, history, node))
}

proof fn alike_swaps_have_rivals(
  tree: Tree,
  one: Swap,
  other: Swap,
  first: Tree,
  second: Tree,
  column: Trait,
) {
  require are_alike(tree, one, other)
    and is_swap_of(tree, one, first)
    and is_swap_of(tree, other, second)
  claim has_rivals(first, second, column)

  (to_first, from_first) = swaps.places_in(tree, one, first)
  (to_second, from_second) = swaps.places_in(tree, other, second)
  prove every history: List<State> {
    if is_history(first, column, history) {
      any matching: List<State> {
        is_history(second, column, matching)
          and changes(second, matching) <= changes(first, history)
      }
    }
  } by {
    original = to_first.map(at => history[at])
    prove is_history(tree, column, original)
    same_changes(tree, one, first, to_first, from_first, original, history)
    adapted = adapted_history(tree, one, other, column, original)
    matching = from_second.map(node => adapted[node])
    same_changes(tree, other, second, to_second, from_second, adapted, matching)
  }
}

// Moving a history along with its nodes keeps its changes.
proof fn same_changes(
  tree: Tree,
  swap: Swap,
  after: Tree,
  places: [Size],
  origins: [Size],
  history: [State],
  moved: [State],
) {
  require swaps.are_places(tree, swap, after, places, origins)
    and history.size == tree.size()
    and moved.size == tree.size()
  require every node in 0..tree.size() { moved[places[node]] == history[node] }
  claim changes(after, moved) == changes_after(tree, swap, history, tree.size())

  nodes = range_list(1, tree.size())
  prove every end in 1..=tree.size() {
    changes_after(tree, swap, history, end)
      == nodes.count(at => origins[at] < end and moved[at] != moved[after.parents[at]])
  } by {
    if end > 1 {
      count_differs_at(
        nodes,
        places[end - 1] - 1,
        at => origins[at] < end and moved[at] != moved[after.parents[at]],
        at => origins[at] < end - 1 and moved[at] != moved[after.parents[at]],
      )
    }
  }
}

// For mirrored swaps, the two ancestors that they lie between trade states, which changes at most
// six branches. Other twins give each node the same parent, so the same history will do.
spec fn adapted_history(
  tree: Tree,
  one: Swap,
  other: Swap,
  column: Trait,
  history: List<State>,
) -> List<State> {
  opaque

  require are_alike(tree, one, other)
    and is_history(tree, column, history)
    and other.upper < other.lower
  claim is_history(tree, column, result)
  claim changes_after(tree, other, result, tree.size())
    <= changes_after(tree, one, history, tree.size())

  if not neighbors.are_mirrored(tree, one, other) {
    prove every node in 1..tree.size() {
      new_parent(tree, one, node) == new_parent(tree, other, node)
    }

    return history
  }

  (near, far) = (tree.parents[other.upper], tree.parents[other.lower])
  traded = history.with_item_at(near, history[far]).with_item_at(far, history[near])
  touched = [near, far, one.upper, one.lower, other.upper, other.lower]
  only_these_differ(tree, one, other, history, traded, touched, tree.size())
  traded
}

spec fn saving_at(
  tree: Tree,
  one: Swap,
  other: Swap,
  before: [State],
  after: [State],
  node: Int,
  end: Int,
) -> Int {
  if node < end {
    Int(differs(tree, one, before, node)) - Int(differs(tree, other, after, node))
  } else {
    0
  }
}

proof fn only_these_differ(
  tree: Tree,
  one: Swap,
  other: Swap,
  before: [State],
  after: [State],
  touched: [Size],
  end: Int,
) {
  require 1 <= end <= tree.size() and touched.size == 6
  require every later in 0..6 {
    touched[later] > 0 and every earlier in 0..later { touched[earlier] != touched[later] }
  }

  require every node in 1..tree.size() {
    touched.has(node) or differs(tree, one, before, node) == differs(tree, other, after, node)
  }

  claim changes_after(tree, one, before, end) - changes_after(tree, other, after, end)
    == saving_at(tree, one, other, before, after, touched[0], end)
      + saving_at(tree, one, other, before, after, touched[1], end)
      + saving_at(tree, one, other, before, after, touched[2], end)
      + saving_at(tree, one, other, before, after, touched[3], end)
      + saving_at(tree, one, other, before, after, touched[4], end)
      + saving_at(tree, one, other, before, after, touched[5], end)
  decreases end

  if end > 1 {
    only_these_differ(tree, one, other, before, after, touched, end - 1)
  }
}

// Why a finished search has missed nothing. Each neighboring swap is like one that was tried, the
// two give the same tree, and a count doesn't depend on the order in which a tree is drawn.
part of search

proof fn finds_all_that_help(search: Search) {
  require search.is_done()
  claim every swap: Swap {
    if is_neighboring(search.tree, swap)
        and helps(search.tree, search.columns, swap, search.counts.sum()) {
      search.found.any(suggestion => are_alike(search.tree, swap, suggestion.swap))
    }
  } by {
    prove every other in search.candidates {
      if are_alike(search.tree, swap, other) {
        not is_no_help(search.tree, search.columns, other, search.counts.sum())
      }
    } by {
      alike_swaps_help_alike(search.tree, search.columns, swap, other, search.counts.sum())
    }
  }
}

proof fn alike_swaps_help_alike(tree: Tree, columns: [Trait], one: Swap, other: Swap, total: Int) {
  require are_alike(tree, one, other) and helps(tree, columns, one, total)
  claim not is_no_help(tree, columns, other, total)

  prove every first: Tree {
    every second: Tree {
      if is_swap_of(tree, one, first) and is_swap_of(tree, other, second) {
        have_same_counts(first, second, columns)
      }
    }
  } by {
    prove if is_swap_of(tree, one, first) and is_swap_of(tree, other, second) {
      have_same_counts(first, second, columns)
    } by {
      swaps.alike_swaps_give_one_tree(tree, one, other, first, second)
      redrawing_keeps_counts(first, second, columns)
    }
  }
}

spec fn have_same_counts(one: Tree, other: Tree, columns: [Trait]) -> Bool {
  every first: List<Int> {
    every second: List<Int> {
      if are_minimums(one, columns, first) and are_minimums(other, columns, second) {
        first == second
      }
    }
  }
}

proof fn redrawing_keeps_counts(one: Tree, other: Tree, columns: [Trait]) {
  require trees.are_same_tree(one, other)
  claim have_same_counts(one, other, columns)

  prove every column in columns {
    every first: Int {
      every second: Int {
        if is_minimum(one, column, first) and is_minimum(other, column, second) { first == second }
      }
    }
  } by {
    parsimony.order_does_not_count(one, other, column)
  }
}

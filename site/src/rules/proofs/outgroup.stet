// Why a suggestion keeps the outgroup. The only swaps that move it trade it for a child of the
// root's other child. That just puts the root on another branch, which saves nothing.
part of search

proof fn saving_keeps_outgroup(
  tree: Tree,
  swap: Swap,
  after: Tree,
  columns: [Trait],
  counts: List<Int>,
  new_counts: List<Int>,
) {
  require is_neighboring(tree, swap) and is_swap_of(tree, swap, after)
  require are_minimums(tree, columns, counts) and are_minimums(after, columns, new_counts)
  require new_counts.sum() < counts.sum()
  claim keeps_outgroup(tree, after)

  prove every tip: Size {
    every rest: Size {
      if are_only_children(tree, 0, tip, rest) and tree.nodes[tip].species is some(species) {
        is_outgroup(after, species)
      }
    }
  } by {
    if are_only_children(tree, 0, tip, rest) and tree.nodes[tip].species is not none {
      if tip == swap.upper or tip == swap.lower {
        prove every column in columns { has_rivals(after, tree, column) } by {
          rerooting_has_rivals(tree, swap, after, tip, rest, column)
        }

        // So the swap can't have lowered the total, and this case never arises.
        rivals_add_up(after, tree, columns)
        prove counts.sum() <= new_counts.sum()
      } else {
        outgroup_stays(tree, swap, after, tip, rest)
      }
    }
  }
}

proof fn outgroup_stays(tree: Tree, swap: Swap, after: Tree, tip: Size, rest: Size) {
  require is_neighboring(tree, swap) and is_swap_of(tree, swap, after)
  require are_only_children(tree, 0, tip, rest) and tree.nodes[tip].species is not none
  require tip != swap.upper and tip != swap.lower
  claim if tree.nodes[tip].species is some(species) { is_outgroup(after, species) }

  prove every node in 1..tree.size() {
    (new_parent(tree, swap, node) == 0) == (node == tip or node == rest)
  }

  (places, origins) = swaps.places_in(tree, swap, after)
  prove every at in 1..tree.size() {
    after.parents[at] != 0 or at == places[tip] or at == places[rest]
  } by {
    prove after.parents[at] == places[new_parent(tree, swap, origins[at])]
  }

  prove are_only_children(after, 0, places[tip], places[rest])
}

// A history after the swap will do before it, once the root is given the state of `rest`.
proof fn rerooting_has_rivals(
  tree: Tree,
  swap: Swap,
  after: Tree,
  tip: Size,
  rest: Size,
  column: Trait,
) {
  require is_neighboring(tree, swap) and is_swap_of(tree, swap, after)
  require are_only_children(tree, 0, tip, rest) and tree.nodes[tip].species is not none
  require tip == swap.upper or tip == swap.lower
  claim has_rivals(after, tree, column)

  other = if tip == swap.upper { swap.lower } else { swap.upper }
  (places, origins) = swaps.places_in(tree, swap, after)
  prove every history: List<State> {
    if is_history(after, column, history) {
      any matching: List<State> {
        is_history(tree, column, matching) and changes(tree, matching) <= changes(after, history)
      }
    }
  } by {
    original = places.map(at => history[at])
    same_changes(tree, swap, after, places, origins, original, history)
    matching = original.with_item_at(0, original[rest])
    rerooting_saves_nothing(tree, swap, tip, rest, other, original, matching, tree.size())
  }
}

proof fn rerooting_saves_nothing(
  tree: Tree,
  swap: Swap,
  tip: Size,
  rest: Size,
  other: Size,
  history: List<State>,
  matching: List<State>,
  end: Int,
) {
  require are_only_children(tree, 0, tip, rest) and not swap.is_rootward(tree)
  require swap == Swap.between(tip, other)
    and 0 < other < tree.size()
    and tree.parents[other] == rest
  require history.size == tree.size() and matching == history.with_item_at(0, history[rest])
  require 1 <= end <= tree.size()
  claim changes_after(tree, swap, history, end)
      - range_list(1, end).count(node => matching[node] != matching[tree.parents[node]])
    == Int(rest < end and history[rest] != history[0])
      + Int(other < end and history[other] != history[0])
      - Int(other < end and history[other] != history[rest])
  decreases end

  if end > 1 {
    rerooting_saves_nothing(tree, swap, tip, rest, other, history, matching, end - 1)
  }
}

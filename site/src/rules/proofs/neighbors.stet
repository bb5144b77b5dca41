// Why the swaps that aren't listed can be left out.
part of neighbors

proof fn neighbors_can_be_swapped(tree: Tree, swap: Swap) {
  require is_neighboring(tree, swap)
  claim swap.is_possible(tree)
}

spec fn has_narrow_forks(tree: Tree, inner: Size) -> Bool {
  any uncle: Size {
    any sibling: Size { is_in_narrow_forks(tree, inner, uncle, sibling) }
  }
}

proof fn rootward_is_covered(tree: Tree, swap: Swap, found: [Swap]) {
  require swap.is_rootward(tree)
  require found.has(swap) or has_narrow_forks(tree, swap.lower)
  require every uncle: Size {
    every nephew: Size {
      if is_uncle(tree, uncle, nephew) { found.has(Swap.between(nephew, uncle)) }
    }
  }

  claim any other in found { are_alike(tree, swap, other) }
}

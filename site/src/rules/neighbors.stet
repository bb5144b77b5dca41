// Which branches are neighbors, and the swaps of them that a search has to try.
import ./swaps { Swap }
import ./trees { Tree }

part proofs/neighbors

// `uncle` is a sibling of `nephew`'s parent.
pub spec fn is_uncle(tree: Tree, uncle: Size, nephew: Size) -> Bool {
  0 < uncle < tree.size()
    and 0 < nephew < tree.size()
    and tree.parents[nephew] != 0
    and tree.parents[nephew] != uncle
    and tree.parents[tree.parents[nephew]] == tree.parents[uncle]
}

// These two are the node's children, and it has no others.
pub spec fn are_only_children(tree: Tree, parent: Size, one: Size, other: Size) -> Bool {
  0 < one < tree.size()
    and 0 < other < tree.size()
    and one != other
    and tree.parents[one] == parent
    and tree.parents[other] == parent
    and every node in 1..tree.size() {
      tree.parents[node] != parent or node == one or node == other
    }
}

// A root with two children only marks a point on the one branch that joins them, so their own
// children are neighbors too.
pub spec fn crosses_root(tree: Tree, swap: Swap) -> Bool {
  0 < swap.upper < swap.lower < tree.size()
    and are_only_children(tree, 0, tree.parents[swap.upper], tree.parents[swap.lower])
}

// The two branches are one inner branch apart. With forks of two, these swaps are the
// nearest-neighbor interchanges.
pub spec fn is_neighboring(tree: Tree, swap: Swap) -> Bool {
  Swap { upper, lower } = swap
  upper < lower
    and (is_uncle(tree, upper, lower)
      or is_uncle(tree, lower, upper)
      or crosses_root(tree, swap)
      or swap.is_rootward(tree))
}

// In ((A,B),(C,D)), swapping A with C gives the same tree as swapping B with D.
pub spec fn are_mirrored(tree: Tree, one: Swap, other: Swap) -> Bool {
  crosses_root(tree, one)
    and are_only_children(tree, tree.parents[one.upper], one.upper, other.upper)
    and are_only_children(tree, tree.parents[one.lower], one.lower, other.lower)
}

// `inner` has just one uncle and just one sibling.
pub spec fn is_in_narrow_forks(tree: Tree, inner: Size, uncle: Size, sibling: Size) -> Bool {
  0 < inner < tree.size()
    and are_only_children(tree, tree.parents[inner], inner, sibling)
    and are_only_children(tree, tree.parents[tree.parents[inner]], tree.parents[inner], uncle)
}

// In (A,(B,(C,D))), swapping C with the way to the root is just swapping B with D.
pub spec fn move_the_same(tree: Tree, one: Swap, other: Swap) -> Bool {
  one.is_rootward(tree)
    and (is_in_narrow_forks(tree, one.lower, other.upper, other.lower)
      or is_in_narrow_forks(tree, one.lower, other.lower, other.upper))
}

// Two such swaps are twins, and only one of them has to be tried.
pub spec fn are_alike(tree: Tree, one: Swap, other: Swap) -> Bool {
  one == other or are_mirrored(tree, one, other) or move_the_same(tree, one, other)
}

pub spec fn covers_neighbors(tree: Tree, listed: [Swap]) -> Bool {
  opaque

  every swap: Swap {
    if is_neighboring(tree, swap) {
      any other in listed { are_alike(tree, swap, other) }
    }
  }
}

// Every swap of neighboring branches, or else one that's like it.
pub fn swaps_in(tree: Tree) -> List<Swap> {
  claim every swap in result { is_neighboring(tree, swap) and swap.is_possible(tree) }
  claim covers_neighbors(tree, result)

  var found = List<Swap>()
  for node in 1..tree.size() {
    invariant every uncle: Size {
      every nephew: Size {
        if is_uncle(tree, uncle, nephew) and tree.parents[nephew] < node {
          found.has(Swap.between(nephew, uncle))
        }
      }
    }

    found.append(with_uncles(tree, node))
  }

  if tree.children(0) is [top, bottom] { found.append(across_root(tree, top, bottom)) }
  found.append(toward_root(tree))
  prove every swap: Swap {
    if is_neighboring(tree, swap) {
      any other in found { are_alike(tree, swap, other) }
    }
  } by {
    if swap.is_rootward(tree) { rootward_is_covered(tree, swap, found) }
  }

  prove every swap in found { swap.is_possible(tree) } by { neighbors_can_be_swapped(tree, swap) }
  found
}

// The swaps of this node's children with its siblings.
fn with_uncles(tree: Tree, node: Size) -> List<Swap> {
  require 0 < node < tree.size()
  claim every swap in result { is_neighboring(tree, swap) }
  claim every uncle: Size {
    every nephew: Size {
      if is_uncle(tree, uncle, nephew) and tree.parents[nephew] == node {
        result.has(Swap.between(nephew, uncle))
      }
    }
  }

  children = tree.children(node)
  if children.is_empty() { return [] }
  pairings(tree.siblings(node), children)
}

fn across_root(tree: Tree, top: Size, bottom: Size) -> List<Swap> {
  proved require top < bottom and are_only_children(tree, 0, top, bottom)
  claim every swap in result { crosses_root(tree, swap) }
  claim every swap: Swap {
    if crosses_root(tree, swap) {
      any other in result { are_alike(tree, swap, other) }
    }
  }

  uppers = tree.children(top)
  lowers = tree.children(bottom)

  // With two on each side, the first child's swaps give the same trees as the second's.
  if uppers is [first, second] and lowers is [left, right] {
    prove are_only_children(tree, top, first, second)
      and are_only_children(tree, bottom, left, right)
    return [Swap { upper: second, lower: left }, Swap { upper: second, lower: right }]
  }

  pairings(uppers, lowers)
}

// The swap of each branch with the one that leads from its grandparent toward the root.
fn toward_root(tree: Tree) -> List<Swap> {
  claim every swap in result { swap.is_rootward(tree) }
  claim every swap: Swap {
    if swap.is_rootward(tree) { result.has(swap) or has_narrow_forks(tree, swap.lower) }
  }

  var found = List<Swap>()
  for lower in 1..tree.size() {
    fork = tree.parents[lower]
    swap = Swap { upper: tree.parents[fork], lower }
    if not swap.is_rootward(tree) { continue }

    // Between two forks of two, it's the swap of a sibling and an uncle, which is already listed.
    if tree.siblings(lower) is [sibling] and tree.siblings(fork) is [uncle] {
      prove is_in_narrow_forks(tree, lower, uncle, sibling)
      continue
    }

    found.push(swap)
  }

  found
}

// The swap of each of `ones` with each of `others`.
fn pairings(ones: [Size], others: [Size]) -> List<Swap> {
  claim every one in ones {
    every other in others { result.has(Swap.between(one, other)) }
  }

  claim every swap in result {
    ((ones.has(swap.upper) and others.has(swap.lower))
        or (ones.has(swap.lower) and others.has(swap.upper)))
      and swap.upper <= swap.lower
  }

  var found = List<Swap>()
  for one in ones { found.append(others.map(other => Swap.between(one, other))) }
  found
}

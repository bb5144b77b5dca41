// Rearranges a tree by letting two of its branches trade places.
import ./trees { Node, Tree, deepened, species_in }

part proofs/swaps

// The nodes at the foot of two branches. `upper` comes first in the outline.
pub data Swap { upper: Size, lower: Size }

pub fn Swap.between(one: Size, other: Size) -> Swap {
  Swap { upper: min(one, other), lower: max(one, other) }
}

// A branch can't trade places with one that's inside it.
pub fn Swap.is_possible(self, tree: Tree) -> Bool {
  @upper < @lower < tree.size() and tree.end_of(@upper) <= @lower
}

// The other of the swap's two nodes. Any node that isn't one of them is its own partner.
pub spec fn partner(swap: Swap, node: Int) -> Int {
  if node == swap.upper { swap.lower } else if node == swap.lower { swap.upper } else { node }
}

// Where the outline is cut: at the start and the end of each of the two branches.
pub spec data Cuts { swap: Swap, upper_end: Int, lower_end: Int }

pub spec fn cuts_of(tree: Tree, swap: Swap) -> Cuts {
  require swap.is_possible(tree)

  Cuts { swap, upper_end: tree.end_of(swap.upper), lower_end: tree.end_of(swap.lower) }
}

// Where a node is once the swap is made.
pub spec fn shifted(cuts: Cuts, node: Int) -> Int {
  if node < cuts.swap.upper or node >= cuts.lower_end { return node }
  if node < cuts.upper_end { return node + cuts.lower_end - cuts.upper_end }
  if node >= cuts.swap.lower { return node - cuts.swap.lower + cuts.swap.upper }
  node + (cuts.lower_end - cuts.swap.lower) - (cuts.upper_end - cuts.swap.upper)
}

// `after` has the same nodes. The swap's two have each other's parents, and the rest have their
// own.
pub spec fn is_swap_of(tree: Tree, swap: Swap, after: Tree) -> Bool {
  swap.is_possible(tree) and after.size() == tree.size() and every node in 0..tree.size() {
    at = shifted(cuts_of(tree, swap), node)
    after.nodes[at].id == tree.nodes[node].id
      and after.nodes[at].species == tree.nodes[node].species
      and (node == 0
        or after.parents[at] == shifted(cuts_of(tree, swap), tree.parents[partner(swap, node)]))
  }
}

pub fn swapped(tree: Tree, swap: Swap) -> Tree? {
  claim (result is none) == not swap.is_possible(tree)

  // No species is lost, added or repeated.
  claim if result is some(after) { is_permutation(after.species(), tree.species()) }
  claim if result is some(after) { is_swap_of(tree, swap, after) }

  if not swap.is_possible(tree) { return none }
  (upper_end, lower_end) = (tree.end_of(swap.upper), tree.end_of(swap.lower))
  drop = tree.nodes[swap.lower].depth - tree.nodes[swap.upper].depth
  before = tree.nodes[..swap.upper]
  upper = tree.nodes[swap.upper..upper_end]
  between = tree.nodes[upper_end..swap.lower]
  lower = tree.nodes[swap.lower..lower_end]
  after = tree.nodes[lower_end..]

  // The new outline is these same five parts, in another order.
  prove tree.nodes == before + upper + between + lower + after
  (raised, lowered) = (deepened(lower, -drop), deepened(upper, drop))
  proof same_species(raised, lower)
  proof same_species(lowered, upper)
  proof species_of_parts(before, upper, between, lower, after)
  proof species_of_parts(before, raised, between, lowered, after)
  proof trading_places(
    species_in(before),
    species_in(upper),
    species_in(between),
    species_in(lower),
    species_in(after),
  )
  spec cuts = cuts_of(tree, swap)
  proof parts_are_shifted(tree, cuts, raised, lowered, before + raised + between + lowered + after)
  nodes = before + raised + between + lowered + after
  proof shifted_is_outline(tree, cuts, nodes)
  rearranged = Tree(nodes)
  proof shifted_is_swap(tree, swap, rearranged)
  rearranged
}

// `uncle` is a sibling of `nephew`'s parent.
pub spec fn is_uncle(tree: Tree, uncle: Size, nephew: Size) -> Bool {
  0 < uncle < tree.size()
    and 0 < nephew < tree.size()
    and tree.parents[nephew] != 0
    and tree.parents[nephew] != uncle
    and tree.parents[tree.parents[nephew]] == tree.parents[uncle]
}

// These two are the node's children, and it has no others.
pub spec fn are_only_children(tree: Tree, parent: Size, one: Size, other: Size) -> Bool {
  0 < one < tree.size()
    and 0 < other < tree.size()
    and one != other
    and tree.parents[one] == parent
    and tree.parents[other] == parent
    and every node in 1..tree.size() {
      tree.parents[node] != parent or node == one or node == other
    }
}

// A root with two children only marks a point on the one branch that joins them, so their own
// children are neighbors too.
pub spec fn crosses_root(tree: Tree, swap: Swap) -> Bool {
  0 < swap.upper < swap.lower < tree.size()
    and are_only_children(tree, 0, tree.parents[swap.upper], tree.parents[swap.lower])
}

// The two branches are one inner branch apart. With forks of two, these swaps are the
// nearest-neighbor interchanges.
pub spec fn is_neighboring(tree: Tree, swap: Swap) -> Bool {
  swap.upper < swap.lower
    and (is_uncle(tree, swap.upper, swap.lower)
      or is_uncle(tree, swap.lower, swap.upper)
      or crosses_root(tree, swap))
}

// In ((A,B),(C,D)), swapping A with C gives the same tree as swapping B with D, though it's drawn
// in another order. Those two swaps are alike, and otherwise a swap is only like itself.
pub spec fn are_alike(tree: Tree, one: Swap, other: Swap) -> Bool {
  one == other
    or (crosses_root(tree, one)
      and are_only_children(tree, tree.parents[one.upper], one.upper, other.upper)
      and are_only_children(tree, tree.parents[one.lower], one.lower, other.lower))
}

pub proof fn alike_swaps_give_one_tree(
  tree: Tree,
  one: Swap,
  other: Swap,
  first: Tree,
  second: Tree,
) {
  require are_alike(tree, one, other)
    and is_swap_of(tree, one, first)
    and is_swap_of(tree, other, second)
  claim trees.are_same_tree(first, second)

  // The two children of the root change roles, unless the swaps are the very same.
  mirror = if one == other {
    Swap { upper: 0, lower: 0 }
  } else {
    Swap { upper: tree.parents[one.upper], lower: tree.parents[one.lower] }
  }

  mirroring_redraws(tree, one, other, mirror, first, second)
}

pub spec fn covers_neighbors(tree: Tree, listed: [Swap]) -> Bool {
  opaque

  every swap: Swap {
    if is_neighboring(tree, swap) {
      any other in listed { are_alike(tree, swap, other) }
    }
  }
}

// Every swap of neighboring branches, or else one that's like it.
pub fn neighbors(tree: Tree) -> List<Swap> {
  claim every swap in result { is_neighboring(tree, swap) and swap.is_possible(tree) }
  claim covers_neighbors(tree, result)

  var found = List<Swap>()
  for node in 1..tree.size() {
    invariant every swap in found { is_neighboring(tree, swap) }
    invariant every uncle: Size {
      every nephew: Size {
        if is_uncle(tree, uncle, nephew) and tree.parents[nephew] < node {
          found.has(Swap.between(nephew, uncle))
        }
      }
    }

    found.append(with_uncles(tree, node))
  }

  found.append(across_root(tree))
  prove every swap in found { swap.is_possible(tree) } by { neighbors_can_be_swapped(tree, swap) }
  found
}

// The swaps of this node's children with its siblings.
fn with_uncles(tree: Tree, node: Size) -> List<Swap> {
  require 0 < node < tree.size()
  claim every swap in result { is_neighboring(tree, swap) }
  claim every uncle: Size {
    every nephew: Size {
      if is_uncle(tree, uncle, nephew) and tree.parents[nephew] == node {
        result.has(Swap.between(nephew, uncle))
      }
    }
  }

  children = tree.children(node)
  if children.is_empty() { return [] }
  pairings(tree.children(tree.parents[node]).filter(sibling => sibling != node), children)
}

fn across_root(tree: Tree) -> List<Swap> {
  claim every swap in result { crosses_root(tree, swap) }
  claim every swap: Swap {
    if crosses_root(tree, swap) {
      any other in result { are_alike(tree, swap, other) }
    }
  }

  [top, bottom] = tree.children(0) else return []
  prove are_only_children(tree, 0, top, bottom)
  uppers = tree.children(top)
  lowers = tree.children(bottom)
  prove every swap: Swap {
    if crosses_root(tree, swap) { uppers.has(swap.upper) and lowers.has(swap.lower) }
  } by {
    parents_are_in_order(tree, swap.upper, swap.lower)
  }

  prove every upper in uppers {
    every lower in lowers { upper < lower }
  }

  // With two on each side, the first child's swaps give the same trees as the second's.
  if uppers is [first, second] and lowers is [left, right] {
    prove are_only_children(tree, top, first, second)
      and are_only_children(tree, bottom, left, right)
    return [Swap { upper: second, lower: left }, Swap { upper: second, lower: right }]
  }

  pairings(uppers, lowers)
}

// The swap of each of `ones` with each of `others`.
fn pairings(ones: [Size], others: [Size]) -> List<Swap> {
  claim every one in ones {
    every other in others { result.has(Swap.between(one, other)) }
  }

  claim every swap in result {
    ((ones.has(swap.upper) and others.has(swap.lower))
        or (ones.has(swap.lower) and others.has(swap.upper)))
      and swap.upper <= swap.lower
  }

  var found = List<Swap>()
  for one in ones { found.append(others.map(other => Swap.between(one, other))) }
  found
}

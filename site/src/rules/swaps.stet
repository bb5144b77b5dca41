// Rearranges a tree by letting two of its branches trade places.
import ./trees { Node, Tree, deepened, species_in }

part proofs/swaps
part proofs/rootward

// Two nodes, each of which stands for the branch that leads to it. `upper` comes first in the
// outline. There are two kinds of swap:
// - If neither node is inside the other, their branches trade places (`is_apart`).
// - If `upper` is `lower`'s grandparent, `lower` trades with the way to the root, and it's the
//   other branches at the two forks that move (`is_rootward`).
pub data Swap { upper: Size, lower: Size }

pub fn Swap.between(one: Size, other: Size) -> Swap {
  Swap { upper: min(one, other), lower: max(one, other) }
}

// Neither branch is inside the other.
pub fn Swap.is_apart(self, tree: Tree) -> Bool {
  @upper < @lower < tree.size() and tree.end_of(@upper) <= @lower
}

// `upper` is `lower`'s grandparent, so its branch stands for all that lies toward the root. The
// root has to stay where it is, so what moves is the other branches at the two forks. In
// (A,(B,(C,D,E))), C is swapped with the way to A by letting B trade places with D and E.
pub fn Swap.is_rootward(self, tree: Tree) -> Bool {
  0 < @upper < @lower < tree.size()
    and tree.parents[@lower] != 0
    and tree.parents[tree.parents[@lower]] == @upper
}

pub fn Swap.is_possible(self, tree: Tree) -> Bool { @is_apart(tree) or @is_rootward(tree) }

// The other of the swap's two nodes. Any node that isn't one of them is its own partner.
pub spec fn partner(swap: Swap, node: Int) -> Int {
  if node == swap.upper { swap.lower } else if node == swap.lower { swap.upper } else { node }
}

// A node's parent once the swap is made. Both go by their positions before it.
pub spec fn new_parent(tree: Tree, swap: Swap, node: Int) -> Int {
  opaque

  parent = tree.parents.get(node) else 0
  if not swap.is_rootward(tree) { return tree.parents.get(partner(swap, node)) else 0 }
  fork = tree.parents[swap.lower]
  if parent == swap.upper and node != fork { return fork }
  if parent == fork and node != swap.lower { return swap.upper }
  parent
}

// The two groups of branches that trade places.
pub fn Swap.sides(self, tree: Tree) -> (List<Size>, List<Size>) {
  require @is_possible(tree)
  claim not result.0.is_empty() and not result.1.is_empty()
  claim every one in result.0 {
    every other in result.1 {
      new_parent(tree, self, one) == tree.parents[other]
        and new_parent(tree, self, other) == tree.parents[one]
    }
  }

  claim every node in 1..tree.size() {
    result.0.has(node) or result.1.has(node) or new_parent(tree, self, node) == tree.parents[node]
  }

  if not @is_rootward(tree) { return ([@upper], [@lower]) }
  (tree.siblings(tree.parents[@lower]), tree.siblings(@lower))
}

// Where the outline is cut: at the start and the end of each of the two branches.
pub spec data Cuts { swap: Swap, upper_end: Int, lower_end: Int }

pub spec fn cuts_of(tree: Tree, swap: Swap) -> Cuts {
  require swap.is_apart(tree)

  Cuts { swap, upper_end: tree.end_of(swap.upper), lower_end: tree.end_of(swap.lower) }
}

// Where a node is once the two branches have traded places.
pub spec fn shifted(cuts: Cuts, node: Int) -> Int {
  if node < cuts.swap.upper or node >= cuts.lower_end { return node }
  if node < cuts.upper_end { return node + cuts.lower_end - cuts.upper_end }
  if node >= cuts.swap.lower { return node - cuts.swap.lower + cuts.swap.upper }
  node + (cuts.lower_end - cuts.swap.lower) - (cuts.upper_end - cuts.swap.upper)
}

// Where a rootward swap cuts the outline: at the start and the end of three branches, each inside
// the one before.
pub spec data Nest {
  upper: Int,
  fork: Int,
  lower: Int,
  lower_end: Int,
  fork_end: Int,
  upper_end: Int,
}

pub spec fn nest_of(tree: Tree, swap: Swap) -> Nest {
  require swap.is_rootward(tree)

  fork = tree.parents[swap.lower]
  Nest {
    upper: swap.upper,
    fork,
    lower: swap.lower,
    lower_end: tree.end_of(swap.lower),
    fork_end: tree.end_of(fork),
    upper_end: tree.end_of(swap.upper),
  }
}

// Where a node is once a rootward swap is made.
pub spec fn turned(nest: Nest, node: Int) -> Int {
  if node <= nest.upper or node >= nest.fork_end { return node }
  kept = nest.lower_end - nest.lower
  raised = nest.fork_end - nest.fork - 1 - kept
  if node < nest.fork { return node + raised + 1 }
  if node == nest.fork { return nest.upper + 1 + raised }
  if node < nest.lower { return node - nest.fork + nest.upper }
  if node < nest.lower_end { return node + nest.fork_end - nest.lower_end }
  node - nest.fork + nest.upper - kept
}

pub spec fn new_place(tree: Tree, swap: Swap, node: Int) -> Int {
  require swap.is_possible(tree)

  if swap.is_rootward(tree) {
    turned(nest_of(tree, swap), node)
  } else {
    shifted(cuts_of(tree, swap), node)
  }
}

// `after` has the same nodes, and each has the parent that the swap gives it.
pub spec fn is_swap_of(tree: Tree, swap: Swap, after: Tree) -> Bool {
  swap.is_possible(tree) and after.size() == tree.size() and every node in 0..tree.size() {
    at = new_place(tree, swap, node)
    after.nodes[at].id == tree.nodes[node].id
      and after.nodes[at].species == tree.nodes[node].species
      and (node == 0 or after.parents[at] == new_place(tree, swap, new_parent(tree, swap, node)))
  }
}

pub fn swapped(tree: Tree, swap: Swap) -> Tree? {
  claim (result is none) == not swap.is_possible(tree)

  // No species is lost, added or repeated.
  claim if result is some(after) { is_permutation(after.species(), tree.species()) }
  claim if result is some(after) { is_swap_of(tree, swap, after) }

  if swap.is_rootward(tree) { return swapped_rootward(tree, swap) }
  if swap.is_apart(tree) { swapped_apart(tree, swap) } else { none }
}

fn swapped_apart(tree: Tree, swap: Swap) -> Tree {
  proved require swap.is_apart(tree) and not swap.is_rootward(tree)
  claim is_permutation(result.species(), tree.species()) and is_swap_of(tree, swap, result)

  (upper_end, lower_end) = (tree.end_of(swap.upper), tree.end_of(swap.lower))
  drop = tree.nodes[swap.lower].depth - tree.nodes[swap.upper].depth
  before = tree.nodes[..swap.upper]
  upper = tree.nodes[swap.upper..upper_end]
  between = tree.nodes[upper_end..swap.lower]
  lower = tree.nodes[swap.lower..lower_end]
  after = tree.nodes[lower_end..]

  // The new outline is these same five parts, in another order.
  prove tree.nodes == before + upper + between + lower + after
  (raised, lowered) = (deepened(lower, -drop), deepened(upper, drop))
  proof same_species(raised, lower)
  proof same_species(lowered, upper)
  proof species_of_parts(before, upper, between, lower, after)
  proof species_of_parts(before, raised, between, lowered, after)
  spec cuts = cuts_of(tree, swap)
  nodes = before + raised + between + lowered + after
  proof shifted_is_outline(tree, cuts, nodes)
  rearranged = Tree(nodes)
  proof shifted_is_swap(tree, swap, rearranged)
  rearranged
}

fn swapped_rootward(tree: Tree, swap: Swap) -> Tree {
  proved require swap.is_rootward(tree)
  claim is_permutation(result.species(), tree.species()) and is_swap_of(tree, swap, result)

  fork = tree.parents[swap.lower]
  (lower_end, fork_end) = (tree.end_of(swap.lower), tree.end_of(fork))
  upper_end = tree.end_of(swap.upper)
  spec nest = nest_of(tree, swap)

  // `lower`'s siblings rise to come before the fork, and the fork's own siblings sink into it.
  (first_rising, last_rising) = (tree.nodes[fork + 1..swap.lower], tree.nodes[lower_end..fork_end])
  (first_sinking, last_sinking) =
    (tree.nodes[swap.upper + 1..fork], tree.nodes[fork_end..upper_end])
  (before, after) = (tree.nodes[..=swap.upper], tree.nodes[upper_end..])
  (foot, lower) = (tree.nodes[fork..=fork], tree.nodes[swap.lower..lower_end])
  raised = deepened(first_rising, -1) + deepened(last_rising, -1)
  lowered = foot + deepened(first_sinking, 1) + lower + deepened(last_sinking, 1)
  nodes = before + raised + lowered + after
  proof turned_keeps_species(tree, swap, nest, nodes)
  proof turned_is_outline(tree, swap, nest, nodes)
  rearranged = Tree(nodes)
  proof turned_is_swap(tree, swap, rearranged)
  rearranged
}

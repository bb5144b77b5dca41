// Rearranges a tree by letting two of its branches trade places.
import ./trees { Node, Tree, deepened, species_in }

part proofs/swaps

// The nodes at the foot of two branches. `upper` comes first in the outline.
pub data Swap { upper: Size, lower: Size }

pub fn Swap.between(one: Size, other: Size) -> Swap {
  Swap { upper: min(one, other), lower: max(one, other) }
}

// A branch can't trade places with one that's inside it.
pub fn Swap.is_possible(self, tree: Tree) -> Bool {
  @upper < @lower < tree.size() and tree.end_of(@upper) <= @lower
}

// The other of the swap's two nodes. Any node that isn't one of them is its own partner.
pub spec fn partner(swap: Swap, node: Int) -> Int {
  if node == swap.upper { swap.lower } else if node == swap.lower { swap.upper } else { node }
}

// Where the outline is cut: at the start and the end of each of the two branches.
pub spec data Cuts { swap: Swap, upper_end: Int, lower_end: Int }

pub spec fn cuts_of(tree: Tree, swap: Swap) -> Cuts {
  require swap.is_possible(tree)

  Cuts { swap, upper_end: tree.end_of(swap.upper), lower_end: tree.end_of(swap.lower) }
}

// Where a node is once the swap is made.
pub spec fn shifted(cuts: Cuts, node: Int) -> Int {
  if node < cuts.swap.upper or node >= cuts.lower_end { return node }
  if node < cuts.upper_end { return node + cuts.lower_end - cuts.upper_end }
  if node >= cuts.swap.lower { return node - cuts.swap.lower + cuts.swap.upper }
  node + (cuts.lower_end - cuts.swap.lower) - (cuts.upper_end - cuts.swap.upper)
}

// `after` has the same nodes. The swap's two have each other's parents, and the rest have their
// own.
pub spec fn is_swap_of(tree: Tree, swap: Swap, after: Tree) -> Bool {
  swap.is_possible(tree) and after.size() == tree.size() and every node in 0..tree.size() {
    at = shifted(cuts_of(tree, swap), node)
    after.nodes[at].id == tree.nodes[node].id
      and after.nodes[at].species == tree.nodes[node].species
      and (node == 0
        or after.parents[at] == shifted(cuts_of(tree, swap), tree.parents[partner(swap, node)]))
  }
}

pub fn swapped(tree: Tree, swap: Swap) -> Tree? {
  claim (result is none) == not swap.is_possible(tree)

  // No species is lost, added or repeated.
  claim if result is some(after) { is_permutation(after.species(), tree.species()) }
  claim if result is some(after) { is_swap_of(tree, swap, after) }

  if not swap.is_possible(tree) { return none }
  (upper_end, lower_end) = (tree.end_of(swap.upper), tree.end_of(swap.lower))
  drop = tree.nodes[swap.lower].depth - tree.nodes[swap.upper].depth
  before = tree.nodes[..swap.upper]
  upper = tree.nodes[swap.upper..upper_end]
  between = tree.nodes[upper_end..swap.lower]
  lower = tree.nodes[swap.lower..lower_end]
  after = tree.nodes[lower_end..]

  // The new outline is these same five parts, in another order.
  prove tree.nodes == before + upper + between + lower + after
  (raised, lowered) = (deepened(lower, -drop), deepened(upper, drop))
  proof same_species(raised, lower)
  proof same_species(lowered, upper)
  proof species_of_parts(before, upper, between, lower, after)
  proof species_of_parts(before, raised, between, lowered, after)
  spec cuts = cuts_of(tree, swap)
  nodes = before + raised + between + lowered + after
  proof shifted_is_outline(tree, cuts, nodes)
  rearranged = Tree(nodes)
  proof shifted_is_swap(tree, swap, rearranged)
  rearranged
}

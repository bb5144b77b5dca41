// Rearranges a tree by letting two of its branches trade places.
import ./trees { Node, Tree, deepened, species_in }

part proofs/swaps

// The nodes at the foot of two branches. `upper` comes first in the outline.
pub data Swap { upper: Size, lower: Size }

pub fn Swap.between(one: Size, other: Size) -> Swap {
  Swap { upper: min(one, other), lower: max(one, other) }
}

// A branch can't trade places with one that's inside it.
pub fn Swap.is_possible(self, tree: Tree) -> Bool {
  @upper < @lower < tree.size() and tree.end_of(@upper) <= @lower
}

pub fn swapped(tree: Tree, swap: Swap) -> Tree? {
  claim (result is none) == not swap.is_possible(tree)

  // No species is lost, added or repeated.
  claim if result is some(after) { is_permutation(after.species(), tree.species()) }

  if not swap.is_possible(tree) { return none }
  (upper_end, lower_end) = (tree.end_of(swap.upper), tree.end_of(swap.lower))
  drop = tree.nodes[swap.lower].depth - tree.nodes[swap.upper].depth
  before = tree.nodes[..swap.upper]
  upper = tree.nodes[swap.upper..upper_end]
  between = tree.nodes[upper_end..swap.lower]
  lower = tree.nodes[swap.lower..lower_end]
  after = tree.nodes[lower_end..]

  // The new outline is these same five parts, in another order.
  prove tree.nodes == before + upper + between + lower + after
  (raised, lowered) = (deepened(lower, -drop), deepened(upper, drop))
  proof same_species(raised, lower)
  proof same_species(lowered, upper)
  proof species_of_parts(before, upper, between, lower, after)
  proof species_of_parts(before, raised, between, lowered, after)
  proof trading_places(
    species_in(before),
    species_in(upper),
    species_in(between),
    species_in(lower),
    species_in(after),
  )
  Tree(before + raised + between + lowered + after)
}

// Every swap of two branches that are one inner branch apart. With forks of two, these are the
// nearest-neighbor interchanges.
pub fn neighbors(tree: Tree) -> List<Swap> {
  var found = List<Swap>()
  for node in 1..tree.size() {
    children = tree.children(node)
    if children.is_empty() { continue }
    for sibling in tree.children(tree.parents[node]) {
      if sibling != node {
        found.append(children.map(child => Swap.between(child, sibling)))
      }
    }
  }

  found + across_root(tree)
}

// A root with two children only marks a point on the one branch that joins them, so their own
// children are neighbors too.
fn across_root(tree: Tree) -> List<Swap> {
  [top, bottom] = tree.children(0) else return []
  var uppers = tree.children(top)
  lowers = tree.children(bottom)

  // With two on each side, the first child's swaps give the same trees as the second's.
  if uppers.size == 2 and lowers.size == 2 { _ = uppers.remove(0) }
  uppers.flat_map(upper => lowers.map(lower => Swap { upper, lower }))
}

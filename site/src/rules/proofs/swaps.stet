// Why a swap keeps every species, and moves just its two branches. It cuts the outline into five
// parts, and two of them trade places.
part of swaps

proof fn same_species(moved: [Node], original: [Node]) {
  require moved.size == original.size
  require every at in 0..moved.size { moved[at].species == original[at].species }
  claim species_in(moved) == species_in(original)
  decreases moved.size

  if moved.size > 0 {
    same_species(moved[..moved.size - 1], original[..moved.size - 1])
  }
}

proof fn species_of_parts(a: [Node], b: [Node], c: [Node], d: [Node], e: [Node]) {
  require (a + b + c + d + e).size <= Size.max_items()
  claim species_in(a + b + c + d + e)
    == species_in(a) + species_in(b) + species_in(c) + species_in(d) + species_in(e)
}

// Where the node at this position came from.
spec fn unshifted(cuts: Cuts, at: Int) -> Int {
  if at < cuts.swap.upper or at >= cuts.lower_end { return at }
  if at < cuts.swap.upper + cuts.lower_end - cuts.swap.lower {
    return at + cuts.swap.lower - cuts.swap.upper
  }

  if at >= cuts.swap.upper + cuts.lower_end - cuts.upper_end {
    return at - cuts.lower_end + cuts.upper_end
  }

  at - (cuts.lower_end - cuts.swap.lower) + (cuts.upper_end - cuts.swap.upper)
}

// These are all of `foot`'s descendants.
spec fn is_branch(nodes: [Node], foot: Int, end: Int) -> Bool {
  0 < foot < end <= nodes.size
    and (every inner in foot + 1..end { nodes[inner].depth > nodes[foot].depth })
    and (end == nodes.size or nodes[end].depth <= nodes[foot].depth)
}

spec fn are_cuts(tree: Tree, cuts: Cuts) -> Bool {
  is_branch(tree.nodes, cuts.swap.upper, cuts.upper_end)
    and is_branch(tree.nodes, cuts.swap.lower, cuts.lower_end)
    and cuts.upper_end <= cuts.swap.lower
}

spec fn new_depth(tree: Tree, cuts: Cuts, node: Int) -> Int {
  require are_cuts(tree, cuts) and 0 <= node < tree.size()

  drop = tree.nodes[cuts.swap.lower].depth - tree.nodes[cuts.swap.upper].depth
  tree.nodes[node].depth
    + if cuts.swap.upper <= node < cuts.upper_end {
      drop
    } else if cuts.swap.lower <= node < cuts.lower_end {
      -drop
    } else {
      0
    }
}

// `nodes` is the tree's outline once the two parts have traded places.
spec fn is_shifted(tree: Tree, cuts: Cuts, nodes: [Node]) -> Bool {
  are_cuts(tree, cuts) and nodes.size == tree.size() and every at in 0..nodes.size {
    nodes[at].depth == new_depth(tree, cuts, unshifted(cuts, at))
      and nodes[at].species == tree.nodes[unshifted(cuts, at)].species
      and nodes[at].id == tree.nodes[unshifted(cuts, at)].id
  }
}

proof fn parent_is_shifted(tree: Tree, cuts: Cuts, nodes: [Node], node: Int) {
  require is_shifted(tree, cuts, nodes) and 0 < node < tree.size()
  claim trees.is_parent(
    nodes,
    shifted(cuts, tree.parents[partner(cuts.swap, node)]),
    shifted(cuts, node),
  )
}

proof fn shifted_is_outline(tree: Tree, cuts: Cuts, nodes: [Node]) {
  require is_shifted(tree, cuts, nodes)
  claim trees.is_outline(nodes)

  prove every at in 1..nodes.size { nodes[at].depth > 0 and trees.has_parent(nodes, at) } by {
    parent_is_shifted(tree, cuts, nodes, unshifted(cuts, at))
  }

  prove every at in 0..nodes.size { nodes[at].species is not none or trees.is_fork(nodes, at) } by {
    prove every child in 0..nodes.size {
      if trees.is_parent(tree.nodes, unshifted(cuts, at), child) {
        trees.is_parent(nodes, at, shifted(cuts, partner(cuts.swap, child)))
      }
    } by {
      trees.parent_is_listed(tree, unshifted(cuts, at), child)
      parent_is_shifted(tree, cuts, nodes, partner(cuts.swap, child))
    }
  }
}

proof fn shifted_is_swap(tree: Tree, swap: Swap, after: Tree) {
  require swap.is_apart(tree) and not swap.is_rootward(tree)
  require is_shifted(tree, cuts_of(tree, swap), after.nodes)
  claim is_swap_of(tree, swap, after)

  spec cuts = cuts_of(tree, swap)
  prove every node in 1..tree.size() {
    after.parents[shifted(cuts, node)] == shifted(cuts, tree.parents[partner(swap, node)])
  } by {
    parent_is_shifted(tree, cuts, after.nodes, node)
  }
}

// `places` has each node's position once the swap is made, and `origins` leads back again.
pub spec fn are_places(
  tree: Tree,
  swap: Swap,
  after: Tree,
  places: [Size],
  origins: [Size],
) -> Bool {
  after.size() == tree.size()
    and places.size == tree.size()
    and origins.size == tree.size()
    and places[0] == 0
    and (every node in 0..tree.size() {
      origins[node] < tree.size() and places[origins[node]] == node
    })
    and 0 < swap.upper < swap.lower < tree.size()
    and every node in 0..tree.size() {
      places[node] < tree.size()
        and origins[places[node]] == node
        and after.nodes[places[node]].species == tree.nodes[node].species
        and (node == 0 or after.parents[places[node]] == places[new_parent(tree, swap, node)])
    }
}

pub spec fn places_in(tree: Tree, swap: Swap, after: Tree) -> (List<Size>, List<Size>) {
  opaque

  require is_swap_of(tree, swap, after)
  claim are_places(tree, swap, after, result.0, result.1)

  nodes = range_list(0, tree.size())
  if swap.is_rootward(tree) {
    nest = nest_of(tree, swap)
    branches_nest(tree, swap)
    return (nodes.map(node => Size(turned(nest, node))), nodes.map(at => Size(unturned(nest, at))))
  }

  cuts = cuts_of(tree, swap)
  prove are_cuts(tree, cuts)
  (nodes.map(node => Size(shifted(cuts, node))), nodes.map(at => Size(unshifted(cuts, at))))
}

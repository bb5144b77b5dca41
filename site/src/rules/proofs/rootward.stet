// Why a rootward swap moves just the other branches at its two forks. Those of the inner fork rise
// a level, and those of the outer one sink a level.
part of swaps

// Where the node at this position came from.
spec fn unturned(nest: Nest, at: Int) -> Int {
  if at <= nest.upper or at >= nest.fork_end { return at }
  kept = nest.lower_end - nest.lower
  fork_at = nest.upper + nest.fork_end - nest.fork - kept
  if at < nest.upper + nest.lower - nest.fork { return at + nest.fork - nest.upper }
  if at < fork_at { return at + nest.fork - nest.upper + kept }
  if at == fork_at { return nest.fork }
  if at < nest.fork_end - kept { return at - fork_at + nest.upper }
  at - nest.fork_end + nest.lower_end
}

spec fn is_nest(tree: Tree, swap: Swap, nest: Nest) -> Bool {
  swap.is_rootward(tree)
    and (nest.upper, nest.fork, nest.lower) == (swap.upper, tree.parents[swap.lower], swap.lower)
    and is_branch(tree.nodes, nest.upper, nest.upper_end)
    and is_branch(tree.nodes, nest.fork, nest.fork_end)
    and is_branch(tree.nodes, nest.lower, nest.lower_end)
    and nest.upper < nest.fork < nest.lower
    and nest.lower_end <= nest.fork_end <= nest.upper_end
    and tree.nodes[nest.fork].depth == tree.nodes[nest.upper].depth + 1
    and tree.nodes[nest.lower].depth == tree.nodes[nest.fork].depth + 1
}

proof fn branches_nest(tree: Tree, swap: Swap) {
  require swap.is_rootward(tree)
  claim is_nest(tree, swap, nest_of(tree, swap))
}

// How many levels further from the root the node ends up.
spec fn sinking(nest: Nest, node: Int) -> Int {
  if nest.upper < node < nest.fork or nest.fork_end <= node < nest.upper_end { return 1 }
  if nest.fork < node < nest.lower or nest.lower_end <= node < nest.fork_end { -1 } else { 0 }
}

// `nodes` is the tree's outline once the swap is made.
spec fn is_turned(tree: Tree, swap: Swap, nest: Nest, nodes: [Node]) -> Bool {
  is_nest(tree, swap, nest) and nodes.size == tree.size() and every at in 0..nodes.size {
    nodes[at].depth == tree.nodes[unturned(nest, at)].depth + sinking(nest, unturned(nest, at))
      and nodes[at].species == tree.nodes[unturned(nest, at)].species
      and nodes[at].id == tree.nodes[unturned(nest, at)].id
  }
}

proof fn parent_is_turned(tree: Tree, swap: Swap, nest: Nest, nodes: [Node], node: Int) {
  require is_turned(tree, swap, nest, nodes) and 0 < node < tree.size()
  claim trees.is_parent(nodes, turned(nest, new_parent(tree, swap, node)), turned(nest, node))

  prove trees.is_parent(tree.nodes, tree.parents[node], node)
}

// Each ancestor still has two children or more.
proof fn fork_is_turned(tree: Tree, swap: Swap, nest: Nest, nodes: [Node], node: Size) {
  require is_turned(tree, swap, nest, nodes) and node < tree.size()
  require tree.nodes[node].species is none
  claim trees.is_fork(nodes, turned(nest, node))

  fork = tree.parents[swap.lower]
  (first, second) = if node == swap.upper {
    (fork, tree.siblings(swap.lower)[0])
  } else if node == fork {
    (swap.lower, tree.siblings(fork)[0])
  } else {
    (tree.children(node)[0], tree.children(node)[1])
  }

  prove new_parent(tree, swap, first) == node and new_parent(tree, swap, second) == node
  parent_is_turned(tree, swap, nest, nodes, first)
  parent_is_turned(tree, swap, nest, nodes, second)
}

proof fn turned_is_outline(tree: Tree, swap: Swap, nest: Nest, nodes: [Node]) {
  require is_turned(tree, swap, nest, nodes)
  claim trees.is_outline(nodes)

  prove every at in 1..nodes.size { nodes[at].depth > 0 and trees.has_parent(nodes, at) } by {
    parent_is_turned(tree, swap, nest, nodes, unturned(nest, at))
  }

  prove every at in 0..nodes.size { nodes[at].species is not none or trees.is_fork(nodes, at) } by {
    if nodes[at].species is none {
      fork_is_turned(tree, swap, nest, nodes, Size(unturned(nest, at)))
    }
  }
}

proof fn turned_is_swap(tree: Tree, swap: Swap, after: Tree) {
  require swap.is_rootward(tree) and is_turned(tree, swap, nest_of(tree, swap), after.nodes)
  claim is_swap_of(tree, swap, after)

  spec nest = nest_of(tree, swap)
  prove every node in 1..tree.size() {
    after.parents[turned(nest, node)] == turned(nest, new_parent(tree, swap, node))
  } by {
    parent_is_turned(tree, swap, nest, after.nodes, node)
  }
}

proof fn turned_keeps_species(tree: Tree, swap: Swap, nest: Nest, nodes: [Node]) {
  require is_turned(tree, swap, nest, nodes)
  claim is_permutation(species_in(nodes), tree.species())

  before = tree.nodes[..=nest.upper]
  sinks = tree.nodes[nest.upper + 1..nest.fork]
  foot = tree.nodes[nest.fork..=nest.fork]
  rises = tree.nodes[nest.fork + 1..nest.lower]
  lower = tree.nodes[nest.lower..nest.lower_end]
  rises_too = tree.nodes[nest.lower_end..nest.fork_end]
  after = tree.nodes[nest.fork_end..]
  prove tree.nodes == before + sinks + foot + rises + lower + rises_too + after
  reordered = before + rises + rises_too + foot + sinks + lower + after
  prove every at in 0..nodes.size { reordered[at] == tree.nodes[unturned(nest, at)] }
  same_species(nodes, reordered)
  species_of_parts(before, sinks, foot, rises, lower)
  species_of_parts(before + sinks + foot + rises + lower, rises_too, after, [], [])
  species_of_parts(before, rises, rises_too, foot, sinks)
  species_of_parts(before + rises + rises_too + foot + sinks, lower, after, [], [])
}

// Grows a tree a species at a time, for a proof that has to show that some tree exists.
part of trees

pub spec fn lone_tip(species: Text) -> Tree {
  claim result.size() == 1 and result.nodes[0].species == species and result.species() == [species]

  Tree { nodes: [Node { id: 0, depth: 0, species }], parents: [0] }
}

// Where a node is once a tip has become a fork of two tips.
pub spec fn after_graft(tip: Int, node: Int) -> Int {
  if node <= tip { node } else { node + 2 }
}

// Where a node was before that. The two new tips come from the old one.
pub spec fn before_graft(tip: Int, at: Int) -> Int {
  if at <= tip { at } else { max(at - 2, tip) }
}

pub spec fn is_grafted(
  tree: Tree,
  tip: Int,
  species: Text,
  nodes: [Node],
  parents: [Size],
) -> Bool {
  0 <= tip < tree.size()
    and tree.nodes[tip].species is not none
    and nodes.size == tree.size() + 2
    and parents.size == nodes.size
    and every at in 0..nodes.size {
      source = before_graft(tip, at)
      is_new = tip < at <= tip + 2
      nodes[at].depth == tree.nodes[source].depth + Int(is_new)
        and nodes[at].species
          == (if at == tip {
            none
          } else if at == tip + 2 {
            some(species)
          } else {
            tree.nodes[source].species
          })
        and (at == 0
          or parents[at] == if is_new { tip } else { after_graft(tip, tree.parents[source]) })
    }
}

proof fn depth_is_small(tree: Tree, node: Int) {
  require 0 <= node < tree.size()
  claim 0 <= tree.nodes[node].depth <= node
  decreases node

  if node > 0 { depth_is_small(tree, tree.parents[node]) }
}

// The tree with a new species as the sibling of a tip.
pub spec fn grafted(tree: Tree, tip: Int, species: Text) -> Tree {
  opaque

  require 0 <= tip < tree.size() <= 2_000_000 and tree.nodes[tip].species is not none
  claim is_grafted(tree, tip, species, result.nodes, result.parents)
  claim is_permutation(result.species(), tree.species() + [species])

  depth_is_small(tree, tip)
  former = tree.nodes[tip]
  fork = [
    Node { ..former, species: none },
    Node { ..former, depth: former.depth + 1 },
    Node { id: 0, depth: former.depth + 1, species },
  ]
  nodes = tree.nodes[..tip] + fork + tree.nodes[tip + 1..]
  parents = range_list(0, tree.size() + 2).map(
    at => Size(
      if at == 0 {
        0
      } else if tip < at <= tip + 2 {
        tip
      } else {
        after_graft(tip, tree.parents[before_graft(tip, at)])
      }
    )
  )
  prove is_grafted(tree, tip, species, nodes, parents)
  graft_is_outline(tree, tip, species, nodes, parents)
  prove tree.nodes == tree.nodes[..tip] + [former] + tree.nodes[tip + 1..]
  graft_adds_species(tree.nodes[..tip], [former], fork, tree.nodes[tip + 1..], species)
  Tree { nodes, parents }
}

proof fn graft_adds_species(
  before: [Node],
  former: [Node],
  fork: [Node],
  after: [Node],
  species: Text,
) {
  require before.size + former.size + fork.size + after.size <= 3_000_000
  require species_in(fork) == species_in(former) + [species]
  claim is_permutation(
    species_in(before + fork + after),
    species_in(before + former + after) + [species],
  )
}

proof fn graft_is_outline(tree: Tree, tip: Int, species: Text, nodes: [Node], parents: [Size]) {
  require is_grafted(tree, tip, species, nodes, parents)
  claim is_outline(nodes) and are_parents(nodes, parents)
  claim every at in 1..nodes.size { parents[at] < at and nodes[parents[at]].species is none }

  prove every at in 1..nodes.size {
    is_parent(nodes, parents[at], at) and nodes[parents[at]].species is none
  }

  prove every at in 0..nodes.size { nodes[at].species is not none or is_fork(nodes, at) } by {
    prove is_parent(nodes, tip, tip + 1) and is_parent(nodes, tip, tip + 2)
    prove every child in 0..tree.size() {
      if is_parent(tree.nodes, before_graft(tip, at), child) {
        is_parent(nodes, at, after_graft(tip, child))
      }
    }
  }
}

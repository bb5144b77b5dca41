// A family tree, kept as an outline: each ancestor is followed by its descendants, one level
// deeper. A node's position in the outline is what the other rules know it by.

part proofs/trees
part proofs/grafts

// A tip has a species, and an ancestor has none. `id` stays with a node when branches are moved.
pub data Node { id: Int, depth: Int, species: Text? }

// `node` is one level deeper than `parent`, and the outline doesn't leave `parent` on the way to
// it.
pub spec fn is_parent(nodes: [Node], parent: Int, node: Int) -> Bool {
  0 <= parent < node < nodes.size
    and nodes[node].depth == nodes[parent].depth + 1
    and every between in parent + 1..node { nodes[between].depth > nodes[parent].depth }
}

// The node's parent is an ancestor, and not a tip.
pub spec fn has_parent(nodes: [Node], node: Int) -> Bool {
  any parent in 0..node {
    is_parent(nodes, parent, node) and nodes[parent].species is none
  }
}

// The node has two or more children.
pub spec fn is_fork(nodes: [Node], node: Int) -> Bool {
  any first in 0..nodes.size {
    any second in 0..nodes.size {
      first != second and is_parent(nodes, node, first) and is_parent(nodes, node, second)
    }
  }
}

// There's one root, every other node hangs from an ancestor, and each ancestor has two or more
// children.
pub spec fn is_outline(nodes: [Node]) -> Bool {
  opaque

  nodes.size > 0
    and nodes[0].depth == 0
    and (every node in 1..nodes.size { nodes[node].depth > 0 and has_parent(nodes, node) })
    and every node in 0..nodes.size { nodes[node].species is not none or is_fork(nodes, node) }
}

pub spec fn are_parents(nodes: [Node], parents: [Size]) -> Bool {
  opaque

  every node in 1..parents.size { is_parent(nodes, parents[node], node) }
}

// The root is node 0, and its entry in `parents` means nothing.
pub type Tree { pub readonly nodes: List<Node>, pub readonly parents: List<Size> }
  claim @nodes.size > 0 and @parents.size == @nodes.size
  // A parent comes before its children, so every node leads back to the root.
  claim every node in 1..@parents.size { @parents[node] < node }
  // The parents, which the counts and the drawn branches follow, are those of the outline.
  claim is_outline(@nodes) and are_parents(@nodes, @parents)
  // A tip has no children.
  claim every node in 1..@parents.size { @nodes[@parents[node]].species is none }

pub fn Tree.new(take nodes: List<Node>) -> Tree {
  require nodes.size > 0
  proved require is_outline(nodes)
  claim result.nodes == nodes

  var parents: List<Size> = [0]
  for node in 1..nodes.size {
    invariant parents.size == node and are_parents(nodes, parents)

    var parent: Size = node - 1
    while parent > 0 and nodes[parent].depth >= nodes[node].depth {
      invariant parent < node
      invariant every between in parent + 1..node { nodes[between].depth >= nodes[node].depth }

      parent = parents[parent]
    }

    parents.push(parent)
  }

  Tree { nodes, parents }
}

pub fn Tree.size(self) -> Size { @nodes.size }

pub fn species_in(nodes: [Node]) -> List<Text> { nodes.filter_map(node => node.species) }

// The species, from the top of the drawing to the bottom.
pub fn Tree.species(self) -> List<Text> { species_in(@nodes) }

// The position just after the node's last descendant.
pub fn Tree.end_of(self, node: Size) -> Size {
  require node < @nodes.size
  claim never panics
  claim terminates
  claim node < result <= @nodes.size
  claim every inner in node + 1..result { @nodes[inner].depth > @nodes[node].depth }
  claim result == @nodes.size or @nodes[result].depth <= @nodes[node].depth

  var end: Size = node + 1
  while end < @nodes.size and @nodes[end].depth > @nodes[node].depth { end += 1 }
  end
}

// From the top of the drawing to the bottom.
pub fn Tree.children(self, node: Size) -> List<Size> {
  require node < @nodes.size
  claim every child in result { 0 < child < @nodes.size and @parents[child] == node }
  claim every child in 1..@nodes.size { @parents[child] != node or result.has(child) }
  claim every later in 0..result.size {
    every earlier in 0..later { result[earlier] < result[later] }
  }

  claim if @nodes[node].species is none { result.size >= 2 } else { result.is_empty() }

  var children = List<Size>()
  for other in node + 1..@end_of(node) {
    if @parents[other] == node { children.push(other) }
  }

  children
}

pub fn Tree.siblings(self, node: Size) -> List<Size> {
  require 0 < node < @nodes.size
  claim not result.is_empty()
  claim every other: Size {
    result.has(other)
      == (0 < other < @nodes.size and other != node and @parents[other] == @parents[node])
  }

  @children(@parents[node]).filter(other => other != node)
}

pub fn Tree.species_under(self, node: Size) -> List<Text> {
  species_in(@nodes[node..@end_of(node)])
}

pub fn Tree.position_of(self, id: Int) -> Size? { @nodes.find_where(node => node.id == id) }

pub spec fn is_moved(nodes: [Node], moved: [Node], levels: Int) -> Bool {
  moved.size == nodes.size and every node in 0..nodes.size {
    moved[node].depth == nodes[node].depth + levels
      and moved[node].species == nodes[node].species
      and moved[node].id == nodes[node].id
  }
}

// Returns the nodes, moved `levels` further from the root.
pub fn deepened(nodes: [Node], levels: Int) -> List<Node> {
  claim is_moved(nodes, result, levels)

  nodes.map(node => Node { ..node, depth: node.depth + levels })
}

// The outline of a new ancestor, whose children are the roots of these outlines.
pub fn joined(branches: [List<Node>]) -> List<Node> {
  proved require branches.size >= 2 and every branch in branches { is_outline(branch) }
  claim is_outline(result)

  var nodes: List<Node> = [Node { id: 0, depth: 0, species: none }]
  for count, branch in branches {
    // Only the root may still lack children.
    invariant is_half_joined(nodes, count)

    moved = deepened(branch, 1)
    proof joining_one_more(nodes, count, branch, moved, nodes + moved)
    nodes.append(moved)
  }

  nodes
}

// The same outline, with each node's position as its id.
pub fn numbered(nodes: [Node]) -> List<Node> {
  claim if is_outline(nodes) { is_outline(result) }

  List.filled_by(nodes.size, node => Node { ..nodes[node], id: node })
}

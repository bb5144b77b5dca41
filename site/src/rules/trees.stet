// A family tree, kept as an outline: each ancestor is followed by its descendants, one level
// deeper. A node's position in the outline is what the other rules know it by.

// A tip has a species, and an ancestor has none. `id` stays with a node when branches are moved.
pub data Node { id: Int, depth: Int, species: Text? }

// The root is node 0, and its entry in `parents` means nothing.
pub type Tree { pub readonly nodes: List<Node>, pub readonly parents: List<Size> }
  claim @nodes.size > 0 and @parents.size == @nodes.size
  // A parent comes before its children, so every node leads back to the root.
  claim every node in 1..@parents.size { @parents[node] < node }

pub fn Tree.new(take nodes: List<Node>) -> Tree {
  require nodes.size > 0
  claim result.nodes == nodes

  var parents: List<Size> = [0]
  for node in 1..nodes.size {
    var parent: Size = node - 1
    while parent > 0 and nodes[parent].depth >= nodes[node].depth { parent = parents[parent] }

    parents.push(parent)
  }

  Tree { nodes, parents }
}

pub fn Tree.size(self) -> Size { @nodes.size }

pub fn species_in(nodes: [Node]) -> List<Text> { nodes.filter_map(node => node.species) }

// The species, from the top of the drawing to the bottom.
pub fn Tree.species(self) -> List<Text> { species_in(@nodes) }

// The position just after the node's last descendant.
pub fn Tree.end_of(self, node: Size) -> Size {
  require node < @nodes.size
  claim node < result <= @nodes.size

  var end: Size = node + 1
  while end < @nodes.size and @nodes[end].depth > @nodes[node].depth { end += 1 }
  end
}

pub fn Tree.children(self, node: Size) -> List<Size> {
  var children = List<Size>()
  for other in node + 1..@end_of(node) {
    if @parents[other] == node { children.push(other) }
  }

  children
}

pub fn Tree.species_under(self, node: Size) -> List<Text> {
  species_in(@nodes[node..@end_of(node)])
}

pub fn Tree.position_of(self, id: Int) -> Size? { @nodes.find_where(node => node.id == id) }

// Returns the nodes, moved `levels` further from the root.
pub fn deepened(nodes: [Node], levels: Int) -> List<Node> {
  nodes.map(node => Node { ..node, depth: node.depth + levels })
}

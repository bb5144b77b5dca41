// Where each node of a tree is drawn. The root is at the left, and the tips line up with the rows
// of the grid.
import ./rules/trees { Tree, species_in }

pub const row_height = 30

// `across` runs from 0 at the root to 1 at the tips, and `row` counts from 0 at the top species.
pub data Point { across: F64, row: F64 }

// The most branches between each node and a tip below it.
pub fn heights(tree: Tree) -> List<Int> {
  claim result.size == tree.size()
  claim every node in 0..tree.size() { tree.nodes[node].species is none or result[node] == 0 }
  claim every node in 1..tree.size() { result[tree.parents[node]] > result[node] >= 0 }

  var found = List.filled(tree.size(), 0)
  for node in reverse 1..tree.size() {
    invariant every other in 0..tree.size() {
      found[other] >= 0 and (tree.nodes[other].species is none or found[other] == 0)
    }

    parent = tree.parents[node]
    found[parent] = max(found[parent], found[node] + 1)
  }

  found
}

// How many species come before a node.
pub spec fn row_of(tree: Tree, node: Int) -> Int {
  require 0 <= node <= tree.size()

  species_in(tree.nodes[..node]).size
}

pub spec fn is_placed(tree: Tree, rows: [F64], node: Int) -> Bool {
  require 0 <= node < tree.size() and rows.size == tree.size()

  tree.nodes[node].species is none or rows[node] == F64(row_of(tree, node))
}

// An ancestor is midway between its first child and its last.
pub fn place(tree: Tree) -> List<Point> {
  claim result.size == tree.size()

  // A tip is level with the grid's row for its own species.
  claim every node in 0..tree.size() {
    if tree.nodes[node].species is some(species) {
      tree.species().get(row_of(tree, node)) == species
        and result[node].row == F64(row_of(tree, node))
    }
  }

  var rows = List.filled(tree.size(), 0.0)
  var tips_left = tree.species().size
  for node in reverse 0..tree.size() {
    invariant tips_left == row_of(tree, node)
    invariant every done in node..tree.size() { is_placed(tree, rows, done) }

    if tree.children(node) is [first, .., last] {
      rows[node] = (rows[first] + rows[last]) / 2.0
    } else {
      tips_left -= 1
      rows[node] = F64(tips_left)
    }
  }

  prove every node in 0..tree.size() {
    tree.nodes[node].species is none
      or tree.species().get(row_of(tree, node)) == tree.nodes[node].species
  } by {
    row_has_species(tree, node)
  }

  levels = heights(tree)
  List.filled_by(tree.size(), node => Point {
    across: 1.0 - F64(levels[node]) / F64(levels[0]),
    row: rows[node],
  })
}

proof fn row_has_species(tree: Tree, node: Int) {
  require 0 <= node < tree.size()
  claim row_of(tree, node + 1) == row_of(tree, node) + Int(tree.nodes[node].species is not none)
  claim if tree.nodes[node].species is some(species) {
    tree.species().get(row_of(tree, node)) == species
  }
}

// The rows of the species under a node, from the first to just after the last.
pub fn rows_under(tree: Tree, node: Size) -> (Size, Size) {
  first = tree.nodes[..node].count(earlier => earlier.species is not none)
  (first, first + tree.species_under(node).size)
}

// Where each node of `after` was in `before`, or none if it isn't the same nodes rearranged.
pub fn former_places(before: Tree, after: Tree) -> List<Point>? {
  places = place(before)
  var found = List<Point>()
  for node in after.nodes {
    position = try before.position_of(node.id)
    if before.nodes[position].species != node.species { return none }
    found.push(places[position])
  }

  found
}

// A point on the way from one to another, which starts and stops gently.
pub fn between(from: Point, to: Point, progress: F64) -> Point {
  eased = progress * progress * (3.0 - 2.0 * progress)
  Point {
    across: from.across + (to.across - from.across) * eased,
    row: from.row + (to.row - from.row) * eased,
  }
}

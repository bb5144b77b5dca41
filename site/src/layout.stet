// Where each node of a tree is drawn. The root is at the left, and the tips line up with the rows
// of the grid.
import ./rules/trees { Tree }

pub const row_height = 30

// `across` runs from 0 at the root to 1 at the tips, and `row` counts from 0 at the top species.
pub data Point { across: F64, row: F64 }

// The most branches between each node and a tip below it.
pub fn heights(tree: Tree) -> List<Int> {
  var found = List.filled(tree.size(), 0)
  for node in reverse 1..tree.size() {
    parent = tree.parents[node]
    found[parent] = max(found[parent], found[node] + 1)
  }

  found
}

// An ancestor is midway between its first child and its last.
pub fn place(tree: Tree) -> List<Point> {
  var rows = List.filled(tree.size(), 0.0)
  var tips_left = tree.species().size
  for node in reverse 0..tree.size() {
    if tree.children(node) is [first, .., last] {
      rows[node] = (rows[first] + rows[last]) / 2.0
    } else {
      tips_left -= 1
      rows[node] = F64(tips_left)
    }
  }

  levels = heights(tree)
  List.filled_by(tree.size(), node => Point {
    across: 1.0 - F64(levels[node]) / F64(levels[0]),
    row: rows[node],
  })
}

// The rows of the species under a node, from the first to just after the last.
pub fn rows_under(tree: Tree, node: Size) -> (Size, Size) {
  first = tree.nodes[..node].count(earlier => earlier.species is not none)
  (first, first + tree.species_under(node).size)
}

// Where each node of `after` was in `before`, or none if it isn't the same nodes rearranged.
pub fn former_places(before: Tree, after: Tree) -> List<Point>? {
  places = place(before)
  var found = List<Point>()
  for node in after.nodes {
    position = try before.position_of(node.id)
    if before.nodes[position].species != node.species { return none }
    found.push(places[position])
  }

  found
}

// A point on the way from one to another, which starts and stops gently.
pub fn between(from: Point, to: Point, progress: F64) -> Point {
  eased = progress * progress * (3.0 - 2.0 * progress)
  Point {
    across: from.across + (to.across - from.across) * eased,
    row: from.row + (to.row - from.row) * eased,
  }
}

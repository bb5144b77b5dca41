import ./rules/helpers { grown_tree, tree_of }
import ./rules/swaps { Swap, swapped }

test "tips line up in rows, and an ancestor is midway between its outer children" {
  points = place(tree_of("(A,B,(C,D))"))
  expect points.map(point => point.row) == [1.25, 0.0, 1.0, 2.5, 2.0, 3.0]
  expect points.map(point => point.across) == [0.0, 1.0, 1.0, 0.5, 1.0, 1.0]
}

test "a swapped branch starts from where it was, and a different tree has nowhere to start" {
  before = tree_of("(A,(B,C))")
  after = swapped(before, Swap.between(1, 4)) else panic("A and C can be swapped")
  expect former_places(before, after)?.map(point => point.row) == [0.75, 2.0, 1.5, 1.0, 0.0]
  expect former_places(before, tree_of("(A,(B,D))")) is none
}

type Count = Int where 2 <= it <= 24

test "branches run to the right, and stay among their own species' rows, so none cross" (
  count: Count,
  choices: List<u8>,
) {
  tree = grown_tree(count, choices)
  points = place(tree)
  expect points[0].across == 0.0
  for node, point in points {
    (first, end) = rows_under(tree, node)
    expect tree.species()[first..end] == tree.species_under(node)
    expect F64(first) <= point.row <= F64(end - 1)
    expect (point.across == 1.0) == (tree.nodes[node].species is not none)
    expect node == 0 or points[tree.parents[node]].across < point.across
  }
}

import ./rules/helpers { tree_of }

test "tips line up in rows, and an ancestor is midway between its outer children" {
  points = place(tree_of("(A,B,(C,D))"))
  expect points.map(point => point.row) == [1.25, 0.0, 1.0, 2.5, 2.0, 3.0]
  expect points.map(point => point.across) == [0.0, 1.0, 1.0, 0.5, 1.0, 1.0]
}

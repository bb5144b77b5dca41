import ./rules/helpers { tree_of }
import ./rules/swaps { Swap, swapped }

test "tips line up in rows, and an ancestor is midway between its outer children" {
  points = place(tree_of("(A,B,(C,D))"))
  expect points.map(point => point.row) == [1.25, 0.0, 1.0, 2.5, 2.0, 3.0]
  expect points.map(point => point.across) == [0.0, 1.0, 1.0, 0.5, 1.0, 1.0]
}

test "a swapped branch starts from where it was, and a different tree has nowhere to start" {
  before = tree_of("(A,(B,C))")
  after = swapped(before, Swap.between(1, 4)) else panic("A and C can be swapped")
  expect former_places(before, after)?.map(point => point.row) == [0.75, 2.0, 1.5, 1.0, 0.0]
  expect former_places(before, tree_of("(A,(B,D))")) is none
}

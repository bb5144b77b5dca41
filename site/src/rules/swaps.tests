import ./helpers { grown_tree, tree_of }
import ./newick

test "a branch can't trade places with itself, or with a part of itself" {
  tree = tree_of("((A,B),C)")
  expect swapped(tree, Swap.between(1, 1)) is none
  expect swapped(tree, Swap.between(3, 1)) is none
  expect swapped(tree, Swap.between(0, 4)) is none
}

fn parent_id(tree: Tree, id: Int) -> Int? { tree.nodes[tree.parents[try tree.position_of(id)]].id }

test "a swap changes the parents of its two nodes, and nothing else" (
  choices: List<u8>,
  one: u8,
  other: u8,
) {
  tree = grown_tree(8, choices)
  swap = Swap.between(one % tree.size(), other % tree.size())
  if not swap.is_apart(tree) { return }
  after = swapped(tree, swap) else panic("they're apart")

  // A tree that has just been read has each node's position as its id.
  for id in 1..tree.size() {
    source = if id == swap.upper { swap.lower } else if id == swap.lower { swap.upper } else { id }
    expect parent_id(after, id) == parent_id(tree, source)
  }

  expect tree_of(newick.write(after)).parents == after.parents
}

test "a rootward swap moves the other branches at its two forks, and nothing else" {
  tree = tree_of("(A,(B,(C,(D,E),(F,G),H),(I,J)),K)")
  swap = Swap { upper: 2, lower: 6 }
  expect swap.sides(tree) == ([3, 13], [5, 9, 12])
  expect swapped(tree, swap).map(after => newick.write(after))
    == "(A, (C, (F, G), H, (B, (D, E), (I, J))), K);"

  // The root has no branch above it, and a great-grandparent's is too far away.
  expect swapped(tree, Swap { upper: 0, lower: 3 }) is none
  expect swapped(tree, Swap { upper: 2, lower: 7 }) is none
}

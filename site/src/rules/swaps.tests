import ./helpers { grown_tree, tree_of }
import ./newick

test "a branch can't trade places with itself, or with a part of itself" {
  tree = tree_of("((A,B),C)")
  expect swapped(tree, Swap.between(1, 1)) is none
  expect swapped(tree, Swap.between(3, 1)) is none
  expect swapped(tree, Swap.between(0, 4)) is none
}

fn parent_id(tree: Tree, id: Int) -> Int? { tree.nodes[tree.parents[try tree.position_of(id)]].id }

test "a swap changes the parents of its two nodes, and nothing else" (
  choices: List<u8>,
  one: u8,
  other: u8,
) {
  tree = grown_tree(8, choices)
  swap = Swap.between(one % tree.size(), other % tree.size())
  after = swapped(tree, swap) else return

  // A tree that has just been read has each node's position as its id.
  for id in 1..tree.size() {
    source = if id == swap.upper { swap.lower } else if id == swap.lower { swap.upper } else { id }
    expect parent_id(after, id) == parent_id(tree, source)
  }

  expect tree_of(newick.write(after)).parents == after.parents
}

import ./helpers {
  Cell, count_changes, grown_tree, shortest_by_trying_all, spelled, trait_of, tree_of,
}

fn count(newick: Str, cells: Str, state_count: Int = 2) -> Int {
  fewest_changes(tree_of(newick), trait_of(cells, state_count: state_count))
}

test "a shared state takes one change on one branch, and two on two" {
  expect count("((A,B),(C,D))", "0000") == 0
  expect count("((A,B),(C,D))", "1100") == 1
  expect count("((A,B),(C,D))", "1010") == 2
  expect count("((A,B),(C,D))", "0123", state_count: 4) == 3
}

test "an unknown cell is not a state of its own" {
  expect count("((A,B),(C,D))", "????") == 0
  expect count("((A,B),(C,D))", "1??1") == 0
  expect count("((A,B),(C,D))", "1?0?") == 1
}

test "a fork of many branches is counted as it's drawn" {
  expect count("(A,B,C,D,E)", "11000") == 2
  expect count("(A,B,C,D,E)", "01122", state_count: 3) == 3
}

test "the count is the least of all histories" (cells: [Cell; 6], choices: List<u8>) {
  tree = grown_tree(6, choices)
  column = trait_of(spelled(cells), state_count: 3)
  expect fewest_changes(tree, column)
    == count_changes(tree, shortest_by_trying_all(tree, column)[0])
}

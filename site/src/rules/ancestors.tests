import ./helpers { AnyCell, grown_tree, shortest_by_trying_all, trait_of, trait_with, tree_of }

test "the rest of the tree settles an ancestor whose children differ" {
  // The nodes are the root, A, (B,(C,D)), B, (C,D), C and D.
  found = trace(tree_of("(A,(B,(C,D)))"), trait_of("0001"))
  expect found.states == [[0], [0], [0], [0], [0], [0], [1]]
  expect found.changes.count(change => change == :none_needed) == 6 and found.changes[6] == :certain
}

test "gained twice, or gained and lost, leaves two ancestors ambiguous" {
  found = trace(tree_of("(A,B,(C,(D,E)))"), trait_of("00110"))
  expect found.states == [[0], [0], [0], [0, 1], [1], [0, 1], [1], [0]]
  expect [3, 4, 6, 7].all(node => found.changes[node] == :possible)
  expect found.changes[5] == :none_needed
}

test "with nothing known, every state is possible and nothing changes" {
  found = trace(tree_of("(A,B)"), trait_of("??", state_count: 3))
  expect found.states.all(states => states == [0, 1, 2])
  expect found.changes.all(change => change == :none_needed)
}

test "it says what trying every history does" (cells: [AnyCell; 6], choices: List<u8>) {
  tree = grown_tree(6, choices)
  column = trait_with(cells)
  shortest = shortest_by_trying_all(tree, column)
  found = trace(tree, column)
  for node in 0..tree.size() {
    expect found.states[node]
      == [0, 1, 2]
        .filter(state => shortest.any(history => history[node] == state))
        .map(state => State(state))
    changing = shortest.count(history => history[node] != history[tree.parents[node]])
    expect (found.changes[node] == :certain) == (changing == shortest.size)
    expect (found.changes[node] == :none_needed) == (changing == 0)
  }
}

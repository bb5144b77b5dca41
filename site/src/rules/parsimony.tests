import ./helpers {
  AnyCell, count_changes, grown_tree, shortest_by_trying_all, trait_of, trait_with, tree_of,
}

fn count(newick: Str, cells: Str, state_count: Int = 2) -> Int {
  fewest_changes(tree_of(newick), trait_of(cells, state_count: state_count))
}

test "a shared state takes one change on one branch, and two on two" {
  expect count("((A,B),(C,D))", "0000") == 0
  expect count("((A,B),(C,D))", "1100") == 1
  expect count("((A,B),(C,D))", "1010") == 2
  expect count("((A,B),(C,D))", "0123", state_count: 4) == 3
}

test "an unknown cell is not a state of its own" {
  expect count("((A,B),(C,D))", "????") == 0
  expect count("((A,B),(C,D))", "1??1") == 0
  expect count("((A,B),(C,D))", "1?0?") == 1
}

test "a fork of many branches is counted as it's drawn" {
  expect count("(A,B,C,D,E)", "11000") == 2
  expect count("(A,B,C,D,E)", "01122", state_count: 3) == 3
}

test "the count is the least of all histories" (cells: [AnyCell; 6], choices: List<u8>) {
  tree = grown_tree(6, choices)
  column = trait_with(cells)
  expect fewest_changes(tree, column)
    == count_changes(tree, shortest_by_trying_all(tree, column)[0])
}

test "the count is the least over all the ways to choose one state in each cell" (
  cells: [AnyCell; 6],
  choices: List<u8>,
) {
  tree = grown_tree(6, choices)
  var ways: List<Text> = [""]
  for cell in cells {
    marks = cell.spelling.chars.list().filter(mark => mark is not '(' | ')')
    ways = ways.flat_map(way => marks.map(mark => Text("{way}{mark}")))
  }

  expect ways.map(way => fewest_changes(tree, trait_of(way, state_count: 3))).min()
    == fewest_changes(tree, trait_with(cells))
}

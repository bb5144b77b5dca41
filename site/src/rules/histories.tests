import ./helpers { Cell, grown_tree, shortest_by_trying_all, spelled, trait_of, tree_of }

test "each shortest history is listed once" (cells: [Cell; 6], choices: List<u8>) {
  tree = grown_tree(6, choices)
  column = trait_of(spelled(cells), state_count: 3)
  listed = List.filled_by(Size(count(tree, column)), number => nth(tree, column, number))
  expect listed.sorted() == shortest_by_trying_all(tree, column).sorted()
}

test "too many histories to count can still be stepped through" {
  // Each group's ancestor can have either state at no extra cost, so there are 2^80 histories.
  groups = List.filled_by(80, group => "(a{group},b{group},(c{group},(d{group},e{group})))")
  tree = tree_of("({groups.join(",")})")
  var column = Trait("Wings", ["absent", "present"])
  for species in tree.species() {
    column.paint(species, if species[0] is 'c' | 'd' { 1 } else { 0 })
  }

  expect count(tree, column) == most_counted
  expect Set.of([0, 1, 2, 500_000, 999_999].map(number => nth(tree, column, Size(number)))).size
    == 5
}

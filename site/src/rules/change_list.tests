import ./helpers { AnyCell, grown_tree, shortest_by_trying_all, trait_of, trait_with, tree_of }

fn certainties(newick: Str, cells: Str) -> List<Certainty> {
  rows_for(tree_of(newick), [trait_of(cells, state_count: 3)]).map(row => row.certainty)
}

test "a change is in all histories only if no other history moves it or has other states" {
  expect certainties("((A,B),(C,D))", "1000") == [:in_all]
  expect certainties("((A,B),(C,D))", "1100") == [:in_some]
  expect certainties("((A,B),(C,D))", "(12)000") == [:states_vary]

  // The root may be 0 or 1, and E differs from both.
  expect certainties("(A,B,C,D,E)", "00112") == [:in_some, :in_some, :states_vary]
  expect certainties("((A,B),(C,D))", "????").is_empty()
  expect rows_for(tree_of("(A,B)"), []).is_empty()
}

test "a trait's rows are the changes of a shortest history, and say what the others have" (
  first: [AnyCell; 6],
  second: [AnyCell; 6],
  choices: List<u8>,
) {
  tree = grown_tree(6, choices)
  columns = [trait_with(first), trait_with(second)]
  rows = rows_for(tree, columns)
  for position, column in columns {
    own = rows.filter(row => row.position == position)
    shortest = shortest_by_trying_all(tree, column).map(history => steps_of(tree, history))
    expect shortest.has(own.map(row => (row.node, row.from, row.to)))
    for row in own {
      expect (row.certainty == :in_all)
        == shortest.all(steps => steps.has((row.node, row.from, row.to)))
      expect (row.certainty != :in_some)
        == shortest.all(steps => steps.any(step => step.0 == row.node))
    }
  }
}

fn steps_of(tree: Tree, history: [State]) -> List<(Size, State, State)> {
  List
    .filled_by(tree.size(), node => (Size(node), history[tree.parents[node]], history[node]))
    .filter(step => step.0 > 0 and step.1 != step.2)
}

test "rows go by their first species, then from the larger group inward, and then by trait" (
  cells: [[AnyCell; 9]; 3],
  choices: List<u8>,
) {
  tree = grown_tree(9, choices)
  places = rows_for(tree, cells.map(column => trait_with(column))).map(row => {
    group = tree.species_under(row.node)
    (tree.species().find(group[0]) else panic("it's in the tree"), -group.size, row.position)
  })

  expect places == places.sorted()
}

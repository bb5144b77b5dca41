import ./helpers {
  AnyCell, count_changes, grown_tree, joinings, ladder, shortest_by_trying_all, six_species,
  trait_of, trait_with, tree_of,
}

fn finding(newick: Str, cells: Str) -> Finding { examine(tree_of(newick), trait_of(cells)) }

fn verdict(newick: Str, cells: Str) -> Verdict { verdict_on(tree_of(newick), trait_of(cells)) }

test "each kind of verdict is reached" {
  expect finding("((A,B),(C,D))", "1?11") == Finding { changes: 0, floor: 0 }
  expect verdict("((A,B),(C,D))", "1?11") == :constant
  expect finding("((A,B),(C,D))", "1100") == Finding { changes: 1, floor: 1 }
  expect verdict("((A,B),(C,D))", "1100") == :fits
  expect verdict("(A,(B,C),(D,E))", "01010")
    == :convergent([Origins { state: 1, least: 2, most: 2 }])
  expect verdict("(A,B,(C,(D,(E,F))))", "001110") == :reversed
  expect verdict("(A,B,(C,(D,E)))", "00110") == :unclear([Origins { state: 1, least: 1, most: 2 }])
}

test "a cell for a species that isn't in the tree doesn't count" {
  expect finding("(A,B)", "001") == Finding { changes: 0, floor: 0 }
  expect verdict("(A,B)", "001") == :constant
}

fn count_gains(tree: Tree, history: [State], state: State) -> Int {
  var count = 0
  for node in 1..tree.size() {
    if history[node] == state and history[tree.parents[node]] != state { count += 1 }
  }

  count
}

test "origins are what trying every history finds" (cells: [AnyCell; 7], choices: List<u8>) {
  tree = grown_tree(7, choices)
  column = trait_with(cells)
  shortest = shortest_by_trying_all(tree, column)
  for state in 0..3 {
    counts = shortest.map(history => count_gains(tree, history, state))
    found = origins_of(tree, column, parsimony.tally(tree, column), state)
    expect counts.min() == found.least and counts.max() == found.most
  }
}

test "a reversal is only reported if every shortest history returns to the root's state" {
  tree = tree_of("(A,B,(C,(D,(E,(F,G)))))")
  var reversals = 0
  for pattern in 0..128 {
    column = trait_of(List.filled_by(7, bit => "{(pattern >> bit) & 1}").join(""))
    if verdict_on(tree, column) is not :reversed { continue }
    reversals += 1
    expect shortest_by_trying_all(tree, column)
      .all(history => count_gains(tree, history, history[0]) == 1)
  }

  expect reversals > 0
}

// The proofs are about calls that return, so this is the largest tree that a verdict has to come
// on.
test "each of seven states is found to arise 35 times on a ladder of 500 species" {
  tree = tree_of(ladder(500))
  var column = trait_of("", state_count: 8)

  // Every other species up to the 492nd has one of the seven, and all the rest have state 0.
  for number in 1..=500 {
    column.paint(
      "s{number}",
      if number % 2 == 0 and 4 <= number <= 492 { 1 + number / 2 % 7 } else { 0 },
    )
  }

  expect examine(tree, column) == Finding { changes: 245, floor: 7 }
  expect verdict_on(tree, column)
    == :convergent(List.filled_by(7, index => Origins { state: index + 1, least: 35, most: 35 }))
}

test "cells of several states are counted from the fewest states that will do" {
  tree = tree_of(six_species)
  cases: List<(Text, Int, Int, Int, Verdict)> = [
    ("0(01)0000", 0, 0, 1, :constant),
    ("0(12)0000", 1, 1, 2, :fits),
    ("(12)(13)0000", 1, 1, 1, :fits),
    ("(01)(01)(12)(12)(02)(02)", 1, 1, 8, :fits),
    ("0(12)0(13)00", 2, 1, 4, :unclear([Origins { state: 1, least: 0, most: 2 }])),
    ("(12)0(12)(02)(02)1", 2, 1, 1, :improvable),
  ]
  for (cells, needed, floor, count, expected) in cases {
    column = trait_of(cells, state_count: 4)
    expect examine(tree, column) == Finding { changes: needed, floor }
    expect histories.count(tree, column) == count and verdict_on(tree, column) == expected
  }
}

test "the floor is the least count that any tree gives" (cells: [AnyCell; 5], choices: List<u8>) {
  column = trait_with(cells)
  counts =
    joinings(["A", "B", "C", "D", "E"]).map(text => parsimony.fewest_changes(tree_of(text), column))
  expect counts.min() == examine(grown_tree(5, choices), column).floor
}

// The first verdict that's true of the shortest histories, without its list of states.
fn verdict_by_trying_all(tree: Tree, column: Trait) -> Verdict {
  shortest = shortest_by_trying_all(tree, column)
  states: List<State> = [0, 1, 2]
  if count_changes(tree, shortest[0]) == 0 { return :constant }
  if examine(tree, column).extra() == 0 { return :fits }
  if states.any(state => shortest.all(history => count_gains(tree, history, state) >= 2)) {
    return :convergent([])
  }

  if states.any(state => shortest.any(history => count_gains(tree, history, state) >= 2)) {
    return :unclear([])
  }

  if shortest.all(history => count_gains(tree, history, history[0]) > 0) {
    :reversed
  } else {
    :improvable
  }
}

fn kind_of(found: Verdict) -> Verdict {
  match found {
    :convergent(_) => :convergent([])
    :unclear(_) => :unclear([])
    else => found
  }
}

test "the verdict is the first that's true" (cells: [AnyCell; 7], choices: List<u8>) {
  (tree, column) = (grown_tree(7, choices), trait_with(cells))
  expect kind_of(verdict_on(tree, column)) == verdict_by_trying_all(tree, column)
}

// Generated traits seldom come to the last two verdicts.
test "a reversal is told from a trait that only another tree would suit" {
  tree = tree_of("(A,B,(C,(D,(E,F))))")
  var reached = List<Verdict>()
  for number in 0..AnyCell.all.size.pow(3) {
    varied = [1, 8, 64].map(unit => AnyCell.all[number / unit % 8].spelling)
    column = trait_of("{varied[0]}0{varied[1]}(12)1{varied[2]}", state_count: 3)
    reached.push(kind_of(verdict_on(tree, column)))
    expect reached.last() == verdict_by_trying_all(tree, column)
  }

  expect reached.has(:reversed) and reached.has(:improvable)
}

import ./helpers { AnyCell, Cell, joinings, species_name, spelled, trait_of, trait_with, tree_of }

fn conflicts_in(columns: [Str]) -> List<Conflict> {
  species = List.filled_by(columns[0].size, number => species_name(number))
  find_all(species, columns.map(cells => trait_of(cells, state_count: 4)))
}

test "two traits disagree when all four combinations are seen" {
  found = conflicts_in(["0011", "0001", "0101"])
  expect found.map(conflict => (conflict.first, conflict.second)) == [(0, 2)]
  expect found[0].knot.size == 4
}

test "an unknown cell is no evidence" { expect conflicts_in(["0011", "010?"]).is_empty() }

test "a loop through three states is found, without its loose end" {
  found = conflicts_in(["0011223", "0112200"])
  expect found[0].knot.map(one => (one.first, one.second))
    == [(0, 0), (0, 1), (1, 1), (1, 2), (2, 0), (2, 2)]
  expect conflicts_in(["001122", "01122?"]).is_empty()
}

fn is_fitted(tree: Tree, cells: Str) -> Bool {
  origins.examine(tree, trait_of(cells, state_count: 3)).extra() == 0
}

test "traits disagree just when no tree fits them both" (first: [Cell; 5], second: [Cell; 5]) {
  all_trees = joinings(["A", "B", "C", "D", "E"]).map(text => tree_of(text))
  expect conflicts_in([spelled(first), spelled(second)]).is_empty()
    == all_trees.any(tree => is_fitted(tree, spelled(first)) and is_fitted(tree, spelled(second)))
}

test "no tree fits a loop through three states" {
  all_trees = joinings(["A", "B", "C", "D", "E", "F"]).map(text => tree_of(text))
  expect not all_trees.any(tree => is_fitted(tree, "001122") and is_fitted(tree, "011220"))
  expect all_trees.any(tree => is_fitted(tree, "001122") and is_fitted(tree, "01122?"))
}

test "a loop through all eight states is found, and any one unknown cell breaks it" {
  (first, second) = ("0011223344556677", "0112233445566770")
  species = List.filled_by(16, number => species_name(number))
  found = find_all(species, [first, second].map(cells => trait_of(cells, state_count: 8)))
  expect found.map(conflict => conflict.knot.size) == [16]
  for row in 0..16 {
    broken = "{second[..row]}?{second[row + 1..]}"
    expect find_all(species, [first, broken].map(cells => trait_of(cells, state_count: 8)))
      .is_empty()
  }
}

test "a cell of several states is no more evidence than an unknown one" (
  first: [AnyCell; 6],
  second: [AnyCell; 6],
) {
  species = List.filled_by(6, number => species_name(number))
  narrowed = [first, second].map(cells => cells.map(cell => if cell.spelling.size > 1 {
    AnyCell.unknown
  } else {
    cell
  }))

  expect find_all(species, [trait_with(first), trait_with(second)])
    == find_all(species, narrowed.map(cells => trait_with(cells)))
}

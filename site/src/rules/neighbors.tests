import ./helpers { grown_tree, tree_of }
import ./newick
import ./swaps { swapped }

fn neighbors_of(text: Str) -> List<Text> {
  tree = tree_of(text)
  swaps_in(tree).map(swap => newick.write(swapped(tree, swap) else panic("it's a neighbor")))
}

test "a branch trades places with its parent's sibling" {
  expect neighbors_of("(((A,B),C),D)")
    == ["((D, C), (A, B));", "(((A, B), D), C);", "(((C, B), A), D);", "(((A, C), B), D);"]
  expect neighbors_of("(A,B,C)").is_empty()
}

test "cousins on either side of the root are neighbors" {
  expect neighbors_of("((A,B),(C,D))")[4..] == ["((A, C), (B, D));", "((A, D), (C, B));"]
}

// The ways in which a tree's inner branches divide its species, which don't depend on the root.
fn splits(tree: Tree) -> List<Text> {
  all = tree.species().sorted()
  var found = Set<Text>()
  for node in 1..tree.size() {
    under = tree.species_under(node)
    side = all.filter(species => under.has(species) == under.has("A"))
    if 2 <= side.size <= all.size - 2 { found.add(side.join("")) }
  }

  var sides = List<Text>()
  for side in found { sides.push(side) }
  sides.sorted()
}

test "all 2(n - 3) nearest-neighbor interchanges are tried" (choices: List<u8>) {
  // Even choices make only forks of two.
  tree = grown_tree(8, choices.map(choice => choice & 0xfe))
  reached = Set.of(
    neighbors_of(newick.write(tree))
      .map(text => splits(tree_of(text)))
      .filter(other => other != splits(tree))
  )
  expect reached.size == 10
  for other in reached { expect other.count(side => not splits(tree).has(side)) == 1 }
}

// This goes by how the species are divided, and not by what the code or its claims call neighbors.
test "any swap that changes just one inner branch is tried, and none is tried twice" (
  choices: List<u8>,
) {
  tree = grown_tree(8, choices)
  tried = swaps_in(tree)
  expect Set.of(tried).size == tried.size
  before = splits(tree)
  reached = tried.filter_map(swap => swapped(tree, swap)).map(after => splits(after))
  expect reached.all(after => after.count(side => not before.has(side)) <= 1)
  for lower in 0..tree.size() {
    for upper in 0..lower {
      after = splits(swapped(tree, Swap { upper, lower }) else continue)
      expect after.count(side => not before.has(side)) != 1 or reached.has(after)
    }
  }
}

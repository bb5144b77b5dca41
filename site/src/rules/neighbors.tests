import ./helpers { adjacent, beyond, grown_tree, rootings, split_off, splits, tree_of }
import ./newick
import ./swaps { swapped }

fn neighbors_of(text: Str) -> List<Text> {
  tree = tree_of(text)
  swaps_in(tree).map(swap => newick.write(swapped(tree, swap) else panic("it's a neighbor")))
}

test "a branch trades places with its parent's sibling" {
  expect neighbors_of("(((A,B),C),D)")
    == ["((D, C), (A, B));", "(((A, B), D), C);", "(((C, B), A), D);", "(((A, C), B), D);"]
  expect neighbors_of("(A,B,C)").is_empty()
}

test "cousins on either side of the root are neighbors" {
  expect neighbors_of("((A,B),(C,D))")[4..] == ["((A, C), (B, D));", "((A, D), (C, B));"]
}

test "all 2(n - 3) nearest-neighbor interchanges are tried" (choices: List<u8>) {
  // Even choices make only forks of two.
  tree = grown_tree(8, choices.map(choice => choice & 0xfe))
  reached = Set.of(
    neighbors_of(newick.write(tree))
      .map(text => splits(tree_of(text)))
      .filter(other => other != splits(tree))
  )
  expect reached.size == 10
  for other in reached { expect other.count(side => not splits(tree).has(side)) == 1 }
}

// This goes by how the species are divided, and not by what the code or its claims call neighbors.
test "any swap that changes just one inner branch is tried, and none is tried twice" (
  choices: List<u8>,
) {
  tree = grown_tree(8, choices)
  tried = swaps_in(tree)
  expect Set.of(tried).size == tried.size
  before = splits(tree)
  reached = tried.filter_map(swap => swapped(tree, swap)).map(after => splits(after))
  expect reached.all(after => after.count(side => not before.has(side)) <= 1)
  for lower in 0..tree.size() {
    for upper in 0..lower {
      after = splits(swapped(tree, Swap { upper, lower }) else continue)
      expect after.count(side => not before.has(side)) != 1 or reached.has(after)
    }
  }
}

// A slow model that knows nothing of roots. Across each inner branch, it trades each branch at one
// end for each at the other, and returns the splits that this leaves.
fn unrooted_neighbors(rooted: Tree) -> Set<List<Text>> {
  tree =
    rootings(rooted).first_where(other => other.children(0).size > 2) else panic("it has a fork")
  var found = Set<List<Text>>()
  for near in 1..tree.size() {
    (far, side) = (tree.parents[near], tree.species_under(near))
    kept = splits(tree).filter(split => split != split_off(tree, side))
    for leaving in adjacent(tree, near).filter(node => node != far) {
      for coming in adjacent(tree, far).filter(node => node != near) {
        (left, came) = (beyond(tree, near, leaving), beyond(tree, far, coming))
        traded = tree.species()
          .filter(name => came.contains(name) or (side.has(name) and not left.contains(name)))
        found.add((kept + [split_off(tree, traded)]).sorted())
      }
    }
  }

  found
}

test "wherever the root is, the swaps that are tried give the same unrooted trees" (
  choices: List<u8>,
) {
  tree = grown_tree(8, choices)
  expected = unrooted_neighbors(tree)
  for rooted in rootings(tree) {
    reached = swaps_in(rooted).filter_map(swap => swapped(rooted, swap)).map(after => splits(after))
    expect Set.of(reached.filter(after => after != splits(tree))) == expected
  }
}

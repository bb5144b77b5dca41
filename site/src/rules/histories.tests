import random
import ./helpers { AnyCell, grown_tree, shortest_by_trying_all, trait_of, trait_with, tree_of }

test "each shortest history is listed once" (cells: [AnyCell; 6], choices: List<u8>) {
  tree = grown_tree(6, choices)
  column = trait_with(cells)
  listed = List.filled_by(Size(count(tree, column)), number => nth(tree, column, number))
  expect listed.sorted() == shortest_by_trying_all(tree, column).sorted()
}

test "too many histories to count can still be stepped through" {
  // Each group's ancestor can have either state at no extra cost, so there are 2^80 histories.
  groups = List.filled_by(80, group => "(a{group},b{group},(c{group},(d{group},e{group})))")
  tree = tree_of("({groups.join(",")})")
  var column = Trait("Wings", ["absent", "present"])
  for species in tree.species() {
    column.paint(species, if species[0] is 'c' | 'd' { 1 } else { 0 })
  }

  expect count(tree, column) == most_counted
  expect Set.of([0, 1, 2, 500_000, 999_999].map(number => nth(tree, column, Size(number)))).size
    == 5
}

// The fewest changes below a node that has each state, and the number of ways to have so few. This
// goes by the whole costs, and shares nothing with the tally.
fn costs_and_ways(tree: Tree, column: Trait, node: Size) -> List<(Int, i128)> {
  known = column.cell_of(tree.nodes[node].species else "").list()
  var table = List.filled_by(
    column.states.size,
    state => (if known.is_empty() or known.has(state) { 0 } else { 1000 }, i128(1)),
  )
  for child in tree.children(node) {
    below = costs_and_ways(tree, column, child)
    for state, edit entry in table {
      (cost, ways) = cheapest(
        List.filled_by(below.size, next => (below[next].0 + Int(next != state), below[next].1))
      )
      entry = (entry.0 + cost, entry.1 * ways)
    }
  }

  table
}

fn cheapest(options: [(Int, i128)]) -> (Int, i128) {
  least = options.map(option => option.0).min() else panic("a trait has states")
  var ways = i128(0)
  for option in options {
    if option.0 == least { ways += option.1 }
  }

  (least, ways)
}

test "the number of histories is right for 26 species and up to 8 states" (seed: u32) {
  var rng = random.new(seed)
  tree = grown_tree(26, List.filled_by(80, _ => u8(rng.below(256))))
  state_count = 2 + rng.below(7)
  cells = List.filled_by(26, _ => if rng.below(6) == 0 { "?" } else { "{rng.below(state_count)}" })
  column = trait_of(cells.join(""), state_count: state_count)
  found = Size(count(tree, column))
  expect i128(found) == min(cheapest(costs_and_ways(tree, column, 0)).1, 1_000_000)

  // These are spread over the whole range, and end with the last.
  samples = min(found, 20)
  picked = List.filled_by(samples, step => nth(tree, column, (step + 1) * found / samples - 1))
  expect Set.of(picked).size == samples
}

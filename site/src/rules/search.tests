import ./helpers {
  AnyCell, Cell, count_changes, grown_tree, rootings, shortest_by_trying_all, spelled, splits,
  trait_of, trait_with, tree_of,
}
import ./newick

fn finished(tree: Tree, columns: [Trait]) -> Search {
  var search = Search(tree, columns)
  while not search.is_done() { search.try_next() }
  search
}

test "the greatest saving comes first, and a tie is no suggestion" {
  tree = tree_of("((A,B),(C,D))")
  ranked = finished(tree, ["1010", "1001", "1001"].map(cells => trait_of(cells))).ranked()
  expect ranked.map(suggestion => suggestion.counts) == [[2, 1, 1], [1, 2, 2]]
  expect swapped(tree, ranked[0].swap).map(after => newick.write(after)) == "((A, D), (C, B));"
  expect finished(tree, [trait_of("1100"), trait_of("1010")]).found.is_empty()
  expect finished(tree, []).found.is_empty()
}

fn slow_total(tree: Tree, columns: [Trait]) -> Int {
  columns.sum(column => count_changes(tree, shortest_by_trying_all(tree, column)[0]))
}

test "every neighbor with a lower total is suggested" (
  first: [AnyCell; 5],
  second: [AnyCell; 5],
  choices: List<u8>,
) {
  tree = grown_tree(5, choices)
  columns = [first, second].map(cells => trait_with(cells))
  total = slow_total(tree, columns)
  better = neighbors.swaps_in(tree)
    .filter(swap => swapped(tree, swap) is some(after) and slow_total(after, columns) < total)
  expect finished(tree, columns).found.map(suggestion => suggestion.swap) == better
}

test "a swap that helps is found beside a fork of three, wherever the root is" {
  for (text, moving) in [
    ("(A,B,(C,D,E))", "A C"), ("(A,(B,(C,D,E)))", "B DE"), ("(((C,D,E),B),A)", "B DE"),
  ] {
    tree = tree_of(text)
    found = finished(tree, [trait_of("10011")]).ranked()
    expect found.map(suggestion => suggestion.counts) == [[1]]
    (uppers, lowers) = found[0].swap.sides(tree)
    expect [uppers, lowers]
        .map(side => side.flat_map(node => tree.species_under(node)).join(""))
        .join(" ")
      == moving
  }
}

// The tree that each suggestion gives, and its total.
fn suggested(text: Str, cells: Str) -> List<(Text, Int)> {
  tree = tree_of(text)
  finished(tree, [trait_of(cells)]).ranked().map(suggestion => {
    after = swapped(tree, suggestion.swap) else panic("it was suggested")
    (newick.write(after).replace(" ", ""), suggestion.counts.sum())
  })
}

test "a suggestion keeps the outgroup" {
  expect suggested("(A,(B,(C,D,E)));", "10011") == [("(A,(D,E,(B,C)));", 1)]
}

test "a swap with the branch toward the root is found, however far away the root is" {
  (before, after) = each(
    ("((A,B),(C,(D,E,F)));", "((A,B),(E,F,(C,D)));"),
    ("(A,(B,(C,(D,E,F))));", "(A,(B,(E,F,(C,D))));"),
    ("(A,B,(C,(D,E,F)));", "(A,B,(E,F,(C,D)));"),
  )
  expect suggested(before, "110011") == [(after, 1)]
}

test "a swap may cross the root, but doesn't split a fork" {
  expect suggested("((A,B),(C,D));", "1010") == [("((A,C),(B,D));", 1)]
  expect suggested("(A,B,C,D);", "1100").is_empty()
  expect count_all(tree_of("(A,B,C,D);"), [trait_of("1100")]) == [2]
}

// The species on each of the root's branches.
fn root_groups(tree: Tree) -> List<List<Text>> {
  tree.children(0).map(child => tree.species_under(child).sorted()).sorted()
}

test "every rooting gets the same suggestions, and only a swap at the root regroups its branches" (
  first: [Cell; 7],
  second: [Cell; 7],
  choices: List<u8>,
) {
  columns = [first, second].map(cells => trait_of(spelled(cells), state_count: 3))
  lists = rootings(grown_tree(7, choices)).map(tree => {
    var reached = Set<(List<Text>, List<Int>)>()
    for found in finished(tree, columns).ranked() {
      after = swapped(tree, found.swap) else panic("it was suggested")
      reached.add((splits(after), found.counts))

      // Unless the one branch that's new is the root's own, the root is where it was.
      lost = splits(tree).first_where(split => not splits(after).has(split))
      is_at_root = root_groups(tree).any(group => helpers.split_off(tree, group) == lost)
      expect after.children(0).size == tree.children(0).size
      expect (root_groups(after) == root_groups(tree)) == not is_at_root
    }

    reached
  })

  expect lists.all(reached => reached == lists[0])
}

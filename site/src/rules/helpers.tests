// Small trees and traits for the rules' tests, and a slow model that tries every history.
import ./newick
import ./traits { State, Trait }
import ./trees { Tree }

pub fn tree_of(text: Str) -> Tree {
  newick.parse(text) catch e { panic("the test's tree can't be read: {e}") }
}

pub fn species_name(number: Int) -> Text { "{Char(u8('A' + number))}" }

// Grows a tree of `count` species, named A, B, C and so on, by joining two or three branches at a
// time. Every shape with forks of two or three comes from some `choices`.
pub fn grown_tree(count: Int, choices: [u8]) -> Tree {
  var branches = List.filled_by(count, number => species_name(number))
  var turn = 0
  while branches.size > 1 {
    width = if (choices.get(turn) else 0) % 4 == 3 { min(3, branches.size) } else { 2 }
    var joined = List<Text>()
    for step in 1..=width {
      joined.push(branches.remove(Int(choices.get(turn + step) else 0) % branches.size))
    }

    branches.push("({joined.join(",")})")
    turn += width + 1
  }

  tree_of(branches[0])
}

// Makes a trait from a cell for each of A, B, C and so on, as in "01?1".
pub fn trait_of(cells: Str, state_count: Int = 2) -> Trait {
  var column = Trait("Trait", List.filled_by(state_count, state => "state {state}"))
  for number, cell in cells.bytes {
    if cell != '?' { column.paint(species_name(number), State(cell - '0')) }
  }

  column
}

pub type Cell = zero | one | two | unknown

pub fn spelled(cells: [Cell]) -> Text {
  cells.map(cell => if cell == :unknown { "?" } else { "{Int(cell)}" }).join("")
}

pub fn count_changes(tree: Tree, history: [State]) -> Int {
  var count = 0
  for node in 1..tree.size() {
    if history[node] != history[tree.parents[node]] { count += 1 }
  }

  count
}

pub fn shortest_by_trying_all(tree: Tree, column: Trait) -> List<List<State>> {
  var histories: List<List<State>> = [[]]
  for node in tree.nodes {
    var longer = List<List<State>>()
    known = column.cells.get(node.species else "")
    for state in 0..column.states.size {
      if known is not none and known != state { continue }
      for history in histories { longer.push(history + [state]) }
    }

    histories = longer
  }

  least = histories.map(history => count_changes(tree, history)).min()
  histories.filter(history => count_changes(tree, history) == least)
}

// Finds the fewest changes that explain a trait on a tree.
//
// A history gives every node a state, which for a known cell is one of that cell's own. Any state
// can change to any other, and each change counts as one.
import ./state_sets { State, StateSet, max_states }
import ./traits { Trait }
import ./trees { Tree }

part proofs/parsimony

// What the grid says about a node. That's empty for an ancestor, and for an unknown cell.
pub fn observed(tree: Tree, column: Trait, node: Size) -> StateSet {
  require node < tree.size()
  claim result
    == if tree.nodes[node].species is some(species) {
      column.cells.get(species) else StateSet {}
    } else {
      StateSet {}
    }

  column.cell_of(tree.nodes[node].species else return StateSet {})
}

pub spec fn is_history(tree: Tree, column: Trait, history: [State]) -> Bool {
  history.size == tree.size() and every node in 0..tree.size() {
    history[node] < column.states.size and observed(tree, column, node).allows(history[node])
  }
}

// The number of branches whose two ends have different states.
pub spec fn changes(tree: Tree, history: [State]) -> Int {
  require history.size == tree.size()

  range_list(1, tree.size()).count(node => history[node] != history[tree.parents[node]])
}

// No history of the trait has fewer changes than this one.
pub spec fn is_shortest(tree: Tree, column: Trait, history: [State]) -> Bool {
  is_history(tree, column, history) and every other: List<State> {
    if is_history(tree, column, other) { changes(tree, history) <= changes(tree, other) }
  }
}

// Some history has `count` changes, and none has fewer.
pub spec fn is_minimum(tree: Tree, column: Trait, count: Int) -> Bool {
  any history: List<State> {
    is_shortest(tree, column, history) and changes(tree, history) == count
  }
}

pub fn fewest_changes(tree: Tree, column: Trait) -> Int {
  claim is_minimum(tree, column, result)

  counted = tally(tree, column)
  proof tally_is_minimum(tree, column, counted)
  counted.fewest
}

// No shortest history has a change on the branch that leads to an unknown cell.
pub proof fn unknown_tip_never_changes(tree: Tree, column: Trait, history: List<State>, tip: Size) {
  require is_shortest(tree, column, history) and 0 < tip < tree.size()
  require tree.nodes[tip].species is some(species) and not column.cells.has(species)
  claim history[tip] == history[tree.parents[tip]]

  inheriting = history[..tip] + [history[tree.parents[tip]]] + history[tip + 1..]
  inheriting_saves_a_change(tree, history, inheriting, tip, tree.size())
}

// Making cells unknown, or adding states to known ones, never raises the count.
pub proof fn knowing_less_never_costs_more(
  tree: Tree,
  more: Trait,
  less: Trait,
  before: Int,
  after: Int,
) {
  require less.states == more.states
  require every species, cell in less.cells {
    every state in 0..max_states {
      more.cells.has(species) and if more.cell_of(species).has(state) { cell.has(state) }
    }
  }

  require is_minimum(tree, more, before) and is_minimum(tree, less, after)
  claim after <= before
}

// `extra[node][state]` is how many more changes than necessary it takes to explain the node's own
// descendants, if it has that state.
pub data Tally { fewest: Int, extra: List<List<Int>> }

// The extra cost of a state that a known cell rules out. One change above the tip is always
// cheaper.
const ruled_out = 2

// This is Sankoff's algorithm, which works from the tips to the root.
pub fn tally(tree: Tree, column: Trait) -> Tally {
  claim is_tally(tree, column, result)

  var extra = List.filled(tree.size(), List.filled(column.states.size, 0))
  var fewest = 0

  for node in reverse 0..tree.size() {
    // The nodes that are done have their final costs.
    invariant every done in node..tree.size() {
      is_settled(extra[done], observed(tree, column, done))
    }

    // Whatever a history has paid on the finished branches is in `fewest`, or waits at a node
    // above.
    invariant every history: List<State> {
      if is_history(tree, column, history) {
        fewest + pending(extra, history, max(node, 1)) == paid(tree, extra, history, max(node, 1))
      }
    }

    spec before = extra
    spec fewest_before = fewest
    fewest += settle(edit extra[node], observed(tree, column, node))
    if node > 0 { pass_up(edit extra, node, tree.parents[node]) }
    prove every history: List<State> {
      if is_history(tree, column, history) {
        fewest + pending(extra, history, max(node, 1)) == paid(tree, extra, history, max(node, 1))
      }
    } by {
      step_keeps_account(tree, before, extra, history, node, fewest - fewest_before)
    }
  }

  Tally { fewest, extra }
}

// Takes the cost that can't be avoided out of a node's costs, and returns it.
fn settle(edit costs: List<Int>, cell: StateSet) -> Int {
  proved require costs.size > 0 and cell.is_among(costs.size)
  claim costs.size == old costs.size and is_settled(costs, cell)
  claim every state in 0..costs.size {
    if cell.allows(state) { costs[state] + result == (old costs)[state] }
  }

  var cheapest: Int? = none
  for state, cost in costs {
    invariant every done in 0..state {
      if cell.allows(done) { cheapest is some(low) and low <= costs[done] }
    }

    invariant cheapest is none
      or any done in 0..state { cell.allows(done) and cheapest == costs[done] }

    if cell.allows(state) { cheapest = min(cheapest else cost, cost) }
  }

  least = cheapest else panic("a cell allows some state")
  for state, edit cost in costs {
    cost = if cell.allows(state) { cost - least } else { ruled_out }
  }

  least
}

// A child can take its parent's state at that state's extra cost, or change to its best for one.
fn pass_up(edit extra: List<List<Int>>, child: Size, parent: Size) {
  proved require parent < child < extra.size and extra[parent].size == extra[child].size
  claim extra.size == old extra.size and extra[parent].size == extra[child].size
  claim every other in 0..extra.size { other == parent or extra[other] == (old extra)[other] }
  claim every state in 0..extra[parent].size {
    extra[parent][state] == (old extra)[parent][state] + min(extra[child][state], 1)
  }

  for state in 0..extra[parent].size { extra[parent][state] += min(extra[child][state], 1) }
}

// Whether a shortest history can go on to give a node `state`, once its parent has `inherited`.
// `extra` is the node's own row of the tally.
pub fn is_best_step(extra: [Int], inherited: State, state: State) -> Bool {
  require inherited < extra.size and state < extra.size

  if state == inherited { extra[state] <= 1 } else { extra[state] == 0 and extra[inherited] > 0 }
}

// Counts a trait's shortest histories, and picks them out one at a time.
import ./parsimony { Tally, is_best_step }
import ./state_sets { State }
import ./traits { Trait }
import ./trees { Tree }

// The number can double with every few species, so counting stops here.
pub const most_counted = 1_000_000

pub fn count(tree: Tree, column: Trait) -> Int {
  counted = parsimony.tally(tree, column)
  total(ways_below(tree, counted)[0], root_options(counted.extra[0]))
}

// Each number below `count` gives a different history.
pub fn nth(tree: Tree, column: Trait, number: Size) -> List<State> {
  claim parsimony.is_shortest(tree, column, result)

  counted = parsimony.tally(tree, column)
  ways = ways_below(tree, counted)
  (root_state, root_rank) = choose(ways[0], root_options(counted.extra[0]), number)

  // A node's rank says which way to take below it. Each of its children takes one digit of that.
  var history: List<State> = [root_state], ranks: List<Int> = [root_rank]
  for node in 1..tree.size() {
    invariant history.size == node and parsimony.is_thrifty(tree, counted.extra, history)

    parent = tree.parents[node]
    options = options_after(counted.extra[node], history[parent])
    base = total(ways[node], options)
    (state, rank) = choose(ways[node], options, ranks[parent] % base)
    ranks[parent] /= base
    history.push(state)
    ranks.push(rank)
  }

  proof parsimony.shortest_is_thrifty(tree, column, counted, history)
  history
}

// The states that the root has in some shortest history.
pub fn root_options(extra: [Int]) -> List<State> {
  List.filled_by(extra.size, state => State(state)).filter(state => extra[state] == 0)
}

// The states that a node can have in a shortest history where its parent has `inherited`.
pub fn options_after(extra: [Int], inherited: State) -> List<State> {
  List
    .filled_by(extra.size, state => State(state))
    .filter(state => is_best_step(extra, inherited, state))
}

// For each node and each state that it could have, the number of shortest ways to go on below it.
fn ways_below(tree: Tree, counted: Tally) -> List<List<Int>> {
  var ways = counted.extra.map(row => List.filled(row.size, 1))
  for node in reverse 1..tree.size() {
    parent = tree.parents[node]
    for inherited in 0..ways[parent].size {
      through = total(ways[node], options_after(counted.extra[node], inherited))
      ways[parent][inherited] = min(ways[parent][inherited] * through, most_counted)
    }
  }

  ways
}

fn total(ways: [Int], options: [State]) -> Int {
  min(options.sum(state => ways[state]), most_counted)
}

// Lays the options' ways end to end, and returns the option that `rank` falls in, and how far in.
fn choose(ways: [Int], options: [State], rank: Int) -> (State, Int) {
  claim options.has(result.0)

  var rest = rank
  for state in options {
    if rest < ways[state] { return (state, rest) }
    rest -= ways[state]
  }

  panic("there aren't that many histories")
}

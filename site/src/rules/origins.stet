// How often each state of a trait arose, over all of its shortest histories.
import ./histories { options_after, root_options }
import ./parsimony { Tally, changes, is_history, is_shortest, observed }
import ./state_sets { State }
import ./traits { Trait }
import ./trees { Tree }

part proofs/origins
part proofs/floor

// The number of branches on which a history changes to a state.
pub spec fn gains(tree: Tree, history: [State], state: State) -> Int {
  require history.size == tree.size()

  range_list(1, tree.size())
    .count(node => history[node] == state and history[tree.parents[node]] != state)
}

// No state appears twice: the root's is never gained, and no other is gained more than once.
pub spec fn is_unrepeated(tree: Tree, history: [State]) -> Bool {
  require history.size == tree.size()

  every state: State { gains(tree, history, state) + Int(history[0] == state) <= 1 }
}

pub spec fn fits(tree: Tree, column: Trait) -> Bool {
  opaque

  any history: List<State> {
    is_history(tree, column, history) and is_unrepeated(tree, history)
  }
}

// Some species in the tree is known to have the state.
pub spec fn is_seen(tree: Tree, column: Trait, state: Int) -> Bool {
  any node in 0..tree.size() {
    observed(tree, column, node).only() is some(known) and known == state
  }
}

pub spec fn seen_count(tree: Tree, column: Trait) -> Int {
  range_list(0, column.states.size).count(state => is_seen(tree, column, state))
}

// The least and the most branches on which a shortest history changes to a state.
pub data Origins { state: State, least: Int, most: Int }

// Some shortest history has each of the two numbers, and none has fewer gains or more.
pub spec fn are_exact(tree: Tree, column: Trait, origins: Origins) -> Bool {
  opaque

  can_gain(tree, column, origins.state, origins.least)
    and can_gain(tree, column, origins.state, origins.most)
    and every history: List<State> {
      if is_shortest(tree, column, history) {
        origins.least <= gains(tree, history, origins.state) <= origins.most
      }
    }
}

pub spec fn can_gain(tree: Tree, column: Trait, state: State, times: Int) -> Bool {
  any history: List<State> {
    is_shortest(tree, column, history) and gains(tree, history, state) == times
  }
}

// What a trait says about the tree.
// - `constant`: no two species are known to differ.
// - `fits`: each state appears just once.
// - `convergent`: these states arose twice or more in every shortest history.
// - `reversed`: no state arose twice, but in every history a lineage returned to the root's state.
// - `unclear`: each of these states arose twice or more in some histories, but not in all.
pub type Verdict = constant | fits | convergent(List<Origins>) | reversed | unclear(List<Origins>)

// `floor` is what the trait would need on a tree that suited it perfectly.
pub data Finding { changes: Int, floor: Int }

pub fn Finding.extra(self) -> Int { @changes - @floor }

pub fn examine(tree: Tree, column: Trait) -> Finding {
  claim parsimony.is_minimum(tree, column, result.changes)
  claim result.floor == max(seen_count(tree, column) - 1, 0) and result.floor <= result.changes

  // A count has extra changes just when some state has to appear twice.
  claim (result.extra() == 0) == fits(tree, column)

  fewest = parsimony.fewest_changes(tree, column)
  proof floor_is_met_by_fitting(tree, column, fewest)
  Finding { changes: fewest, floor: max(count_seen(tree, column) - 1, 0) }
}

fn count_seen(tree: Tree, column: Trait) -> Int {
  claim result == seen_count(tree, column)

  var marks = List.filled(column.states.size, false)
  for node in 0..tree.size() {
    invariant every state in 0..marks.size {
      marks[state] == any done in 0..node { observed(tree, column, done).only() == State(state) }
    }

    if observed(tree, column, node).only() is some(state) { marks[state] = true }
  }

  var count = 0
  for state in 0..marks.size {
    if marks[state] { count += 1 }
  }

  count
}

// No two species are known to differ.
pub spec fn is_constant(tree: Tree, column: Trait) -> Bool {
  every one in 0..tree.size() {
    every other in 0..tree.size() {
      if observed(tree, column, one).only() is some(first)
          and observed(tree, column, other).only() is some(second) {
        first == second
      }
    }
  }
}

pub spec fn always_arose_twice(tree: Tree, column: Trait, state: State) -> Bool {
  every history: List<State> {
    if is_shortest(tree, column, history) { gains(tree, history, state) >= 2 }
  }
}

pub spec fn may_have_arisen_twice(tree: Tree, column: Trait, state: State) -> Bool {
  any history: List<State> {
    is_shortest(tree, column, history) and gains(tree, history, state) >= 2
  }
}

// The verdicts that `Verdict`'s comment describes, for a trait that doesn't fit the tree.
pub spec fn tells_repeats(tree: Tree, column: Trait, verdict: Verdict) -> Bool {
  match verdict {
    :constant | :fits => false
    :convergent(listed) => listed.size > 0
      and (every origins in listed { are_exact(tree, column, origins) })
      and every state: State {
        listed.any(origins => origins.state == state) == always_arose_twice(tree, column, state)
      }
    :unclear(listed) => listed.size > 0
      and (every origins in listed { are_exact(tree, column, origins) })
      and every state: State {
        not always_arose_twice(tree, column, state)
          and listed.any(origins => origins.state == state)
            == may_have_arisen_twice(tree, column, state)
      }
    :reversed => (every state: State { not may_have_arisen_twice(tree, column, state) })
      and every history: List<State> {
        if is_shortest(tree, column, history) { gains(tree, history, history[0]) == 1 }
      }
  }
}

// This takes many times longer than the count, so it's only asked of the traits that are in view.
pub fn verdict_on(tree: Tree, column: Trait) -> Verdict {
  claim (result == :constant) == is_constant(tree, column)
  claim (result is :constant | :fits) == fits(tree, column)
  claim fits(tree, column) or tells_repeats(tree, column, result)

  // A state is never said to have arisen more often than it does in some shortest history.
  claim if result is :convergent(listed) {
    every origins in listed {
      every history: List<State> {
        if is_shortest(tree, column, history) {
          gains(tree, history, origins.state) >= origins.least >= 2
        }
      }
    }
  }

  finding = examine(tree, column)
  proof constant_needs_no_change(tree, column, finding.changes)
  if finding.changes == 0 { return :constant }
  if finding.extra() == 0 { :fits } else { repeats(tree, column) }
}

fn repeats(tree: Tree, column: Trait) -> Verdict {
  proved require not fits(tree, column)
  claim tells_repeats(tree, column, result)

  counted = parsimony.tally(tree, column)
  all = List.filled_by(column.states.size, state => origins_of(tree, column, counted, state))
  proof parsimony.tally_is_minimum(tree, column, counted)
  prove every state: State {
    always_arose_twice(tree, column, state) == (state < all.size and all[state].least >= 2)
      and may_have_arisen_twice(tree, column, state) == (state < all.size and all[state].most >= 2)
  } by {
    if state >= all.size { missing_state_never_arises(tree, column, state) }
  }

  certain = all.filter(origins => origins.least >= 2)
  if not certain.is_empty() { return :convergent(certain) }
  possible = all.filter(origins => origins.most >= 2)
  if possible.is_empty() { :reversed } else { :unclear(possible) }
}

fn origins_of(tree: Tree, column: Trait, counted: Tally, target: State) -> Origins {
  proved require parsimony.is_tally(tree, column, counted)
  claim result.state == target and are_exact(tree, column, result)

  Origins {
    state: target,
    least: -best_score(tree, column, counted, target, -1),
    most: best_score(tree, column, counted, target, 1),
  }
}

// The highest score of any shortest history, if each change to `target` scores `points`.
fn best_score(tree: Tree, column: Trait, counted: Tally, target: State, points: Int) -> Int {
  proved require parsimony.is_tally(tree, column, counted) and (points == 1 or points == -1)
  claim is_best_score(tree, column, target, points, result)

  var below = List.filled(tree.size(), List.filled(column.states.size, 0))
  spec var through = below
  for node in reverse 1..tree.size() {
    invariant is_scored_from(tree, column, counted, target, points, below, through, node)

    best = List.filled_by(
      column.states.size,
      inherited => best_after(counted.extra[node], below[node], inherited, target, points),
    )
    spec before = below
    add_row(edit below, tree.parents[node], best)
    proof step_keeps_score(
      tree, column, counted, target, points, before, below, through, node, best,
    )
    spec through = through.with_item_at(node, best)
  }

  score = root_options(counted.extra[0]).map(state => below[0][state]).max()
    else panic("the root has a best state")
  proof root_has_best_score(tree, column, counted, target, points, below, through, score)
  score
}

// The highest score of a node's branch and all below it, if its parent has `inherited`. `extra` and
// `below` are the node's own rows.
fn best_after(extra: [Int], below: [Int], inherited: State, target: State, points: Int) -> Int {
  proved require inherited < extra.size and below.size == extra.size
  claim is_best_after(extra, below, inherited, target, points, result)

  scores = options_after(extra, inherited)
    .map(state => below[state] + if state == target and state != inherited { points } else { 0 })
  scores.max() else panic("a node has a best state")
}

fn add_row(edit rows: List<List<Int>>, at: Size, added: [Int]) {
  proved require at < rows.size and rows[at].size == added.size
  claim is_added(old rows, rows, at, added)

  for state in 0..added.size { rows[at][state] += added[state] }
}

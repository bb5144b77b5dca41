// How often each state of a trait arose, over all of its shortest histories.
import ./histories { options_after, root_options }
import ./parsimony { Tally, changes, is_history, is_shortest, observed }
import ./state_sets { State, StateSet, max_states }
import ./traits { Trait }
import ./trees { Tree }

part proofs/origins
part proofs/floor

// The number of branches on which a history changes to a state.
pub spec fn gains(tree: Tree, history: [State], state: State) -> Int {
  require history.size == tree.size()

  range_list(1, tree.size())
    .count(node => history[node] == state and history[tree.parents[node]] != state)
}

// No state appears twice: the root's is never gained, and no other is gained more than once.
pub spec fn is_unrepeated(tree: Tree, history: [State]) -> Bool {
  require history.size == tree.size()

  every state: State { gains(tree, history, state) + Int(history[0] == state) <= 1 }
}

pub spec fn can_be_unrepeated(tree: Tree, column: Trait) -> Bool {
  opaque

  any history: List<State> {
    is_history(tree, column, history) and is_unrepeated(tree, history)
  }
}

// These states give every known cell one of its own. Even with no such cell, the root needs one.
pub spec fn is_cover(tree: Tree, column: Trait, chosen: StateSet) -> Bool {
  not chosen.is_empty() and every node in 0..tree.size() {
    observed(tree, column, node).is_empty() or observed(tree, column, node).overlaps(chosen)
  }
}

// This is one less than the fewest states that will do.
pub spec fn is_floor(tree: Tree, column: Trait, floor: Int) -> Bool {
  (any chosen: StateSet {
    is_cover(tree, column, chosen) and chosen.size() == floor + 1
  })
    and every chosen: StateSet {
      if is_cover(tree, column, chosen) { chosen.size() > floor }
    }
}

pub spec fn fits(tree: Tree, column: Trait) -> Bool {
  opaque

  any count: Int {
    parsimony.is_minimum(tree, column, count) and is_floor(tree, column, count)
  }
}

// The least and the most branches on which a shortest history changes to a state.
pub data Origins { state: State, least: Int, most: Int }

// Some shortest history has each of the two numbers, and none has fewer gains or more.
pub spec fn are_exact(tree: Tree, column: Trait, origins: Origins) -> Bool {
  opaque

  can_gain(tree, column, origins.state, origins.least)
    and can_gain(tree, column, origins.state, origins.most)
    and every history: List<State> {
      if is_shortest(tree, column, history) {
        origins.least <= gains(tree, history, origins.state) <= origins.most
      }
    }
}

pub spec fn can_gain(tree: Tree, column: Trait, state: State, times: Int) -> Bool {
  any history: List<State> {
    is_shortest(tree, column, history) and gains(tree, history, state) == times
  }
}

// What a trait says about the tree.
// - `constant`: one state will do for every species.
// - `fits`: no tree needs fewer changes, and each state appears just once.
// - `convergent`: these states arose twice or more in every shortest history.
// - `reversed`: no state arose twice, but in every history a lineage returned to the root's state.
// - `unclear`: each of these states arose twice or more in some histories, but not in all.
// - `improvable`: none of those is true, which takes a cell of several states.
pub type Verdict =
  | constant
  | fits
  | convergent(List<Origins>)
  | reversed
  | unclear(List<Origins>)
  | improvable

// `floor` is what the trait would need on a tree that suited it perfectly.
pub data Finding { changes: Int, floor: Int }

pub fn Finding.extra(self) -> Int { @changes - @floor }

pub fn examine(tree: Tree, column: Trait) -> Finding {
  claim parsimony.is_minimum(tree, column, result.changes)
  claim is_floor(tree, column, result.floor) and 0 <= result.floor <= result.changes
  claim (result.extra() == 0) == fits(tree, column)

  // With no extra changes, no state appears twice in any shortest history.
  claim every history: List<State> {
    if result.extra() == 0 and is_shortest(tree, column, history) { is_unrepeated(tree, history) }
  }

  // If each cell has one state, a count has extra changes just when some state has to appear twice.
  claim column.has_cell_of_several() or (result.extra() == 0) == can_be_unrepeated(tree, column)

  fewest = parsimony.fewest_changes(tree, column)
  floor = fewest_states(tree, column) - 1
  proof floor_is_met_by_fitting(tree, column, fewest, floor)
  Finding { changes: fewest, floor }
}

// No tree of the same species needs fewer changes than the floor.
pub proof fn no_tree_beats_the_floor(
  tree: Tree,
  other: Tree,
  column: Trait,
  floor: Int,
  count: Int,
) {
  require is_permutation(other.species(), tree.species())
  require is_floor(tree, column, floor) and parsimony.is_minimum(other, column, count)
  claim floor <= count

  prove every chosen: StateSet {
    is_cover(tree, column, chosen) == is_cover(other, column, chosen)
  } by {
    cover_goes_by_species(tree, column, chosen)
    cover_goes_by_species(other, column, chosen)
    permutation_has_same_items(other.species(), tree.species())
  }

  floor_is_met_by_fitting(other, column, count, floor)
}

// There are few enough sets of states to try them all.
fn fewest_states(tree: Tree, column: Trait) -> Int {
  claim is_floor(tree, column, result - 1)

  var kinds = List<StateSet>()
  for node in 0..tree.size() {
    invariant every kind: StateSet {
      kinds.has(kind)
        == (not kind.is_empty() and any done in 0..node { observed(tree, column, done) == kind })
    }

    cell = observed(tree, column, node)
    if not cell.is_empty() and not kinds.has(cell) { kinds.push(cell) }
  }

  var fewest = StateSet { bits: 255 }
  for bits in 1..255 {
    invariant is_cover(tree, column, fewest)
    invariant every tried: StateSet {
      if tried.bits < bits and is_cover(tree, column, tried) { tried.size() >= fewest.size() }
    }

    chosen = StateSet { bits: u8(bits) }
    prove is_cover(tree, column, chosen) == every cell in kinds { cell.overlaps(chosen) }
    if chosen.size() < fewest.size() and kinds.all(cell => cell.overlaps(chosen)) {
      fewest = chosen
    }
  }

  fewest.size()
}

// Some state is in every known cell.
pub spec fn is_constant(tree: Tree, column: Trait) -> Bool {
  any state: State {
    every node in 0..tree.size() { observed(tree, column, node).allows(state) }
  }
}

// In every shortest history, a lineage goes back to the root's state.
pub spec fn always_returns(tree: Tree, column: Trait) -> Bool {
  every history: List<State> {
    if is_shortest(tree, column, history) { gains(tree, history, history[0]) >= 1 }
  }
}

pub spec fn always_arose_twice(tree: Tree, column: Trait, state: State) -> Bool {
  every history: List<State> {
    if is_shortest(tree, column, history) { gains(tree, history, state) >= 2 }
  }
}

pub spec fn may_have_arisen_twice(tree: Tree, column: Trait, state: State) -> Bool {
  any history: List<State> {
    is_shortest(tree, column, history) and gains(tree, history, state) >= 2
  }
}

// The verdicts that `Verdict`'s comment describes, for a trait that doesn't fit the tree.
pub spec fn tells_repeats(tree: Tree, column: Trait, verdict: Verdict) -> Bool {
  match verdict {
    :constant | :fits => false
    :convergent(listed) => listed.size > 0
      and (every origins in listed { are_exact(tree, column, origins) })
      and every state: State {
        listed.any(origins => origins.state == state) == always_arose_twice(tree, column, state)
      }
    :unclear(listed) => listed.size > 0
      and (every origins in listed { are_exact(tree, column, origins) })
      and every state: State {
        not always_arose_twice(tree, column, state)
          and listed.any(origins => origins.state == state)
            == may_have_arisen_twice(tree, column, state)
      }
    :reversed => (every state: State { not may_have_arisen_twice(tree, column, state) })
      and every history: List<State> {
        if is_shortest(tree, column, history) { gains(tree, history, history[0]) == 1 }
      }
    :improvable => (every state: State { not may_have_arisen_twice(tree, column, state) })
      and not always_returns(tree, column)
  }
}

// This takes many times longer than the count, so it's only asked of the traits that are in view.
pub fn verdict_on(tree: Tree, column: Trait) -> Verdict {
  claim (result == :constant) == is_constant(tree, column)
  claim (result is :constant | :fits) == fits(tree, column)
  claim fits(tree, column) or tells_repeats(tree, column, result)
  claim result != :improvable or column.has_cell_of_several()

  finding = examine(tree, column)
  proof constant_needs_no_change(tree, column, finding.changes)
  if finding.changes == 0 { return :constant }
  if finding.extra() == 0 { :fits } else { repeats(tree, column) }
}

fn repeats(tree: Tree, column: Trait) -> Verdict {
  proved require not fits(tree, column)
  claim tells_repeats(tree, column, result)

  counted = parsimony.tally(tree, column)
  all = List.filled_by(column.states.size, state => origins_of(tree, column, counted, state))
  proof parsimony.tally_is_minimum(tree, column, counted)
  prove every state: State {
    always_arose_twice(tree, column, state) == (state < all.size and all[state].least >= 2)
      and may_have_arisen_twice(tree, column, state) == (state < all.size and all[state].most >= 2)
  } by {
    if state >= all.size { missing_state_never_arises(tree, column, state) }
  }

  certain = all.filter(origins => origins.least >= 2)
  if not certain.is_empty() { return :convergent(certain) }
  possible = all.filter(origins => origins.most >= 2)
  if not possible.is_empty() { return :unclear(possible) }
  if is_root_regained(tree, column, counted) { :reversed } else { :improvable }
}

fn is_root_regained(tree: Tree, column: Trait, counted: Tally) -> Bool {
  proved require parsimony.is_tally(tree, column, counted)
  claim result == always_returns(tree, column)

  for root in 0..column.states.size {
    invariant every history: List<State> {
      if is_shortest(tree, column, history) and history[0] < root {
        gains(tree, history, history[0]) >= 1
      }
    }

    if best_scores(tree, column, counted, root, -1)[root] >= 0 and counted.extra[0][root] == 0 {
      return false
    }
  }

  true
}

fn origins_of(tree: Tree, column: Trait, counted: Tally, target: State) -> Origins {
  proved require parsimony.is_tally(tree, column, counted)
  claim result.state == target and are_exact(tree, column, result)

  Origins {
    state: target,
    least: -best_score(tree, column, counted, target, -1),
    most: best_score(tree, column, counted, target, 1),
  }
}

// The highest score of any shortest history, if each change to `target` scores `points`.
fn best_score(tree: Tree, column: Trait, counted: Tally, target: State, points: Int) -> Int {
  proved require parsimony.is_tally(tree, column, counted) and (points == 1 or points == -1)
  claim is_best_score(tree, column, target, points, result)

  scores = best_scores(tree, column, counted, target, points)
  score = root_options(counted.extra[0]).map(root => scores[root]).max()
    else panic("the root has a best state")
  prove every root in 0..scores.size { counted.extra[0][root] != 0 or scores[root] <= score }
  score
}

// The same for each state that the root can have, among just the histories that give it that one.
fn best_scores(tree: Tree, column: Trait, counted: Tally, target: State, points: Int) -> List<Int> {
  proved require parsimony.is_tally(tree, column, counted) and (points == 1 or points == -1)
  claim are_best_scores(tree, column, counted, target, points, result)

  var below = List.filled(tree.size(), List.filled(column.states.size, 0))
  spec var through = below
  for node in reverse 1..tree.size() {
    invariant is_scored_from(tree, column, counted, target, points, below, through, node)

    best = List.filled_by(
      column.states.size,
      inherited => best_after(counted.extra[node], below[node], inherited, target, points),
    )
    spec before = below
    add_row(edit below, tree.parents[node], best)
    proof step_keeps_score(
      tree, column, counted, target, points, before, below, through, node, best,
    )
    spec through = through.with_item_at(node, best)
  }

  proof root_has_best_scores(tree, column, counted, target, points, below, through)
  below[0]
}

// The highest score of a node's branch and all below it, if its parent has `inherited`. `extra` and
// `below` are the node's own rows.
fn best_after(extra: [Int], below: [Int], inherited: State, target: State, points: Int) -> Int {
  proved require inherited < extra.size and below.size == extra.size
  claim is_best_after(extra, below, inherited, target, points, result)

  scores = options_after(extra, inherited)
    .map(state => below[state] + if state == target and state != inherited { points } else { 0 })
  scores.max() else panic("a node has a best state")
}

fn add_row(edit rows: List<List<Int>>, at: Size, added: [Int]) {
  proved require at < rows.size and rows[at].size == added.size
  claim is_added(old rows, rows, at, added)

  for state in 0..added.size { rows[at][state] += added[state] }
}

// Why the tally is exact.
//
// Any history's changes add up to the tally's `fewest`, plus the extra cost of its root's state,
// plus what it wastes on each branch. None of those is negative, and all of them can be 0 at once.
// So `fewest` is the minimum, and the shortest histories are those that waste nothing.
part of parsimony

// The extra cost of the state that a history gives to one node.
pub spec fn cost_at(extra: [List<Int>], history: [State], node: Int) -> Int {
  if 0 <= node < min(extra.size, history.size) { extra[node].get(history[node]) else 0 } else { 0 }
}

// The extra costs of the nodes before `end`.
pub spec fn pending(extra: [List<Int>], history: [State], end: Int) -> Int {
  decreases end

  if end <= 0 {
    0
  } else {
    pending(extra, history, end - 1) + cost_at(extra, history, end - 1)
  }
}

// What a node passes up to its parent's state, less its own extra cost.
pub spec fn passed(tree: Tree, extra: [List<Int>], history: [State], node: Int) -> Int {
  if not 0 < node < min(tree.size(), min(extra.size, history.size)) { return 0 }
  min(extra[node].get(history[tree.parents[node]]) else 0, 1) - cost_at(extra, history, node)
}

// The same, over the nodes from `start` on.
pub spec fn paid(tree: Tree, extra: [List<Int>], history: [State], start: Int) -> Int {
  decreases tree.size() - start

  if start >= tree.size() { return 0 }
  passed(tree, extra, history, start) + paid(tree, extra, history, start + 1)
}

pub spec fn has_shape(tree: Tree, column: Trait, extra: [List<Int>]) -> Bool {
  extra.size == tree.size() and every row in extra { row.size == column.states.size }
}

pub spec fn is_settled(costs: [Int], cell: StateSet) -> Bool {
  costs.has(0) and every state in 0..costs.size {
    costs[state] >= 0 and (cell.allows(state) or costs[state] > 1)
  }
}

pub spec fn is_tally(tree: Tree, column: Trait, counted: Tally) -> Bool {
  has_shape(tree, column, counted.extra)
    and (every node in 0..tree.size() {
      is_settled(counted.extra[node], observed(tree, column, node))
    })
    and every history: List<State> {
      if is_history(tree, column, history) {
        counted.fewest + cost_at(counted.extra, history, 0) == paid(tree, counted.extra, history, 1)
      }
    }
}

// These states, for the first nodes or for all of them, waste nothing.
pub spec fn is_thrifty(tree: Tree, extra: [List<Int>], states: [State]) -> Bool {
  0 < states.size <= tree.size()
    and extra.size == tree.size()
    and (every node in 0..states.size { states[node] < extra[node].size })
    and extra[0][states[0]] == 0
    and every node in 1..states.size {
      states[tree.parents[node]] < extra[node].size
        and is_best_step(extra[node], states[tree.parents[node]], states[node])
    }
}

pub proof fn pending_after(
  before: [List<Int>],
  after: [List<Int>],
  history: [State],
  changed: Int,
  end: Int,
) {
  require changed >= 0
  require every node in 0..end {
    node == changed or cost_at(before, history, node) == cost_at(after, history, node)
  }

  claim pending(after, history, end)
    == pending(before, history, end)
      + if changed < end {
        cost_at(after, history, changed) - cost_at(before, history, changed)
      } else {
        0
      }

  decreases end

  if end > 0 { pending_after(before, after, history, changed, end - 1) }
}

proof fn step_keeps_account(
  tree: Tree,
  before: [List<Int>],
  after: [List<Int>],
  history: [State],
  node: Int,
  unavoidable: Int,
) {
  require 0 <= node < tree.size()
    and before.size == tree.size()
    and after.size == tree.size()
    and history.size == tree.size()
  require every other in 0..tree.size() {
    other == node or (node > 0 and other == tree.parents[node]) or before[other] == after[other]
  }

  require cost_at(after, history, node) + unavoidable == cost_at(before, history, node)
  require if node > 0 {
    cost_at(after, history, tree.parents[node])
      == cost_at(before, history, tree.parents[node])
        + min(after[node].get(history[tree.parents[node]]) else 0, 1)
  }

  claim unavoidable
      + pending(after, history, max(node, 1))
      - paid(tree, after, history, max(node, 1))
    == pending(before, history, node + 1) - paid(tree, before, history, node + 1)

  if node > 0 {
    pending_after(before, after, history, tree.parents[node], node)
  }
}

// The changes from `start` on are at least what was paid for them, and just that if every step is a
// best one.
proof fn changes_cover_paid(
  tree: Tree,
  column: Trait,
  counted: Tally,
  history: [State],
  start: Int,
) {
  require is_tally(tree, column, counted)
    and is_history(tree, column, history)
    and 1 <= start <= tree.size()

  spec later = changes(tree, history)
    - range_list(1, start).count(node => history[node] != history[tree.parents[node]])
  claim later >= paid(tree, counted.extra, history, start)
  claim (later == paid(tree, counted.extra, history, start)) == every node in start..tree.size() {
    is_best_step(counted.extra[node], history[tree.parents[node]], history[node])
  }

  decreases tree.size() - start

  if start < tree.size() {
    changes_cover_paid(tree, column, counted, history, start + 1)
  }
}

pub proof fn waste_is_never_negative(
  tree: Tree,
  column: Trait,
  counted: Tally,
  history: List<State>,
) {
  require is_tally(tree, column, counted) and is_history(tree, column, history)
  claim changes(tree, history) >= counted.fewest
  claim (changes(tree, history) == counted.fewest) == is_thrifty(tree, counted.extra, history)

  changes_cover_paid(tree, column, counted, history, 1)
}

pub proof fn thrifty_is_history(tree: Tree, column: Trait, counted: Tally, history: List<State>) {
  require is_tally(tree, column, counted)
    and is_thrifty(tree, counted.extra, history)
    and history.size == tree.size()
  claim is_history(tree, column, history)
}

// Gives states to the nodes up to `end`, and wastes nothing on them.
pub spec fn carried_on(
  tree: Tree,
  column: Trait,
  counted: Tally,
  states: List<State>,
  end: Int,
) -> List<State> {
  require is_tally(tree, column, counted)
    and is_thrifty(tree, counted.extra, states)
    and states.size <= end <= tree.size()
  claim result.size == end and is_thrifty(tree, counted.extra, result)
  claim every node in 0..states.size { result[node] == states[node] }
  decreases end - states.size

  if states.size == end { return states }
  costs = counted.extra[states.size]
  inherited = states[tree.parents[states.size]]
  next = if costs[inherited] <= 1 { inherited } else { costs.find(0) else 0 }
  carried_on(tree, column, counted, states + [next], end)
}

pub proof fn shortest_is_thrifty(tree: Tree, column: Trait, counted: Tally, history: List<State>) {
  require is_tally(tree, column, counted)
  claim is_shortest(tree, column, history)
    == (history.size == tree.size() and is_thrifty(tree, counted.extra, history))
  claim if is_shortest(tree, column, history) { changes(tree, history) == counted.fewest }

  best = carried_on(tree, column, counted, [counted.extra[0].find(0) else 0], tree.size())
  thrifty_is_history(tree, column, counted, best)
  prove every other: List<State> {
    if is_history(tree, column, other) {
      changes(tree, other) >= counted.fewest
        and (changes(tree, other) == counted.fewest) == is_thrifty(tree, counted.extra, other)
    }
  } by {
    waste_is_never_negative(tree, column, counted, other)
  }
}

pub proof fn tally_is_minimum(tree: Tree, column: Trait, counted: Tally) {
  require is_tally(tree, column, counted)
  claim is_minimum(tree, column, counted.fewest)

  best = carried_on(tree, column, counted, [counted.extra[0].find(0) else 0], tree.size())
  shortest_is_thrifty(tree, column, counted, best)
}

proof fn inheriting_saves_a_change(
  tree: Tree,
  before: [State],
  after: [State],
  tip: Size,
  end: Int,
) {
  require before.size == tree.size()
    and after.size == tree.size()
    and 0 < tip < tree.size()
    and 1 <= end <= tree.size()
  require every node in 1..tree.size() { tree.parents[node] != tip }
  require every node in 0..tree.size() { node == tip or after[node] == before[node] }
  require after[tip] == before[tree.parents[tip]]
  claim range_list(1, end).count(node => before[node] != before[tree.parents[node]])
    == range_list(1, end).count(node => after[node] != after[tree.parents[node]])
      + if tip < end and before[tip] != after[tip] { 1 } else { 0 }
  decreases end

  if end > 1 { inheriting_saves_a_change(tree, before, after, tip, end - 1) }
}

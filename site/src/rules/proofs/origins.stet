// Why the least and the most origins are exact.
//
// A shortest history's score is the root's best for its state, less what it gives up on each
// branch. It never gives up less than 0, and some history gives up nothing anywhere.
part of origins

spec fn is_best_score(tree: Tree, column: Trait, target: State, points: Int, score: Int) -> Bool {
  (any history: List<State> {
    is_shortest(tree, column, history) and points * gains(tree, history, target) == score
  })
    and every history: List<State> {
      if is_shortest(tree, column, history) { points * gains(tree, history, target) <= score }
    }
}

spec fn are_best_scores(
  tree: Tree,
  column: Trait,
  counted: Tally,
  target: State,
  points: Int,
  scores: [Int],
) -> Bool {
  require parsimony.has_shape(tree, column, counted.extra)

  scores.size == column.states.size
    and (every root in 0..scores.size {
      counted.extra[0][root] != 0 or any history: List<State> {
        is_shortest(tree, column, history)
          and history[0] == root
          and points * gains(tree, history, target) == scores[root]
      }
    })
    and every history: List<State> {
      if is_shortest(tree, column, history) {
        counted.extra[0][history[0]] == 0
          and points * gains(tree, history, target) <= scores[history[0]]
      }
    }
}

spec fn step_score(
  below: [Int],
  inherited: State,
  state: State,
  target: State,
  points: Int,
) -> Int {
  (below.get(state) else 0) + if state == target and state != inherited { points } else { 0 }
}

spec fn is_best_after(
  extra: [Int],
  below: [Int],
  inherited: State,
  target: State,
  points: Int,
  best: Int,
) -> Bool {
  require inherited < extra.size

  (any state in 0..extra.size {
    parsimony.is_best_step(extra, inherited, state)
      and step_score(below, inherited, state, target, points) == best
  })
    and every state in 0..extra.size {
      if parsimony.is_best_step(extra, inherited, state) {
        step_score(below, inherited, state, target, points) <= best
      }
    }
}

spec fn is_added(before: [List<Int>], after: [List<Int>], at: Int, added: [Int]) -> Bool {
  0 <= at < before.size
    and after.size == before.size
    and before[at].size == added.size
    and after[at].size == added.size
    and (every other in 0..after.size { other == at or after[other] == before[other] })
    and every state in 0..added.size { after[at][state] == before[at][state] + added[state] }
}

// What the nodes from `start` on pass up to their parents' states, less their own scores.
spec fn passed_up(
  tree: Tree,
  below: [List<Int>],
  through: [List<Int>],
  history: [State],
  start: Int,
) -> Int {
  decreases tree.size() - start

  if not 0 < start < min(tree.size(), min(through.size, history.size)) { return 0 }
  (through[start].get(history[tree.parents[start]]) else 0)
    - parsimony.cost_at(below, history, start)
    + passed_up(tree, below, through, history, start + 1)
}

// The nodes from `start` on are done. `through` has the best score of each one's branch and all
// below it, for each state of its parent.
spec fn is_scored_from(
  tree: Tree,
  column: Trait,
  counted: Tally,
  target: State,
  points: Int,
  below: [List<Int>],
  through: [List<Int>],
  start: Int,
) -> Bool {
  1 <= start <= tree.size()
    and parsimony.has_shape(tree, column, counted.extra)
    and parsimony.has_shape(tree, column, below)
    and parsimony.has_shape(tree, column, through)
    and (every node in start..tree.size() {
      every inherited in 0..column.states.size {
        is_best_after(
          counted.extra[node],
          below[node],
          inherited,
          target,
          points,
          through[node][inherited],
        )
      }
    })
    and every history: List<State> {
      if is_history(tree, column, history) {
        parsimony.pending(below, history, start) == passed_up(tree, below, through, history, start)
      }
    }
}

proof fn step_keeps_score(
  tree: Tree,
  column: Trait,
  counted: Tally,
  target: State,
  points: Int,
  before: [List<Int>],
  after: [List<Int>],
  through: [List<Int>],
  node: Int,
  best: List<Int>,
) {
  require node > 0
    and is_scored_from(tree, column, counted, target, points, before, through, node + 1)
  require best.size == column.states.size and is_added(before, after, tree.parents[node], best)
  require every inherited in 0..column.states.size {
    is_best_after(counted.extra[node], before[node], inherited, target, points, best[inherited])
  }

  claim is_scored_from(
    tree,
    column,
    counted,
    target,
    points,
    after,
    through.with_item_at(node, best),
    node,
  )

  next = through.with_item_at(node, best)
  prove every history: List<State> {
    if is_history(tree, column, history) {
      parsimony.pending(after, history, node) == passed_up(tree, after, next, history, node)
    }
  } by {
    parsimony.pending_after(before, after, history, tree.parents[node], node)
    passed_up_is_kept(tree, before, after, through, next, history, node + 1)
  }
}

proof fn passed_up_is_kept(
  tree: Tree,
  before: [List<Int>],
  after: [List<Int>],
  through: [List<Int>],
  next: [List<Int>],
  history: [State],
  start: Int,
) {
  require start > 0
    and before.size == tree.size()
    and after.size == tree.size()
    and through.size == tree.size()
    and next.size == tree.size()
  require every node in start..tree.size() {
    after[node] == before[node] and next[node] == through[node]
  }

  claim passed_up(tree, after, next, history, start)
    == passed_up(tree, before, through, history, start)
  decreases tree.size() - start

  if start < tree.size() {
    passed_up_is_kept(tree, before, after, through, next, history, start + 1)
  }
}

// The history scores all that it can on the branch to this node.
spec fn gives_up_nothing(
  tree: Tree,
  target: State,
  points: Int,
  below: [List<Int>],
  through: [List<Int>],
  history: [State],
  node: Int,
) -> Bool {
  require 0 < node < history.size <= tree.size()
    and below.size == tree.size()
    and through.size == tree.size()

  inherited = history[tree.parents[node]]
  through[node].get(inherited) == step_score(below[node], inherited, history[node], target, points)
}

proof fn gains_are_covered(
  tree: Tree,
  column: Trait,
  counted: Tally,
  target: State,
  points: Int,
  below: [List<Int>],
  through: [List<Int>],
  history: [State],
  start: Int,
) {
  require is_scored_from(tree, column, counted, target, points, below, through, 1)
    and (points == 1 or points == -1)
  require history.size == tree.size()
    and parsimony.is_thrifty(tree, counted.extra, history)
    and 1 <= start <= tree.size()

  spec later = gains(tree, history, target) - range_list(1, start)
    .count(node => history[node] == target and history[tree.parents[node]] != target)
  claim points * later <= passed_up(tree, below, through, history, start)
  claim if every node in start..tree.size() {
    gives_up_nothing(tree, target, points, below, through, history, node)
  } {
    points * later == passed_up(tree, below, through, history, start)
  }

  decreases tree.size() - start

  if start < tree.size() {
    gains_are_covered(tree, column, counted, target, points, below, through, history, start + 1)
  }
}

// States for the nodes up to `end`, which waste no change and give up no score.
spec fn highest_scoring(
  tree: Tree,
  column: Trait,
  counted: Tally,
  target: State,
  points: Int,
  below: [List<Int>],
  through: [List<Int>],
  root: State,
  end: Int,
) -> List<State> {
  require is_scored_from(tree, column, counted, target, points, below, through, 1)
  require root < column.states.size and counted.extra[0][root] == 0 and 1 <= end <= tree.size()
  claim result.size == end
    and result[0] == root
    and parsimony.is_thrifty(tree, counted.extra, result)
  claim every node in 1..end {
    gives_up_nothing(tree, target, points, below, through, result, node)
  }

  decreases end

  if end == 1 { return [root] }
  node = end - 1
  start = highest_scoring(tree, column, counted, target, points, below, through, root, node)
  inherited = start[tree.parents[node]]
  prove is_best_after(
    counted.extra[node],
    below[node],
    inherited,
    target,
    points,
    through[node][inherited],
  )
  next = range_list(0, column.states.size).first_where(
    state => parsimony.is_best_step(counted.extra[node], inherited, state)
      and step_score(below[node], inherited, state, target, points) == through[node][inherited]
  )
  start + [State(next else 0)]
}

proof fn root_has_best_scores(
  tree: Tree,
  column: Trait,
  counted: Tally,
  target: State,
  points: Int,
  below: [List<Int>],
  through: [List<Int>],
) {
  require parsimony.is_tally(tree, column, counted) and (points == 1 or points == -1)
  require is_scored_from(tree, column, counted, target, points, below, through, 1)
  claim are_best_scores(tree, column, counted, target, points, below[0])

  prove every history: List<State> {
    if is_shortest(tree, column, history) {
      counted.extra[0][history[0]] == 0
        and points * gains(tree, history, target) <= below[0][history[0]]
    }
  } by {
    parsimony.shortest_is_thrifty(tree, column, counted, history)
    gains_are_covered(tree, column, counted, target, points, below, through, history, 1)
  }

  prove every root in 0..column.states.size {
    if counted.extra[0][root] == 0 {
      any history: List<State> {
        is_shortest(tree, column, history)
          and history[0] == root
          and points * gains(tree, history, target) == below[0][root]
      }
    }
  } by {
    best = highest_scoring(tree, column, counted, target, points, below, through, root, tree.size())
    parsimony.shortest_is_thrifty(tree, column, counted, best)
    gains_are_covered(tree, column, counted, target, points, below, through, best, 1)
  }
}

proof fn missing_state_never_arises(tree: Tree, column: Trait, state: State) {
  require state >= column.states.size
  claim not may_have_arisen_twice(tree, column, state)
}

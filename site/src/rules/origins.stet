// How often each state of a trait arose, over all of its shortest histories.
import ./histories { options_after, root_options }
import ./parsimony { Tally }
import ./traits { State, Trait }
import ./trees { Tree }

// The least and the most branches on which a shortest history changes to a state.
pub data Origins { state: State, least: Int, most: Int }

// What a trait says about the tree.
// - `constant`: no two species are known to differ.
// - `fits`: each state appears just once.
// - `convergent`: these states arose twice or more in every shortest history.
// - `reversed`: no state arose twice, but in every history a lineage returned to the root's state.
// - `unclear`: each of these states arose twice or more in some histories, but not in all.
pub type Verdict = constant | fits | convergent(List<Origins>) | reversed | unclear(List<Origins>)

// `floor` is what the trait would need on a tree that suited it perfectly.
pub data Finding { changes: Int, floor: Int }

pub fn Finding.extra(self) -> Int { @changes - @floor }

pub fn examine(tree: Tree, column: Trait) -> Finding {
  claim parsimony.is_minimum(tree, column, result.changes)

  changes = parsimony.fewest_changes(tree, column)
  seen = Set.of(tree.species().filter_map(species => column.state_of(species)))
  Finding { changes, floor: max(seen.size - 1, 0) }
}

// This takes many times longer than the count, so it's only asked of the traits that are in view.
pub fn verdict_on(tree: Tree, column: Trait) -> Verdict {
  finding = examine(tree, column)
  if finding.changes == 0 { return :constant }
  if finding.extra() == 0 { :fits } else { repeats(tree, column) }
}

fn repeats(tree: Tree, column: Trait) -> Verdict {
  counted = parsimony.tally(tree, column)
  all = List.filled_by(column.states.size, state => origins_of(tree, counted, state))
  certain = all.filter(origins => origins.least >= 2)
  if not certain.is_empty() { return :convergent(certain) }
  possible = all.filter(origins => origins.most >= 2)
  if possible.is_empty() { :reversed } else { :unclear(possible) }
}

fn origins_of(tree: Tree, counted: Tally, target: State) -> Origins {
  Origins {
    state: target,
    least: -best_score(tree, counted, target, -1),
    most: best_score(tree, counted, target, 1),
  }
}

// The highest score of any shortest history, if each change to `target` scores `points`.
fn best_score(tree: Tree, counted: Tally, target: State, points: Int) -> Int {
  var below = counted.extra.map(row => List.filled(row.size, 0))
  for node in reverse 1..tree.size() {
    for inherited in 0..below[node].size {
      scores = options_after(counted.extra[node], inherited).map(
        state => below[node][state]
          + if state == target and state != inherited { points } else { 0 }
      )
      below[tree.parents[node]][inherited] += scores.max() else panic("a node has a best state")
    }
  }

  root_options(counted.extra[0]).map(state => below[0][state]).max()
    else panic("the root has a best state")
}

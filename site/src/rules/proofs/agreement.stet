// Why some tree fits two traits that have no knot.
//
// With no knot, some species is loose: one of its cells is unknown, or its combination isn't tied.
// Build a tree for the others, and graft the loose one beside a tip that has each of its states,
// apart from any that's new to the tree.
part of conflicts

// A tree with a history of each trait.
data Fitting { tree: Tree, first: List<State>, second: List<State> }

spec fn are_narrow(first: Trait, second: Trait) -> Bool {
  not first.has_cell_of_several() and not second.has_cell_of_several()
}

// The history repeats no state, and each ancestor has the state of its first child.
spec fn is_tidy(tree: Tree, column: Trait, history: [State]) -> Bool {
  is_history(tree, column, history)
    and gains_only_new(tree, history, tree.size())
    and every node in 1..tree.size() {
      tree.nodes[node - 1].species is not none or history[node - 1] == history[node]
    }
}

spec fn is_fitting(fitting: Fitting, species: [Text], first: Trait, second: Trait) -> Bool {
  fitting.tree.size() == 2 * species.size - 1
    and is_permutation(fitting.tree.species(), species)
    and is_tidy(fitting.tree, first, fitting.first)
    and is_tidy(fitting.tree, second, fitting.second)
}

// A species with this cell can be grafted beside the node without repeating a state.
spec fn suits(history: [State], cell: State?, node: Int) -> Bool {
  0 <= node < history.size
    and if cell is some(state) { history[node] == state or not history.has(state) }
}

spec fn is_known(first: Trait, second: Trait, name: Text) -> Bool {
  first.state_of(name) is not none and second.state_of(name) is not none
}

spec fn are_known(species: [Text], first: Trait, second: Trait) -> Bool {
  every name in species { is_known(first, second, name) }
}

spec fn combination_of(first: Trait, second: Trait, name: Text) -> Combination {
  Combination { first: first.state_of(name) else 0, second: second.state_of(name) else 0 }
}

spec fn is_loose(species: [Text], first: Trait, second: Trait, name: Text) -> Bool {
  not is_known(first, second, name)
    or (are_known(species, first, second)
      and ((every other in species {
        first.state_of(other) != first.state_of(name)
          or second.state_of(other) == second.state_of(name)
      })
        or every other in species {
          second.state_of(other) != second.state_of(name)
            or first.state_of(other) == first.state_of(name)
        }))
}

spec fn loose_one(species: [Text], first: Trait, second: Trait) -> Int {
  opaque

  require 0 < species.size <= 1_000_000 and has_no_knot(species, first, second)
  claim 0 <= result < species.size and is_loose(species, first, second, species[result])

  if species.find_where(name => not is_known(first, second, name)) is some(at) { return at }

  all = species.map(name => combination_of(first, second, name))
  prove every one in all { is_witnessed(species, first, second, one) }
  prove not is_knot(species, first, second, all)
  at = all.find_where(one => not is_tied(one, all)) else 0
  prove not is_tied(all[at], all)
  prove every name in species { all.has(combination_of(first, second, name)) }
  at
}

// The first tip from this node on, which has the same states.
spec fn tip_below(fitting: Fitting, first: Trait, second: Trait, node: Int) -> Int {
  require is_tidy(fitting.tree, first, fitting.first)
    and is_tidy(fitting.tree, second, fitting.second)
    and 0 <= node < fitting.tree.size()
  claim 0 <= result < fitting.tree.size() and fitting.tree.nodes[result].species is not none
  claim fitting.first[result] == fitting.first[node]
    and fitting.second[result] == fitting.second[node]
  decreases fitting.tree.size() - node

  if fitting.tree.nodes[node].species is not none { return node }
  prove trees.is_fork(fitting.tree.nodes, node)
  tip_below(fitting, first, second, node + 1)
}

spec fn place_for(
  fitting: Fitting,
  species: [Text],
  first: Trait,
  second: Trait,
  name: Text,
) -> Int {
  opaque

  require is_fitting(fitting, species, first, second) and is_loose(species, first, second, name)
  require are_narrow(first, second)
  claim suits(fitting.first, first.state_of(name), result)
    and suits(fitting.second, second.state_of(name), result)
  claim fitting.tree.nodes[result].species is not none

  by_first = fitting.first.find_where(state => first.state_of(name) == state)
  by_second = fitting.second.find_where(state => second.state_of(name) == state)
  one = tip_below(fitting, first, second, by_first else by_second else 0)
  other = tip_below(fitting, first, second, by_second else by_first else 0)
  permutation_has_same_items(fitting.tree.species(), species)
  prove fitting.tree.nodes[one].species is some(beside)
    and fitting.tree.species().has(beside)
    and species.has(beside)
  prove fitting.tree.nodes[other].species is some(beside)
    and fitting.tree.species().has(beside)
    and species.has(beside)
  if suits(fitting.second, second.state_of(name), one) { one } else { other }
}

spec fn grafted_history(
  tree: Tree,
  after: Tree,
  column: Trait,
  history: [State],
  tip: Int,
  name: Text,
) -> List<State> {
  opaque

  require is_tidy(tree, column, history) and suits(history, column.state_of(name), tip)
  require not column.has_cell_of_several()
  require trees.is_grafted(tree, tip, name, after.nodes, after.parents)
  claim is_tidy(after, column, result)

  state = column.state_of(name) else history[tip]
  longer = range_list(0, after.size())
    .map(at => if at == tip + 2 { state } else { history[trees.before_graft(tip, at)] })
  prove is_history(after, column, longer)
  prove gains_only_new(after, longer, after.size())
  longer
}

spec fn can_be_fitted(species: [Text], first: Trait, second: Trait) -> Bool {
  any fitting: Fitting { is_fitting(fitting, species, first, second) }
}

proof fn one_species_fits(only: Text, first: Trait, second: Trait) {
  require are_narrow(first, second)
  claim can_be_fitted([only], first, second)

  alone = combination_of(first, second, only)
  fitting = Fitting { tree: trees.lone_tip(only), first: [alone.first], second: [alone.second] }
  prove is_fitting(fitting, [only], first, second)
}

proof fn one_more_fits(
  smaller: Fitting,
  others: [Text],
  name: Text,
  species: [Text],
  first: Trait,
  second: Trait,
) {
  require others.size < 1_000_000 and is_permutation(others + [name], species)
  require is_fitting(smaller, others, first, second) and is_loose(others, first, second, name)
  require are_narrow(first, second)
  claim can_be_fitted(species, first, second)

  tip = place_for(smaller, others, first, second, name)
  tree = trees.grafted(smaller.tree, tip, name)
  prove is_permutation(tree.species(), species)
  fitting = Fitting {
    tree,
    first: grafted_history(smaller.tree, tree, first, smaller.first, tip, name),
    second: grafted_history(smaller.tree, tree, second, smaller.second, tip, name),
  }

  prove is_fitting(fitting, species, first, second)
}

proof fn all_fit(species: [Text], first: Trait, second: Trait) {
  require 0 < species.size <= 1_000_000 and has_no_knot(species, first, second)
  require are_narrow(first, second)
  claim can_be_fitted(species, first, second)
  decreases species.size

  if species.size == 1 {
    one_species_fits(species[0], first, second)
    return
  }

  loose = loose_one(species, first, second)
  (name, others) = (species[loose], species.without(loose))

  // Leaving a species out can't make a knot.
  prove has_no_knot(others, first, second)
  all_fit(others, first, second)
  prove every smaller: Fitting {
    if is_fitting(smaller, others, first, second) { can_be_fitted(species, first, second) }
  } by {
    one_more_fits(smaller, others, name, species, first, second)
  }
}

proof fn a_tree_fits_without_a_knot(species: [Text], first: Trait, second: Trait) {
  require 0 < species.size <= 1_000_000 and has_no_knot(species, first, second)
  require are_narrow(first, second)
  claim can_agree(species, first, second)

  all_fit(species, first, second)
  prove every fitting: Fitting {
    if is_fitting(fitting, species, first, second) {
      can_be_unrepeated(fitting.tree, first) and can_be_unrepeated(fitting.tree, second)
    }
  } by {
    unrepeated_gains_only_new(fitting.tree, fitting.first)
    unrepeated_gains_only_new(fitting.tree, fitting.second)  // The same goes for the second trait.
  }
}

proof fn narrowed_traits_agree(species: [Text], first: Trait, second: Trait) {
  require 0 < species.size <= 1_000_000 and has_no_knot(species, first, second)
  claim can_agree_narrowed(species, first, second)

  prove every one: Trait {
    every other: Trait {
      if is_narrowed(first, one) and is_narrowed(second, other) { can_agree(species, one, other) }
    }
  } by {
    if is_narrowed(first, one) and is_narrowed(second, other) {
      // A knot goes only by cells of one state, so the narrowed traits have none either.
      a_tree_fits_without_a_knot(species, one, other)
    }
  }
}

// How the page puts the rules' answers into words.
import ./rules/traits { State, Trait }
import ./rules/trees { Tree }

// Joins items as in "a, b or c".
pub fn listed(items: [Text], conjunction: Str) -> Text {
  if items.size < 2 { return items.join("") }
  "{items[..items.size - 1].join(", ")} {conjunction} {items[items.size - 1]}"
}

// Names a branch by the species at its tips.
pub fn branch_name(tree: Tree, node: Size) -> Text {
  species = tree.species_under(node)
  if species.size <= 3 { species.join(" + ") } else { "{species[0]} + {species.size - 1} more" }
}

pub fn node_name(tree: Tree, node: Size) -> Text {
  if node == 0 { return "The root" }
  tree.nodes[node].species else "Ancestor of {branch_name(tree, node)}"
}

pub fn state_name(column: Trait, state: State?) -> Text {
  column.states[state else return "unknown"]
}

pub fn either_state(column: Trait, states: [State]) -> Text {
  listed(states.map(state => column.states[state]), "or")
}

// The one character that stands for a state in the grid. That's its number, unless the states'
// names are single characters already, as DNA's are.
pub fn symbol(column: Trait, state: State?) -> Text {
  known = state else return "?"
  if column.states.all(name => name.char_count() == 1) { column.states[known] } else { "{known}" }
}

expect listed(["a"], "or") == "a"
expect listed(["a", "b", "c"], "or") == "a, b or c"

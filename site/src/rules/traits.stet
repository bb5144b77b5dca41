// A trait is one column of the grid.
import json { Json }

// The page has a color for each state, and more than this many are hard to tell apart.
pub const max_states = 8

// A state's position among its trait's states.
pub type State = Size

// `cells` has the state of each species, by name. A species that isn't there is unknown.
pub type Trait {
  pub name: Text,
  pub readonly states: List<Text>,
  pub readonly cells: Map<Text, State> = Map(),
}
  claim 2 <= @states.size <= max_states
  claim every _, state in @cells { state < @states.size }

pub Trait is Json

pub fn Trait.new(name: Str, states: [Text]) -> Trait {
  require 2 <= states.size <= max_states

  Trait { name, states }
}

pub fn Trait.state_of(self, species: Str) -> State? { @cells.get(species) }

// Sets one cell, or makes it unknown.
pub fn Trait.paint(edit self, species: Str, state: State?) {
  require (state else 0) < @states.size
  claim @state_of(species) == state and @states == old @states
  claim every other: Text { other == species or @state_of(other) == old @state_of(other) }

  if state is some(known) { @cells[species] = known } else { _ = @cells.swap_remove(species) }
}

// Gives each species the cell that it had under its former name, and forgets all the others.
pub fn Trait.carried_to(self, former_names: Map<Text, Text>) -> Trait {
  var carried = Trait(@name, @states)
  for species, former in former_names { carried.paint(species, @state_of(former)) }
  carried
}

// Whether a word in a table is a way to write "unknown", given all the words in its column.
pub fn means_unknown(word: Str, column: [Text]) -> Bool {
  match word.lower_ascii() {
    "" | "?" | "na" | "n/a" | "unknown" => true
    "-" => not column.has("+")
    "n" => column.any(other => is_base(other))
      and column.all(other => is_base(other) or other is "" | "?" | "-" | "n" | "N")
    else => false
  }
}

fn is_base(word: Str) -> Bool { word.upper_ascii() is "A" | "C" | "G" | "T" }

expect means_unknown("-", ["0", "1", "-"]) and not means_unknown("-", ["+", "-"])
expect means_unknown("N", ["A", "G", "N"]) and not means_unknown("N", ["Y", "N"])

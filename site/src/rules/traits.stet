// A trait is one column of the grid.
import ./state_sets { State, StateSet, max_states }

// `cells` has the states of each species, by name. Several mean "one of these", and a species that
// isn't there is unknown.
pub type Trait {
  pub name: Text,
  pub readonly states: List<Text>,
  pub readonly cells: Map<Text, StateSet> = Map(),
}
  claim 2 <= @states.size <= max_states
  claim every _, cell in @cells { not cell.is_empty() and cell.is_among(@states.size) }

pub fn Trait.new(name: Str, states: [Text]) -> Trait {
  require 2 <= states.size <= max_states

  Trait { name, states }
}

// An unknown cell is empty.
pub fn Trait.cell_of(self, species: Str) -> StateSet { @cells.get(species) else StateSet {} }

// This is none for a cell of several states, as well as for an unknown one.
pub fn Trait.state_of(self, species: Str) -> State? { @cell_of(species).only() }

pub fn Trait.has_cell_of_several(self) -> Bool { @cells.any((_, cell) => cell.is_several()) }

pub fn Trait.set_cell(edit self, species: Str, cell: StateSet) {
  require cell.is_among(@states.size)
  claim @cell_of(species) == cell and @states == old @states and @name == old @name
  claim every other: Text { other == species or @cell_of(other) == old @cell_of(other) }

  if cell.is_empty() { _ = @cells.swap_remove(species) } else { @cells[species] = cell }
}

// Gives a cell just one state, or makes it unknown.
pub fn Trait.paint(edit self, species: Str, state: State?) {
  require (state else 0) < @states.size
  claim @cell_of(species) == StateSet.just(state) and @states == old @states and @name == old @name
  claim every other: Text { other == species or @cell_of(other) == old @cell_of(other) }

  @set_cell(species, StateSet.just(state))
}

// Each species has the cell that it had under its former name, and all the others are unknown.
pub spec fn Trait.is_carried(self, former_names: Map<Text, Text>, after: Trait) -> Bool {
  after.name == @name and after.states == @states and every species: Text {
    after.cell_of(species)
      == if former_names.get(species) is some(former) { @cell_of(former) } else { StateSet {} }
  }
}

pub fn Trait.carried_to(self, former_names: Map<Text, Text>) -> Trait {
  claim @is_carried(former_names, result)

  var carried = Trait(@name, @states)
  for species, former in former_names {
    invariant every other: Text {
      carried.cell_of(other)
        == if former_names.get(other) is some(name) and not _rest.has(other) {
          @cell_of(name)
        } else {
          StateSet {}
        }
    }

    carried.set_cell(species, @cell_of(former))
  }

  carried
}

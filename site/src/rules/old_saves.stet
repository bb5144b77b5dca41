// The forms that earlier versions of the page saved a grid in, when a cell had just one state.
import json { Json }
import ./state_sets { State, max_states }

pub type TraitV1 { name: Text, states: List<Text>, cells: Map<Text, State> = Map() }
  claim 2 <= @states.size <= max_states
  claim every _, state in @cells { state < @states.size }

pub TraitV1 is Json

pub type PackedTraitV2 {
  pub readonly name: Text,
  pub readonly states: List<Text>,
  pub readonly cells: List<State?>,
}
  claim 2 <= @states.size <= max_states
  claim every cell in @cells { (cell else 0) < @states.size }

pub PackedTraitV2 is Json

pub type PackedGridV2 {
  pub readonly species: List<Text>,
  pub readonly columns: List<PackedTraitV2>,
}
  claim every column in @columns { column.cells.size == @species.size }

pub PackedGridV2 is Json

pub fn PackedGridV2.of(columns: [TraitV1]) -> PackedGridV2 {
  var seen = Set<Text>()
  for column in columns {
    for name, _ in column.cells { seen.add(name) }
  }

  species = seen.into_list()
  PackedGridV2 {
    species,
    columns: columns.map(column => PackedTraitV2 {
      name: column.name,
      states: column.states,
      cells: species.map(name => column.cells.get(name)),
    }),
  }
}

// The grid as it's saved, with each species' name just once. A browser gives a page about 5 MB,
// which a large grid would overfill if it had a name in every cell.
import json { Json }
import ./traits { State, Trait, max_states }

type PackedTrait { name: Text, states: List<Text>, cells: List<State?> }
  claim 2 <= @states.size <= max_states
  claim every cell in @cells { (cell else 0) < @states.size }

pub PackedTrait is Json

// Each column has a cell for each of `species`, in that order.
pub type PackedGrid { species: List<Text>, columns: List<PackedTrait> }
  claim every column in @columns { column.cells.size == @species.size }

pub PackedGrid is Json

pub fn pack(columns: [Trait]) -> PackedGrid {
  var seen = Set<Text>()
  for column in columns {
    for name, _ in column.cells { seen.add(name) }
  }

  species = seen.into_list()
  PackedGrid {
    species,
    columns: columns.map(column => PackedTrait {
      name: column.name,
      states: column.states,
      cells: species.map(name => column.state_of(name)),
    }),
  }
}

pub fn PackedGrid.unpacked(self) -> List<Trait> {
  @columns.map(packed => {
    var column = Trait(packed.name, packed.states)
    for row, name in @species { column.paint(name, packed.cells[row]) }
    column
  })
}

// The grid as it's saved, with each species' name just once. A browser gives a page about 5 MB,
// which a large grid would overfill if it had a name in every cell.
import json { Json }
import ./old_saves { PackedGridV2 }
import ./state_sets { StateSet, max_states }
import ./traits { Trait }

// JSON would write a list of bytes as base64.
type Bits = Int where 0 <= it < 256

// Each cell is the bits of its set of states.
type PackedTrait { name: Text, states: List<Text>, cells: List<Bits> }
  claim 2 <= @states.size <= max_states
  claim every cell in @cells { StateSet { bits: u8(cell) }.is_among(@states.size) }

pub PackedTrait is Json

// Each column has a cell for each of `species`, in that order.
pub type PackedGrid { species: List<Text>, columns: List<PackedTrait> }
  claim every column in @columns { column.cells.size == @species.size }

pub PackedGrid is Json

pub fn pack(columns: [Trait]) -> PackedGrid {
  var seen = Set<Text>()
  for column in columns {
    for name, _ in column.cells { seen.add(name) }
  }

  species = seen.into_list()
  PackedGrid {
    species,
    columns: columns.map(column => PackedTrait {
      name: column.name,
      states: column.states,
      cells: species.map(name => Bits(column.cell_of(name).bits)),
    }),
  }
}

pub fn PackedGrid.upgraded(grid: PackedGridV2) -> PackedGrid {
  claim never panics
  claim result.species == grid.species and result.columns.size == grid.columns.size

  // Each trait is as it was, and each cell has just the state that it had.
  claim every position, before in grid.columns {
    after = result.columns[position]
    after.name == before.name
      and after.states == before.states
      and every row, state in before.cells { after.cells[row] == StateSet.just(state).bits }
  }

  PackedGrid {
    species: grid.species,
    columns: grid.columns.map(column => PackedTrait {
      name: column.name,
      states: column.states,
      cells: column.cells.map(state => Bits(StateSet.just(state).bits)),
    }),
  }
}

pub fn PackedGrid.unpacked(self) -> List<Trait> {
  @columns.map(packed => {
    var column = Trait(packed.name, packed.states)
    for row, name in @species {
      column.set_cell(name, StateSet { bits: u8(packed.cells[row]) })
    }

    column
  })
}

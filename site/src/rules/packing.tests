import ./helpers { AnyCell, species_name, trait_of, trait_with }
import ./old_saves { TraitV1 }

test "a saved grid reads back as it was" (grid: List<[AnyCell; 5]>) {
  var columns = grid.map(cells => trait_with(cells))
  for position, edit column in columns { column.name = "Trait {position}" }
  expect json.decode<PackedGrid>(json.encode(pack(columns))).unpacked() == columns
}

test "a saved grid is refused if its cells don't match its species and states" {
  for (cells, is_read) in [
    ("[2,0]", true), ("[3,1]", true), ("[2]", false), ("[2,1,1]", false), ("[4,1]", false),
    ("[256,1]", false),
  ] {
    text = `{"species":["A","B"],"columns":[{"name":"x","states":["a","b"],"cells":` + cells + "}]}"
    expect (json.try_decode<PackedGrid>(text) is not none) == is_read
  }
}

test "a grid in either earlier form opens with the same cells" (numbers: [u8?; 5]) {
  states = numbers.map(number => number.map(known => known % 8))
  column =
    trait_of(states.map(state => state.map(known => "{known}") else "?").join(""), state_count: 8)
  start = `{"name":"Trait","states":` + json.encode(column.states) + `,"cells":`
  species = List.filled_by(5, number => species_name(number))
  var by_name = Map<Text, u8>()
  for row, state in states {
    if state is some(known) { by_name[species[row]] = known }
  }

  first = json.decode<TraitV1>(start + json.encode(by_name) + "}")
  second = json.decode<PackedGridV2>(
    `{"species":` + json.encode(species) + `,"columns":[` + start + json.encode(states) + "}]}"
  )
  for grid in [PackedGridV2.of([first]), second] {
    expect PackedGrid.upgraded(grid).unpacked() == [column]
  }
}

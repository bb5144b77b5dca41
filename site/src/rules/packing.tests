import ./helpers { Cell, spelled, trait_of }

test "a saved grid reads back as it was" (grid: List<[Cell; 5]>) {
  var columns = grid.map(cells => trait_of(spelled(cells), state_count: 3))
  for position, edit column in columns { column.name = "Trait {position}" }
  expect json.decode<PackedGrid>(json.encode(pack(columns))).unpacked() == columns
}

test "a saved grid is refused if its cells don't match its species and states" {
  for (cells, is_read) in [
    ("[1,null]", true), ("[1]", false), ("[1,0,0]", false), ("[2,0]", false),
  ] {
    text = `{"species":["A","B"],"columns":[{"name":"x","states":["a","b"],"cells":` + cells + "}]}"
    expect (json.try_decode<PackedGrid>(text) is not none) == is_read
  }
}

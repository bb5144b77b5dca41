// Why a swap keeps every species. It cuts the outline into five parts, and two of them trade
// places.
part of swaps

proof fn same_species(moved: [Node], original: [Node]) {
  require moved.size == original.size
  require every at in 0..moved.size { moved[at].species == original[at].species }
  claim species_in(moved) == species_in(original)
  decreases moved.size

  if moved.size > 0 {
    same_species(moved[..moved.size - 1], original[..moved.size - 1])
  }
}

proof fn species_of_parts(a: [Node], b: [Node], c: [Node], d: [Node], e: [Node]) {
  require (a + b + c + d + e).size <= Size.max_items()
  claim species_in(a + b + c + d + e)
    == species_in(a) + species_in(b) + species_in(c) + species_in(d) + species_in(e)
}

proof fn trading_places(a: [Text], b: [Text], c: [Text], d: [Text], e: [Text]) {
  claim is_permutation(a + d + c + b + e, a + b + c + d + e)
}

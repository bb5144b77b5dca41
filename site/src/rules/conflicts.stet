// Finds pairs of traits that disagree about the tree.
//
// Two traits disagree if there's no tree at all on which each of their states appears just once.
// For two states each, that's when all four combinations are seen. In general it's when the
// combinations form a loop, each sharing a state with the next (Estabrook and McMorris, 1977).
// A species counts only if each of its two cells has just one state.
import ./origins { can_be_unrepeated, is_unrepeated }
import ./parsimony { is_history, observed }
import ./state_sets { State, max_states }
import ./traits { Trait }
import ./trees { Tree }

part proofs/conflicts
part proofs/agreement

// A state of the first trait and a state of the second.
pub data Combination { first: State, second: State }

// `first` and `second` are the traits' positions in the grid, and `knot` is the evidence.
pub data Conflict { first: Size, second: Size, knot: List<Combination> }

pub fn Conflict.involves(self, column: Size) -> Bool { @first == column or @second == column }

// On some tree of just these species, neither trait has to repeat a state.
pub spec fn can_agree(species: [Text], first: Trait, second: Trait) -> Bool {
  opaque

  any tree: Tree {
    is_permutation(tree.species(), species)
      and can_be_unrepeated(tree, first)
      and can_be_unrepeated(tree, second)
  }
}

// `narrowed` has the trait's cells of one state, and is unknown in all the others.
pub spec fn is_narrowed(column: Trait, narrowed: Trait) -> Bool {
  not narrowed.has_cell_of_several()
    and every name: Text { narrowed.state_of(name) == column.state_of(name) }
}

// The traits can agree if their cells of several states are left out.
pub spec fn can_agree_narrowed(species: [Text], first: Trait, second: Trait) -> Bool {
  opaque

  every one: Trait {
    every other: Trait {
      if is_narrowed(first, one) and is_narrowed(second, other) { can_agree(species, one, other) }
    }
  }
}

pub spec fn is_witnessed(species: [Text], first: Trait, second: Trait, one: Combination) -> Bool {
  any name in species {
    first.state_of(name) == one.first and second.state_of(name) == one.second
  }
}

// Each combination occurs, and each of its states is also in another of them.
pub spec fn is_knot(species: [Text], first: Trait, second: Trait, knot: [Combination]) -> Bool {
  knot.size > 0 and every one in knot {
    is_witnessed(species, first, second, one) and is_tied(one, knot)
  }
}

pub spec fn is_listed(found: [Conflict], first: Int, second: Int) -> Bool {
  any conflict in found { conflict.first == first and conflict.second == second }
}

pub fn find_all(species: [Text], columns: [Trait]) -> List<Conflict> {
  // No tree fits both traits of a pair that's listed, and the pair's evidence is in the grid.
  claim every conflict in result {
    conflict.first < conflict.second < columns.size
      and is_knot(species, columns[conflict.first], columns[conflict.second], conflict.knot)
      and not can_agree(species, columns[conflict.first], columns[conflict.second])
  }

  // For any other pair, some tree fits their cells of one state. The limit only keeps that tree
  // small enough to exist.
  claim if 0 < species.size <= 1_000_000 {
    every first in 0..columns.size {
      every second in first + 1..columns.size {
        is_listed(result, first, second)
          or can_agree_narrowed(species, columns[first], columns[second])
      }
    }
  }

  cells = columns.map(column => species.map(name => column.state_of(name)))
  var found = List<Conflict>()
  for first in 0..columns.size {
    invariant every one in 0..first {
      every other in one + 1..columns.size {
        is_listed(found, one, other) or has_no_knot(species, columns[one], columns[other])
      }
    }

    for second in first + 1..columns.size {
      invariant are_evident(species, columns, found)
      invariant every other in first + 1..second {
        is_listed(found, first, other) or has_no_knot(species, columns[first], columns[other])
      }

      seen = combinations(cells[first], cells[second])
      prove every one: Combination {
        seen.has(one) == is_witnessed(species, columns[first], columns[second], one)
      }

      knot = knot_in(seen)
      if not knot.is_empty() { found.push(Conflict { first, second, knot }) }
    }
  }

  prove every conflict in found {
    not can_agree(species, columns[conflict.first], columns[conflict.second])
  } by {
    no_tree_fits_a_knot(species, columns[conflict.first], columns[conflict.second], conflict.knot)
  }

  prove every first in columns {
    every second in columns {
      if 0 < species.size <= 1_000_000 and has_no_knot(species, first, second) {
        can_agree_narrowed(species, first, second)
      }
    }
  } by {
    if 0 < species.size <= 1_000_000 and has_no_knot(species, first, second) {
      narrowed_traits_agree(species, first, second)
    }
  }

  found
}

// The combinations that occur, in order and once each.
fn combinations(first_cells: [State?], second_cells: [State?]) -> List<Combination> {
  proved require first_cells.size == second_cells.size and every row in 0..first_cells.size {
    (first_cells[row] else 0) < max_states and (second_cells[row] else 0) < max_states
  }

  claim every one: Combination {
    result.has(one) == occurs(first_cells, second_cells, one, first_cells.size)
  }

  var is_seen = [false; max_states * max_states]
  for row, cell in first_cells {
    invariant every code in 0..is_seen.size {
      is_seen[code] == occurs(first_cells, second_cells, decoded(code), row)
    }

    if cell is some(first) and second_cells[row] is some(second) {
      is_seen[first * max_states + second] = true
    }
  }

  var seen = List<Combination>()
  for code in 0..is_seen.size {
    invariant every one: Combination {
      seen.has(one)
        == (one.first < max_states
          and one.second < max_states
          and one.first * max_states + one.second < code
          and is_seen[one.first * max_states + one.second])
    }

    if is_seen[code] { seen.push(decoded(code)) }
  }

  seen
}

fn decoded(code: Size) -> Combination {
  Combination { first: code / max_states, second: code % max_states }
}

// Each of the combination's two states is also seen with another partner.
fn is_tied(one: Combination, all: [Combination]) -> Bool {
  all.any(other => other.first == one.first and other.second != one.second)
    and all.any(other => other.second == one.second and other.first != one.first)
}

// Cuts off loose ends until none is left. Anything that remains has a loop in it.
fn knot_in(seen: [Combination]) -> List<Combination> {
  claim every one in result { seen.has(one) and is_tied(one, result) }

  // No loop is ever cut.
  claim every ring: List<Combination> {
    if every one in ring { seen.has(one) and is_tied(one, ring) } {
      every one in ring { result.has(one) }
    }
  }

  var left: List<Combination> = seen
  while left.find_where(one => not is_tied(one, left)) is some(loose) {
    invariant every ring: List<Combination> {
      if every one in ring { seen.has(one) and is_tied(one, ring) } {
        every one in ring { left.has(one) }
      }
    }

    _ = left.remove(loose)
  }

  left
}

// The species that have a combination.
pub fn witnesses(species: [Text], first: Trait, second: Trait, shared: Combination) -> List<Text> {
  claim every name: Text {
    result.has(name)
      == (species.has(name)
        and first.state_of(name) == shared.first
        and second.state_of(name) == shared.second)
  }

  species.filter(
    name => first.state_of(name) == shared.first and second.state_of(name) == shared.second
  )
}

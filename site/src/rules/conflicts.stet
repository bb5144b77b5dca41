// Finds pairs of traits that disagree about the tree.
//
// Two traits disagree if there's no tree at all on which each of their states appears just once.
// For two states each, that's when all four combinations are seen. In general it's when the
// combinations form a loop, each sharing a state with the next (Estabrook and McMorris, 1977).
// A species counts only if both of its cells are known.
import ./traits { State, Trait, max_states }

// A state of the first trait and a state of the second.
pub data Combination { first: State, second: State }

// `first` and `second` are the traits' positions in the grid, and `knot` is the evidence.
pub data Conflict { first: Size, second: Size, knot: List<Combination> }

pub fn Conflict.involves(self, column: Size) -> Bool { @first == column or @second == column }

pub fn find_all(species: [Text], columns: [Trait]) -> List<Conflict> {
  cells = columns.map(column => species.map(name => column.state_of(name)))
  var found = List<Conflict>()
  for first in 0..columns.size {
    for second in first + 1..columns.size {
      knot = knot_in(combinations(cells[first], cells[second]))
      if not knot.is_empty() { found.push(Conflict { first, second, knot }) }
    }
  }

  found
}

// The combinations that occur, in order and once each.
fn combinations(first_cells: [State?], second_cells: [State?]) -> List<Combination> {
  var is_seen = [false; max_states * max_states]
  for row, cell in first_cells {
    if cell is some(first) and second_cells[row] is some(second) {
      is_seen[first * max_states + second] = true
    }
  }

  var seen = List<Combination>()
  for code in 0..is_seen.size {
    if is_seen[code] {
      seen.push(Combination { first: code / max_states, second: code % max_states })
    }
  }

  seen
}

// Each of the combination's two states is also seen with another partner.
fn is_tied(one: Combination, all: [Combination]) -> Bool {
  all.any(other => other.first == one.first and other.second != one.second)
    and all.any(other => other.second == one.second and other.first != one.first)
}

// Cuts off loose ends until none is left. Anything that remains has a loop in it.
fn knot_in(seen: [Combination]) -> List<Combination> {
  claim every one in result { seen.has(one) and is_tied(one, result) }

  // No loop is ever cut.
  claim every ring: List<Combination> {
    if every one in ring { seen.has(one) and is_tied(one, ring) } {
      every one in ring { result.has(one) }
    }
  }

  var left: List<Combination> = seen
  while left.find_where(one => not is_tied(one, left)) is some(loose) {
    invariant every ring: List<Combination> {
      if every one in ring { seen.has(one) and is_tied(one, ring) } {
        every one in ring { left.has(one) }
      }
    }

    _ = left.remove(loose)
  }

  left
}

// The species that have a combination.
pub fn witnesses(species: [Text], first: Trait, second: Trait, shared: Combination) -> List<Text> {
  species.filter(
    name => first.state_of(name) == shared.first and second.state_of(name) == shared.second
  )
}

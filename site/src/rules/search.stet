// Tries each swap of neighboring branches, and keeps those that lower the total. It goes one swap
// at a time, so that the page can stay responsive on a large tree.
import ./neighbors { are_alike, are_only_children, is_neighboring }
import ./parsimony { changes, is_history, is_minimum }
import ./swaps { Swap, is_swap_of, new_parent, swapped }
import ./state_sets { State }
import ./traits { Trait }
import ./trees { Tree }

part proofs/search
part proofs/outgroup

// `counts` has each trait's fewest changes once the swap is made.
pub data Suggestion { swap: Swap, counts: List<Int> }

pub spec fn are_minimums(tree: Tree, columns: [Trait], counts: [Int]) -> Bool {
  counts.size == columns.size
    and every column in 0..columns.size { is_minimum(tree, columns[column], counts[column]) }
}

pub fn count_all(tree: Tree, columns: [Trait]) -> List<Int> {
  claim are_minimums(tree, columns, result)

  columns.map(column => parsimony.fewest_changes(tree, column))
}

// Once the swap is made, the traits' fewest changes add up to less than `total`.
pub spec fn helps(tree: Tree, columns: [Trait], swap: Swap, total: Int) -> Bool {
  opaque

  any after: Tree {
    is_swap_of(tree, swap, after) and any counts: List<Int> {
      are_minimums(after, columns, counts) and counts.sum() < total
    }
  }
}

// Once the swap is made, they add up to `total` or more.
pub spec fn is_no_help(tree: Tree, columns: [Trait], swap: Swap, total: Int) -> Bool {
  opaque

  any after: Tree {
    is_swap_of(tree, swap, after) and any counts: List<Int> {
      are_minimums(after, columns, counts) and counts.sum() >= total
    }
  }
}

// The root has two children, and one of them is this species.
pub spec fn is_outgroup(tree: Tree, species: Text) -> Bool {
  any tip: Size {
    any rest: Size {
      are_only_children(tree, 0, tip, rest) and tree.nodes[tip].species == species
    }
  }
}

pub spec fn keeps_outgroup(tree: Tree, after: Tree) -> Bool {
  opaque

  every species: Text {
    if is_outgroup(tree, species) { is_outgroup(after, species) }
  }
}

pub type Search {
  pub readonly tree: Tree,
  pub readonly columns: List<Trait>,
  pub readonly counts: List<Int>,
  pub readonly candidates: List<Swap>,
  pub readonly tried: Size = 0,
  pub readonly found: List<Suggestion> = [],
}
  claim are_minimums(@tree, @columns, @counts) and @tried <= @candidates.size
  // A suggestion keeps every species and any outgroup, its counts are exact, and their total is
  // lower.
  claim every suggestion in @found {
    swapped(@tree, suggestion.swap) is some(after)
      and is_permutation(after.species(), @tree.species())
      and keeps_outgroup(@tree, after)
      and are_minimums(after, @columns, suggestion.counts)
      and suggestion.counts.sum() < @counts.sum()
  }
  // The candidates are the swaps of neighboring branches, and only they are suggested.
  claim neighbors.covers_neighbors(@tree, @candidates)
  claim every swap in @candidates { is_neighboring(@tree, swap) and swap.is_possible(@tree) }
  claim every suggestion in @found { @candidates.has(suggestion.swap) }
  // Each one that has been tried is suggested, or doesn't help.
  claim every swap in @candidates[..@tried] {
    @found.any(suggestion => suggestion.swap == swap)
      or is_no_help(@tree, @columns, swap, @counts.sum())
  }

pub fn Search.new(tree: Tree, columns: [Trait]) -> Search {
  claim identical(result.tree, tree) and identical(result.columns, columns)

  Search { tree, columns, counts: count_all(tree, columns), candidates: neighbors.swaps_in(tree) }
}

pub fn Search.is_done(self) -> Bool { @tried == @candidates.size }

pub fn Search.try_next(edit self) {
  require not @is_done()
  claim identical(self, Search { ..old self, tried: old @tried + 1, found: @found })

  swap = @candidates[@tried]
  after = swapped(@tree, swap) else panic("neighbors can be swapped")
  counts = count_all(after, @columns)
  if counts.sum() < @counts.sum() {
    proof saving_keeps_outgroup(@tree, swap, after, @columns, @counts, counts)
    @found.push(Suggestion { swap, counts })
  }

  @tried += 1
}

// The suggestions, with the greatest saving first.
pub fn Search.ranked(self) -> List<Suggestion> {
  proved require @is_done()

  // Every swap of neighboring branches that lowers the total is listed, or else its twin is.
  claim every swap: Swap {
    if is_neighboring(@tree, swap) and helps(@tree, @columns, swap, @counts.sum()) {
      result.any(suggestion => are_alike(@tree, swap, suggestion.swap))
    }
  }

  claim is_permutation(result, @found)
  claim every place in 1..result.size {
    result[place - 1].counts.sum() <= result[place].counts.sum()
  }

  proof finds_all_that_help(self)
  @found.sorted_by(suggestion => suggestion.counts.sum())
}

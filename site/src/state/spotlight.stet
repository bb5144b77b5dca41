// The one thing that's picked out on the board. It's dropped at every edit, since it holds
// positions in the study as it was.
import ../rules/conflicts { Conflict }
import ../rules/swaps { Swap }

// `history` is one of the traced trait's shortest histories, counted from 0. `trading` is a picked
// node that is waiting for another to swap with.
pub type Spotlight =
  | nothing
  | history(Size)
  | conflict(Conflict)
  | swap(Swap)
  | node(Size)
  | trading(Size)

pub var current = Spotlight.nothing

pub fn show(next: Spotlight) { @current = next }

pub fn clear() { @current = :nothing }

// Drops whatever doesn't apply to the trait that has just been selected.
pub fn follow_selection(column: Size) {
  match @current {
    :history(_) => clear()
    :conflict(conflict) if not conflict.involves(column) => clear()
    else => {}
  }
}

// What the rules say about the study, with any stroke that's still being dragged.
import ../rules/ancestors { Ancestry }
import ../rules/conflicts { Conflict, find_all, witnesses }
import ../rules/histories
import ../rules/origins { Finding }
import ../rules/traits { Trait }
import ./editor
import ./painting
import ./presses
import ./spotlight

pub live columns: List<Trait> = match presses.stroke {
  some(stroke) => painting.painted(stroke).columns
  none => editor.columns
}

pub live traced: Trait? = @columns.get(editor.selected)

// A drag only has to recount its own column.
live settled_findings = editor.columns.map(column => origins.examine(editor.tree, column))

pub live settled_counts = @settled_findings.map(finding => finding.changes)

pub live findings: List<Finding> = {
  var all = copy @settled_findings
  if presses.stroke is some(stroke) {
    all[stroke.column] = origins.examine(editor.tree, @columns[stroke.column])
  }

  all
}

pub live total = @findings.sum(finding => finding.changes)

pub live ancestry: Ancestry? = @traced.map(column => ancestors.trace(editor.tree, column))

pub live history_count = @traced.map(column => histories.count(editor.tree, column)) else 0

// What the branches show. That's one history if one is picked, though the ancestors' pies always
// have all of their possible states.
pub live on_branches: Ancestry? = match (spotlight.current, @traced) {
  (:history(number), some(column)) =>
    ancestors.along(editor.tree, histories.nth(editor.tree, column, number))
  else => @ancestry
}

pub live disagreements: List<Conflict> = find_all(editor.species, editor.columns)

// The cells, as a row and a column, of one species for each combination in the chosen conflict.
pub live evidence: List<(Size, Size)> = {
  var cells = List<(Size, Size)>()
  if spotlight.current is :conflict(conflict) {
    (first, second) = (editor.columns[conflict.first], editor.columns[conflict.second])
    for shared in conflict.knot {
      row = editor.species.find(witnesses(editor.species, first, second, shared)[0])
        else panic("a witness has a row")
      cells.extend([(row, conflict.first), (row, conflict.second)])
    }
  }

  cells
}

// `side` tells the two halves of a swap apart.
pub data Shaded { key node: Size, side: Size = 0 }

// The branches that are shaded on the board: those that a swap moves, or one that is picked.
pub live shaded: List<Shaded> = match spotlight.current {
  :swap(swap) => {
    (uppers, lowers) = swap.sides(editor.tree)
    uppers.map(node => Shaded { node }) + lowers.map(node => Shaded { node, side: 1 })
  }
  :node(node) | :trading(node) => [Shaded { node }]
  else => []
}

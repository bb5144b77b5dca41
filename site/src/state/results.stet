// What the rules say about the study, with any stroke that's still being dragged.
import ../rules/ancestors { Ancestry }
import ../rules/origins { Finding }
import ../rules/traits { Trait }
import ./editor
import ./painting

pub live columns: List<Trait> = match painting.stroke {
  some(stroke) => painting.painted(stroke).columns
  none => editor.study.columns
}

pub live traced: Trait? = @columns.get(editor.selected)

// A drag only has to recount its own column.
live settled_findings =
  editor.study.columns.map(column => origins.examine(editor.study.tree, column))

pub live findings: List<Finding> = {
  var all = copy @settled_findings
  if painting.stroke is some(stroke) {
    all[stroke.column] = origins.examine(editor.study.tree, @columns[stroke.column])
  }

  all
}

pub live total = @findings.sum(finding => finding.changes)

pub live ancestry: Ancestry? = @traced.map(column => ancestors.trace(editor.study.tree, column))

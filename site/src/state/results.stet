// What the rules say about the study that's open.
import ../rules/ancestors { Ancestry }
import ../rules/origins { Finding }
import ../rules/traits { Trait }
import ./editor

pub live traced: Trait? = editor.study.columns.get(editor.selected)

pub live findings: List<Finding> =
  editor.study.columns.map(column => origins.examine(editor.study.tree, column))

pub live total = @findings.sum(finding => finding.changes)

pub live ancestry: Ancestry? = @traced.map(column => ancestors.trace(editor.study.tree, column))

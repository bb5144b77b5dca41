// Every trait's count and verdict in one table.
import fields
import extra/data_table
import ../rules/origins
import ../state/editor
import ../state/results
import ../wording

data Line { position: Size, name: Text, changes: Int, extra: Int }
Line is fields.Fields

pub view SummaryPanel() {
  live lines = List.filled_by(results.columns.size, position => line_for(position))
  live columns = [
    data_table.column("name", "Trait", cell_class: "wrap"),
    data_table.column("changes", "Changes"),
    data_table.column("extra", "Extra"),
  ]
  live table = data_table.table(
    @lines,
    line => "{line.position}",
    @columns,
    default_sort: "-extra",
    is_paged: false,
  )

  <p class="lead">{overview(@lines)}</p>
  <data_table.Table table={@table} label="Summary of the traits" cards={false} class="summary">
    view cell(line, field) {
      if field == "name" {
        <button
          class="link"
          aria-pressed={line.position == editor.selected}
          on.click={editor.select(line.position)}
        >
          {line.name}
        </button>
        <Headline position={line.position}/>
      } else {
        "{@table.cell_text(line, field)}"
      }
    }
  </data_table.Table>
}

view Headline(position: Size) {
  live column = results.columns.get(position)

  if @column is some(shown) {
    <small>{wording.headline(shown, origins.verdict_on(editor.tree, shown))}</small>
  }
}

fn line_for(position: Size) -> Line {
  finding = results.findings[position]
  Line {
    position,
    name: results.columns[position].name,
    changes: finding.changes,
    extra: finding.extra(),
  }
}

fn overview(lines: [Line]) -> Text {
  extra = lines.sum(line => line.extra)
  if extra == 0 {
    return "Every trait fits this tree, with no state appearing twice."
  }

  consistency = F64(results.total - extra) / F64(results.total)
  has_choice =
    lines.any(line => line.extra > 0 and results.columns[line.position].has_cell_of_several())
  reason = if has_choice {
    "compared with each trait's ideal tree"
  } else {
    "because a state appears more than once"
  }

  "Of {wording.changes(results.total)}, {extra} {if extra == 1 { "is" } else { "are" }} extra, {reason}. "
    + "That's a consistency index of {consistency.to_fixed(2)}."
}

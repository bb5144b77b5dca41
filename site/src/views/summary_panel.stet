// Every trait's count and verdict in one table.
import fields
import extra/data_table
import ../state/editor
import ../state/results
import ../wording

data Line { position: Size, name: Text, changes: Int, extra: Int, headline: Text }
Line is fields.Fields

pub view SummaryPanel() {
  live lines = List.filled_by(results.columns.size, position => line_for(position))
  live columns = [
    data_table.column("name", "Trait", cell_class: "wrap"),
    data_table.column("changes", "Changes"),
    data_table.column("extra", "Extra"),
  ]
  live table = data_table.table(
    @lines,
    line => "{line.position}",
    @columns,
    default_sort: "-extra",
    is_paged: false,
  )

  <p class="lead">{overview(@lines)}</p>
  <data_table.Table table={@table} label="Summary of the traits" cards={false} class="summary">
    view cell(line, field) {
      if field == "name" {
        <button
          class="link"
          aria-pressed={line.position == editor.selected}
          on.click={editor.select(line.position)}
        >
          {line.name}
        </button>
        <small>{line.headline}</small>
      } else {
        "{@table.cell_text(line, field)}"
      }
    }
  </data_table.Table>
}

fn line_for(position: Size) -> Line {
  (column, finding) = (results.columns[position], results.findings[position])
  Line {
    position,
    name: column.name,
    changes: finding.changes,
    extra: finding.extra(),
    headline: wording.headline(column, finding.verdict),
  }
}

fn overview(lines: [Line]) -> Text {
  extra = lines.sum(line => line.extra)
  if extra == 0 {
    return "Every trait fits this tree, with no state appearing twice."
  }

  consistency = F64(results.total - extra) / F64(results.total)
  "Of {wording.changes(results.total)}, {extra} {if extra == 1 { "is" } else { "are" }} extra, because a state appears more than once. "
    + "That's a consistency index of {consistency.to_fixed(2)}."
}

// Lists the pairs of traits that no tree fits, and shows the species that prove it.
import fields
import extra/data_table
import ../rules/conflicts { Conflict }
import ../rules/state_sets { State }
import ../state/editor
import ../state/results
import ../state/spotlight
import ../wording
import ./swatch { NamedSwatch }

pub view ConflictsPanel() {
  var is_narrowed = false
  live shown =
    results.disagreements.filter(conflict => not @is_narrowed or conflict.involves(editor.selected))
  live has_cell_of_several = editor.columns.any(column => column.has_cell_of_several())

  if results.disagreements.is_empty() {
    <p class="empty">
      if @has_cell_of_several {
        "No two traits disagree in their cells of one state. Cells of several states aren't compared."
      } else {
        "No two traits disagree. For each pair, there's a tree that fits both."
      }
    </p>
    return
  }
  <p class="lead">
    "No tree fits both traits of a pair, so in one of them a state has to appear twice. Choose a pair to see why."
    if @has_cell_of_several { " Cells of several states aren't compared." }
  </p>
  <label>
    <input type="checkbox" checked={edit @is_narrowed}/>
    "Only pairs with {results.traced?.name else ""}"
  </label>
  if @shown.is_empty() { <p class="empty">"This trait disagrees with no other."</p> }
  <ul class="choices">
    for conflict in @shown key (conflict.first, conflict.second) row_height 42 {
      <Pair conflict={conflict}/>
    }
  </ul>
}

view Pair(conflict: Conflict) {
  live is_open = spotlight.current == :conflict(conflict)

  fn toggle() {
    if @is_open { return spotlight.clear() }
    if not conflict.involves(editor.selected) { editor.select(conflict.first) }
    spotlight.show(:conflict(conflict))
  }

  <li class.open={@is_open}>
    <button class="plain choice" aria-expanded={@is_open} on.click={toggle()}>
      <span>
        {name_of(conflict.first)} <span class="muted">" against "</span> {name_of(conflict.second)}
      </span>
    </button>
    if @is_open { <Evidence conflict={conflict}/> }
  </li>
}

fn name_of(column: Size) -> Text { editor.columns[column].name }

data Witnesses { species: Text, first: State, second: State }
Witnesses is fields.Fields

view Evidence(conflict: Conflict) {
  live first = editor.columns[conflict.first]
  live second = editor.columns[conflict.second]
  live lines = conflict.knot.map(shared => Witnesses {
    species: wording.group_name(conflicts.witnesses(editor.species, @first, @second, shared), ", "),
    first: shared.first,
    second: shared.second,
  })

  live columns = [
    data_table.column("species", "Species", sortable: false, cell_class: "wrap"),
    data_table.column("one", @first.name, has_data: false),
    data_table.column("other", @second.name, has_data: false),
  ]
  live table =
    data_table.table(@lines, line => "{line.first} {line.second}", @columns, is_paged: false)

  <div class="evidence">
    <p>"All {conflict.knot.size} of these combinations occur. {side_taken(conflict)}"</p>
    <data_table.Table table={@table} label="Evidence" cards={false}>
      view cell(line, field) {
        match field {
          "one" => <NamedSwatch column={@first} state={line.first}/>
          "other" => <NamedSwatch column={@second} state={line.second}/>
          else => "{line.species}"
        }
      }
    </data_table.Table>
  </div>
}

fn side_taken(conflict: Conflict) -> Text {
  match [conflict.first, conflict.second].first_where(
    column => results.findings[column].extra() == 0
  ) {
    some(column) => "This tree sides with {name_of(column)}."
    none => "This tree fits neither trait."
  }
}

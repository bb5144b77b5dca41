// Shows how a table or a matrix was understood, before it's used.
import ../rules/readings { Reading }
import ../rules/spellings { has_base_codes }
import ../wording

// `species_count` is that of the tree which the grid will go on.
pub view GridPreview(reading: Reading, species_count: Size) {
  <p
    class="alert"
    class.warning={not reading.strangers.is_empty() or not reading.missing.is_empty()}
  >
    {consequences(reading, species_count)}
  </p>
  if several_states(reading) is some(report) { <p class="alert">{report}</p> }
  for warning in warnings(reading) { <p class="alert warning">{warning}</p> }
  <ul>
    for column in reading.columns key column.name {
      <li><strong>{column.name}</strong>": {column.states.join(", ")}"</li>
    }
  </ul>
}

fn consequences(reading: Reading, species_count: Size) -> Text {
  matched = species_count - reading.missing.size
  var report = "{reading.columns.size.with_noun("trait", "traits")} for {matched} species."
  if not reading.strangers.is_empty() {
    report.add(" Left out, as not in the tree: {wording.group_name(reading.strangers, ", ")}.")
  }

  if not reading.missing.is_empty() {
    report.add(" Unknown, as not in the table: {wording.group_name(reading.missing, ", ")}.")
  }

  ([report] + reading.notes).join(" ")
}

fn several_states(reading: Reading) -> Text? {
  count = reading.columns.sum(column => column.cells.count((_, cell) => cell.is_several()))
  if count == 0 { return none }
  having =
    reading.columns.filter(column => column.has_cell_of_several()).map(column => "“{column.name}”")
  "{count.with_noun("cell has", "cells have")} several states, in {first_three(having)}."
}

// The table can't settle whether these states were read as they were meant.
fn warnings(reading: Reading) -> List<Text> {
  var found = List<Text>()
  joined = reading.case_clashes.map(
    clash => "“{clash.column}” ({clash.groups.map(group => group.join(", ")).join("; ")})"
  )
  if not joined.is_empty() {
    found.push(
      "Spellings that differ only in case were joined into one state in {first_three(joined)}. Rename them if they're different states."
    )
  }

  coded =
    reading.columns.filter(column => has_base_codes(column.states)).map(column => "“{column.name}”")
  if not coded.is_empty() {
    found.push(
      "N, R and Y are counted as states in {first_three(coded)}. Write “?” for an uncertain base."
    )
  }

  found
}

fn first_three(items: [Text]) -> Text {
  if items.size <= 3 { return wording.listed(items, "and") }
  "{items[..3].join(", ")} and {items.size - 3} more"
}

import ./helpers { six_species, study_of }
import ./spreadsheet { read }
import ./table_samples { Pieces, pick, refusal, separators, traits_in }

test "a table with tabs may have commas in all of its names" {
  text = """
    Species\tTail, length\tSkin, color, dorsal
    A\tlong, thin\tred
    B\tlong, thin\tred
    C\tshort, thick\tred
    D\tshort, thick\tblue
    E\tshort, thick\tblue
    F\tshort, thick\tblue
    """
  expect traits_in(text) == [
    "Tail, length (long, thin, short, thick):{" long, thin".repeat(2)}{" short, thick".repeat(4)}: 1",
    "Skin, color, dorsal (red, blue): red red red blue blue blue: 2",
  ]
}

test "a table with tabs may have quotes that aren't round a whole cell" {
  text = "Species\tSize\nA\tunder 5\"\nB\tunder 5\""
    + ["C", "D", "E", "F", `"Aus" bus`].map(name => "\n{name}\tover 5\"").join("")
  expect traits_in(text)
    == [`Size (under 5", over 5"):` + ` under 5"`.repeat(2) + ` over 5"`.repeat(4) + ": 1"]
  expect read(text, study_of(six_species)).strangers == [`"Aus" bus`]
}

fn in_quotes(cell: Str) -> Text { `"` + cell.replace(`"`, `""`) + `"` }

test "punctuation inside quotes never decides how a table is split" (
  mark: u8,
  chosen: [Pieces; 6],
  is_first_bare: Bool,
  ends_in_crlf: Bool,
) {
  separator = separators[each(0..separators.size)]
  var lines = List<Text>(), meant = List<List<Text>>()
  for row in 0..3 {
    cells = [chosen[2 * row], chosen[2 * row + 1]].map(
      more => "a{pick(separators, mark)}z{more.map(number => pick(separators, number)).join("")}"
    )
    first = if is_first_bare { "A" } else { cells[0] }
    lines.push(
      (if is_first_bare { first } else { in_quotes(first) }) + separator + in_quotes(cells[1])
    )
    meant.push([names.tidy(first), names.tidy(cells[1])])
  }

  expect rows_of(lines.join(if ends_in_crlf { "\r\n" } else { "\n" })) == meant
}

type Quoting = bare | at_start | whole

data TabbedCell { quoting: Quoting, chosen: Pieces }

fn TabbedCell.meaning(self) -> Text {
  name =
    names.tidy("z" + @chosen.map(number => pick([" ", ",", ";", "|", `"`, "a"], number)).join(""))
  if @quoting == :at_start { in_quotes(name) + " z" } else { name }
}

fn TabbedCell.written(self) -> Text {
  if @quoting == :whole { in_quotes(@meaning()) } else { @meaning() }
}

test "with a tab among the headings, each cell is as it's written unless it's wholly in quotes" (
  cells: [TabbedCell; 6],
) {
  (start, ending) = each(("", "\n"), ("\u{feff}", "\r\n"), (" \n\n", "\n"))

  // A quote after a separator could open a cell of CSV, and the first tab would then be in quotes.
  if cells[0].quoting != :whole
      and separators.any(mark => cells[0].written().contains(mark + `"`)) {
    return
  }

  rows = [cells[..2], cells[2..4], cells[4..]]
  text = start + rows.map(row => row.map(cell => cell.written()).join("\t")).join(ending)
  expect rows_of(text) == rows.map(row => row.map(cell => cell.meaning()))
}

const table_pieces: List<Text> = [
  "a",
  "1",
  ",",
  ";",
  "|",
  "\t",
  "\n",
  "\r\n",
  `"`,
  `"a,;|"`,
  "\"\t\n\"",
  " ",
]

test "a table that's strict CSV at its likeliest separator is read as that" (
  mark: u8,
  body: List<u8>,
) {
  text =
    "Species{pick(separators, mark)}X\n" + body.map(number => pick(table_pieces, number)).join("")
  likeliest = if pick(separators, mark) == "\t" { '\t' } else { csv.guess_separator(text) }
  strict = csv.rows(text, likeliest) catch _ { return }
  expect rows_of(text)
    == rows_of(strict.map(row => (row + [""]).map(cell => in_quotes(cell)).join("\t")).join("\n"))
}

test "a first heading may have a quote after a space" {
  expect rows_of("Species \"new\tOver 5\"") == [[`Species "new`, `Over 5"`]]
}

test "a misplaced quote in CSV is refused at its own line, whatever is inside the other quotes" {
  expect refusal("s,\"x;y;z\"\nA,\"a;b\"\nB,\"a;b\"\nC,5\"")?.contains("on line 4") == true
}

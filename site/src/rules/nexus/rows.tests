// A matrix's rows by their symbols, as in "A: 0 1/2 ?, B: 0 0 0", or why it's refused.
fn outcome(dimensions: Str, settings: Str, matrix: Str) -> Text {
  text = "#NEXUS begin data; dimensions {dimensions}; format {settings}; matrix\n{matrix}\n; end;"
  spelled_rows(text) catch e { e.message }
}

fn spelled_rows(text: Str) -> Text fails Refusal {
  block = blocks.blocks_in(text)[0]
  format = Format.of(block)
  rows_of(block, format)
    .map(row => {
      cells = row.cells
        .map(cell => cell.map(place => format.symbols[place]).join("/"))
        .map(cell => if cell.is_empty() { "?" } else { cell })
      "{row.species}: {cells.join(" ")}"
    })
    .join(", ")
}

test "standard cells are digits, lists in brackets, or unknown" {
  expect outcome("nchar=7", "gap=-", "A 09?-(01)\{2, 3} (0?)") == "A: 0 9 ? ? 0/1 2/3 ?"
  expect outcome(
    "NCHAR = 4",
    `DataType = Standard Symbols = " x, Y ?" Missing = n labels`,
    "A XyN?",
  ) == "A: x Y ? ?"
}

test "each IUPAC code is its bases, in DNA and in RNA and in either case" {
  meant = "A: A C G T A/G C/T C/G A/T G/T A/C C/G/T A/G/T A/C/T A/C/G ? ? A/G/T"
  (kind, fourth) = each(("dna", "T"), ("RNA", "U"))
  row = "ACG{fourth}RYSWKMBDHVN(AN)(R{fourth})"
  symbols =
    each("", "symbols=\"acg{fourth.lower_ascii()}\"", "symbols=\"N R\"", "symbols=\"{fourth}GCA\"")
  expect outcome("nchar=17", "datatype={kind} {symbols}", "A {each(row, row.lower_ascii())}")
    == meant.replace("T", fourth)
}

test "a row may be wrapped or interleaved, or share the only line" {
  for (settings, matrix) in [
    ("", "A 0110\nB_b 10(01)?"),
    ("interleave=no", "A\n01\n1 0\n\n'B b' 10\n(01)?"),
    ("", "A 01[a\nb]10 B_b 1 0 (0 1) ?"),
    ("interleave", "A 01\nB_b 10\n\nb_B (01)?\nA 10"),
    ("interleave=YES matchchar=.", "A 0\nB_b 1\nA 110\nB_b 0(01)?"),
  ] {
    expect outcome("ntax=2 nchar=4", settings, matrix) == "A: 0 1 1 0, B b: 1 0 0/1 ?"
  }
}

test "MATCHCHAR stands for whatever the first row has" {
  expect outcome("nchar=3", "matchchar=.", "A 0(12)?\nB 111\nC ...")
    == "A: 0 1/2 ?, B: 1 1 1, C: 0 1/2 ?"
  expect outcome("nchar=2", "matchchar=.", "A 0.\nB 11")
    == "The row for “A” comes first, so it can't use MATCHCHAR."
}

// The species' names are bases too, so a short row could take the next one's name for a cell.
test "wherever a row is of the wrong length or has an undeclared symbol, its species is named" {
  species: List<Text> = each(["A", "C", "G"], ["Acer", "Carex", "'Draba verna'"])
  settings = each("datatype=dna", "datatype=dna interleave")
  for faulty in 0..3 {
    for (cells, fault) in [
      ("ACG", "has 3 cells, and should have 4."),
      ("A", "has 1 cell, and should have 4."),
      ("ACGTA", "has 5 cells, and should have 4."),
      ("ACGT A", "has 5 cells, and should have 4."),
      ("AC1T", "has “1”, which isn't one of the file's symbols."),
      ("AC-T", "has “-”, which isn't one of the file's symbols."),
      ("AC(GZ)T", "has “Z”, which isn't one of the file's symbols."),
      ("AC(GT", "has brackets that don't hold a list of states."),
      ("AC()T", "has brackets that don't hold a list of states."),
    ] {
      matrix =
        List.filled_by(3, row => "{species[row]} {if row == faulty { cells } else { "ACGT" }}")
      expect outcome("nchar=4", settings, matrix.join("\n"))
        == "The row for “{species[faulty].replace("'", "")}” {fault}"
    }
  }

  expect outcome("nchar=4", "", "A 01\n0 x\nB 0000")
    == "The row for “A” has “x”, which isn't one of the file's symbols."
}

test "a matrix is read or refused just as it would be without RESPECTCASE" {
  word = each("respectcase", "RESPECTCASE", "RespectCase=yes")
  for (settings, matrix, expected) in [
    ("", "A 01", "A: 0 1"),
    ("interleave", "A 0\nA 1", "A: 0 1"),
    (`symbols="a B"`, "A Ab", "A: a B"),
    ("datatype=dna missing=x", "A aX", "A: A ?"),
    (
      `symbols="0 1 a A"`,
      "A 01",
      "SYMBOLS has “A” in both cases, which this page can't tell apart.",
    ),
  ] {
    for format in [settings, "{word} {settings}", "{settings} {word}"] {
      expect outcome("nchar=2", format, matrix) == expected
    }
  }
}

test "a matrix that would be misread is refused" {
  for setting in [
    "transpose", "nolabels", "tokens", "labels=no", "interleave=2", "gap=--",
    "symbols=0~9",
  ] {
    expect outcome("nchar=1", setting, "A 0")
      == "The matrix's format has “{setting}”, which this page doesn't read."
  }

  for (dimensions, settings, matrix, message) in [
    (
      "nchar=1",
      `equate="x=0"`,
      "A 0",
      "The matrix's format has “equate”, which this page doesn't read.",
    ),
    (
      "nchar=1",
      "items=(min max) datatype=continuous",
      "A 0",
      "The matrix's data type is “continuous”, and this page reads only STANDARD, DNA and RNA.",
    ),
    (
      "nchar=1",
      "symbols=aA",
      "A a",
      "SYMBOLS has “A” in both cases, which this page can't tell apart.",
    ),
    ("nchar=1", "gap=- = transpose", "A 0", "FORMAT has a “=” with no word before it."),
    ("nchar=1", "; eliminate 1", "A 0", "The matrix has ELIMINATE, which this page doesn't read."),
    ("ntax=1", "", "A 0", "DIMENSIONS has to give the number of traits, as NCHAR."),
    ("nchar=201", "", "A 0", "The matrix has 201 traits, and this page takes up to 200."),
    ("ntax=3 nchar=1", "", "A 0\nB 1", "NTAX is 3, but the matrix has 2 rows."),
    ("nchar=1", "", "A 0\na 1", "“a” has two rows."),
    ("nchar=1", "", "A 0\n'' 1", "A row of the matrix has no species."),
    ("nchar=1", "", "", "The matrix has no rows."),
  ] {
    expect outcome(dimensions, settings, matrix) == message
  }
}

test "a declared symbol is refused just if it differs only in case from MISSING or GAP" {
  (word, start) = (each("MISSING", "GAP"), each("", "respectcase", "datatype=dna"))
  for symbol in ["n", "N", "x", "X", "é", "É"] {
    for mark in ["n", "N", "x", "X", "é", "É", "?"] {
      is_clash = ["nN", "Nn", "xX", "Xx", "éÉ", "Éé"].has(symbol + mark)
      expect outcome("nchar=2", "{start} symbols=\"{symbol} 0\" {word}={mark}", "A 0{mark}")
        == if is_clash {
          "SYMBOLS has “{symbol}” and {word} is “{mark}”, which this page can't tell apart."
        } else {
          "A: 0 ?"
        }
    }
  }
}

// Reads the rows of a NEXUS matrix.
import scan { Scanner }
import unicode
import ../names
import ../readings { Refusal }
import ../studies { max_traits }
import ./blocks { Block }
import ./formats { Entry, Format, settings_of }

// Each cell has its symbols' places among the declared ones, and is empty if it's unknown.
pub data Row { species: Text, cells: List<List<Size>> }

// A row as it's written, which may be cut short or lean on the first.
data Written { species: Text, entries: List<Entry> = [] }

// There's at least one row, and they're all as long as the block says.
pub fn rows_of(block: Block, format: Format) -> List<Row> fails Refusal {
  if not block.bodies_of("eliminate").is_empty() {
    fail Refusal { message: "The matrix has ELIMINATE, which this page doesn't read." }
  }

  dimensions = settings_of(block, "dimensions")
  width = dimensions.get("nchar")?.to_int() else 0
  if width < 1 {
    fail Refusal { message: "DIMENSIONS has to give the number of traits, as NCHAR." }
  }

  if width > max_traits {
    fail Refusal {
      message: "The matrix has {width.with_commas()} traits, and this page takes up to {max_traits}.",
    }
  }

  matrix = block.bodies_of("matrix").first() else ""
  lines = unicode
    .split_where(matrix, c => c is '\n' | '\r')
    .filter(line => not unicode.trim(line).is_empty())
  if lines.is_empty() { fail Refusal { message: "The matrix has no rows." } }
  written = if format.is_interleaved {
    read_interleaved(lines, format)
  } else if lines is [only] {
    read_one_line(only, format, width)
  } else {
    read_in_turn(lines, format, width)
  }

  if written.first_where(row => row.entries.size != width) is some(row) {
    fail wrong_length(row, width)
  }

  if names.first_repeat(written.map(row => row.species)) is some(name) {
    fail Refusal { message: "“{name}” has two rows." }
  }

  if dimensions.get("ntax") is some(count) and count.to_int() != written.size {
    fail Refusal {
      message: "NTAX is {count}, but the matrix has {written.size.with_noun("row", "rows")}.",
    }
  }

  written.map(row => resolved(row, written[0]))
}

fn wrong_length(row: Written, width: Int) -> Refusal {
  Refusal {
    message: "The row for “{row.species}” has {row.entries.size.with_noun("cell", "cells")}, and should have {width}.",
  }
}

// Each line has a species, and the next part of its row.
fn read_interleaved(lines: [Str], format: Format) -> List<Written> fails Refusal {
  var by_key = Map<Text, Written>()
  for line in lines {
    var input = scan.new(line)
    species = read_species(edit input)
    edit row = by_key.get_or_insert(names.key_of(species), Written { species })
    row.entries.append(entries_in(input.rest, format, species))
  }

  by_key.values()
}

// A row starts on a line of its own, and may go on over the next ones.
fn read_in_turn(lines: [Str], format: Format, width: Int) -> List<Written> fails Refusal {
  var rows = List<Written>()
  for line in lines {
    if rows.last() is some(last) and last.entries.size < width {
      more = rest_of_row(last, line, format, width)
      rows[rows.size - 1].entries.append(more)
    } else {
      var input = scan.new(line)
      species = read_species(edit input)
      rows.push(Written { species, entries: entries_in(input.rest, format, species) })
    }
  }

  rows
}

// If the line looks more like the next species' row, then this one's fault is that it's short.
fn rest_of_row(row: Written, line: Str, format: Format, width: Int) -> List<Entry> fails Refusal {
  if row.entries.is_empty() { return entries_in(line, format, row.species) }
  more = entries_in(line, format, row.species) catch refusal {
    words = unicode.words(line)
    if words.size > 1 {
      _ = entries_in(words[0], format, "") catch _ { fail wrong_length(row, width) }
    }

    fail refusal
  }

  if row.entries.size + more.size > width { fail wrong_length(row, width) }
  more
}

// With no line breaks to go by, a row ends once it has enough cells.
fn read_one_line(line: Str, format: Format, width: Int) -> List<Written> fails Refusal {
  var input = scan.new(unicode.trim(line)), rows = List<Written>()
  while not input.is_at_end() {
    var row = Written { species: read_species(edit input) }
    while row.entries.size < width and not input.is_at_end() {
      row.entries.append(format.read_cells(edit input, row.species))
    }

    rows.push(row)
  }

  rows
}

fn read_species(edit input: Scanner) -> Text fails Refusal {
  species = blocks.read_name(edit input) else ""
  if species.is_empty() {
    fail Refusal { message: "A row of the matrix has no species." }
  }

  species
}

fn entries_in(text: Str, format: Format, species: Str) -> List<Entry> fails Refusal {
  var input = scan.new(text), entries = List<Entry>()
  while not input.is_at_end() { entries.append(format.read_cells(edit input, species)) }
  entries
}

fn resolved(row: Written, first: Written) -> Row fails Refusal {
  var cells = List<List<Size>>()
  for position, entry in row.entries {
    :symbols(places) = (if entry == :same_as_first { first.entries[position] } else { entry })
      else fail Refusal {
        message: "The row for “{first.species}” comes first, so it can't use MATCHCHAR.",
      }

    cells.push(places)
  }

  Row { species: row.species, cells }
}

// Splits the text of a table into rows and cells.
import csv
import ./names
import ./readings { Refusal }

// The rows that have anything in them, tidied and without the empty cells at their ends.
pub fn rows_of(text: Str) -> List<List<Text>> fails Refusal {
  var rows = split(text) catch e { fail Refusal { message: "The table can't be read: {e}." } }

  for edit row in rows {
    row = row.map(cell => names.tidy(csv.unescape_formula(cell)))
    while row.last() == "" { _ = row.pop() }
  }

  rows.filter(row => not row.is_empty())
}

fn split(text: Str) -> List<List<Text>> fails csv.ParseError {
  unmarked = text.strip_prefix("\u{feff}") else text
  if has_tab_in_headings(unmarked) { return csv.rows(with_stray_quotes_kept(unmarked), '\t') }

  // The guess can be misled by what's inside quotes. But a table can only be read at the separator
  // that's beside its quoted cells, so a wrong guess fails.
  csv.rows(text, csv.guess_separator(text)) catch first_mistake {
    var furthest = copy first_mistake
    for separator in other_separators {
      return csv.rows(text, separator) catch mistake {
        if mistake.line > furthest.line { furthest = mistake }
        continue
      }
    }

    fail furthest
  }
}

const other_separators: List<csv.Separator> = [',', ';', '|']

const tabbed_enders = ascii_set("\t\r\n")
const any_enders = ascii_set(",;|\t\r\n")

// The headings are on the first line that isn't blank.
fn has_tab_in_headings(text: Str) -> Bool {
  first_word = text.bytes.find_where(byte => not byte.is_space()) else return false
  var at = text.bytes[..first_word].find_last('\n').map(end => end + 1) else 0
  loop {
    end = cell_end(text, at, any_enders)
    if text.bytes.get(end) is not some(',' | ';' | '|') { return text.bytes.get(end) == '\t' }
    at = end + 1
  }
}

// Rewrites cells that have tabs between them as strict CSV, in which a cell that wasn't wholly in
// quotes is read as it was written.
fn with_stray_quotes_kept(text: Str) -> Text {
  var strict = "", at: Size = 0
  while at < text.size {
    end = cell_end(text, at, tabbed_enders)
    cell = text[at..end]
    if cell.has('"') and quoted_end(text, at) != end {
      strict.add(`"` + cell.replace(`"`, `""`) + `"`)
    } else {
      strict.add(cell)
    }

    at = min(end + 1, text.size)
    strict.add(text[end..at])
  }

  strict
}

// A cell ends at the first of `enders`, unless it's wholly in quotes.
fn cell_end(text: Str, start: Size, enders: AsciiSet) -> Size {
  if quoted_end(text, start) is some(end) and (end == text.size or enders.has(text[end])) {
    return end
  }

  text[start..].find_in(enders).map(size => start + size) else text.size
}

// Just past the quote that closes one at `start`. It's none if no quote opens there, or none
// closes.
fn quoted_end(text: Str, start: Size) -> Size? {
  var at = start
  while text.bytes.get(at) == '"' { at += (try text.bytes[at + 1..].find('"')) + 2 }
  if at > start { at } else { none }
}

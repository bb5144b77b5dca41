// How a table spells a cell's states. Backticks set off a name that would be read as a list.
import unicode
import ./names
import ./traits { is_always_unknown, is_base, lists_several, with_plain_dash }

// The names in a tidied cell, any of which may be a word for unknown. It's none if the cell is
// spelled as a list that could be misread.
pub fn names_in(cell: Str) -> List<Text>? {
  if is_always_unknown(cell) or is_plain(cell) { return [with_plain_dash(cell)] }
  spaced = unicode.words(cell).join(" ")
  if codes_in_brackets(spaced) is some(codes) { return codes }
  if joined_names(spaced) is some(parts) { return parts }
  if lists_several(cell) { none } else { [cell] }
}

// Spells a cell that has these states. A spreadsheet would take 1/2 for a date, and N/A is unknown,
// so they're joined by "or".
pub fn cell_for(states: [Text]) -> Text {
  if states is [only] and names_in(only) == [with_plain_dash(only)] { return only }
  states.map(name => if is_plain(name) { name } else { "`{name.replace("`", "``")}`" }).join(" or ")
}

const signs: List<Text> = ["-", "−", "+"]

// In a table's column, names with the same key are one state. A whole number may have a point and
// zeros after it, as some programs write it.
pub fn state_key(name: Str) -> Text {
  key = names.key_of(with_plain_dash(name))
  (whole, fraction) = key.cut('.')
  digits = signs.filter_map(sign => whole.strip_prefix(sign)).first() else whole
  is_whole = fraction is some(zeros) and is_run_of(zeros, "0") and is_run_of(digits, "0123456789")
  if is_whole { whole } else { key }
}

fn is_run_of(text: Str, allowed: Str) -> Bool {
  not text.is_empty() and text.bytes.all(byte => allowed.bytes.has(byte))
}

const joiners: List<Text> = [" or ", "&", "|"]

// As in {01}, (0,1) or [A G].
fn codes_in_brackets(cell: Str) -> List<Text>? {
  if cell.size < 2 or (cell[0], cell[cell.size - 1]) is not ('(', ')') | ('[', ']') | ('{', '}') {
    return none
  }

  items = split_outside_marks(cell[1..cell.size - 1], joiners + ["/", ",", ";", " "])
    .filter(item => not item.is_empty())
  codes: List<Text> = if items is [run] { run.chars.list().map(code => "{code}") } else { items }
  known = codes.filter(code => code != "?")
  is_list = known.all(code => code.size == 1 and code[0].is_digit())
    or known.all(code => is_base(code) and code == code.upper_ascii())
  if is_list and codes.size >= 2 { codes } else { none }
}

// As in 0/1, "herb & shrub" or "`red or brown` or N/A".
fn joined_names(cell: Str) -> List<Text>? {
  // The slash in N/A joins nothing.
  pieces = split_outside_marks(cell, joiners)
  if pieces.any(piece => piece.has('/') and is_always_unknown(piece)) { return ["?"] }

  // "or" comes last, since it's a name in WA | OR | CA.
  var found = List<Text>()
  for piece in split_outside_marks(cell, ["/", "&", "|"]) {
    for part in split_outside_marks(piece, [" or "]) {
      found.push(if is_plain(part) { with_plain_dash(part) } else { try unmarked(part) })
    }
  }

  found
}

fn split_outside_marks(text: Str, separators: [Text]) -> List<Text> {
  lower = text.lower_ascii()
  var parts = List<Text>(), start: Size = 0, is_marked = false
  for at, byte in text.bytes {
    if byte == '`' { is_marked = not is_marked }
    if is_marked or at < start { continue }
    separator = separators.first_where(one => lower.bytes[at..].starts_with(one)) else continue
    parts.push(text[start..at].trim())
    start = at + separator.size
  }

  parts.push(text[start..].trim())
  parts
}

// Backticks round a name that doesn't need them are a part of it.
fn unmarked(part: Str) -> Text? {
  inside = try part.strip_prefix("`")?.strip_suffix("`")
  name = inside.replace("``", "`")
  is_tidy = not name.is_empty() and name.trim() == name
  if is_tidy and not inside.replace("``", "").has('`') and not is_plain(name) { name } else { none }
}

const list_marks = ascii_set("/&|,;`")

// Whether a name can be joined to others as it is. One that can't may be a piece of a longer
// phrase, as in "red, green or blue", "red (dark or light)" or "spines and/or hairs".
fn is_plain(name: Str) -> Bool {
  words = unicode.words(name)
  not words.is_empty()
    and name.find_in(list_marks) is none
    and not has_stray_or(name)
    and is_closed(name)
    and not lists_several(name)
    and codes_in_brackets(words.join(" ")) is none
}

// Brackets set a word apart as spaces do. By itself, OR may be Oregon.
fn has_stray_or(name: Str) -> Bool {
  name.lower_ascii() != "or"
    and unicode
      .split_where(name, c => c.is_space() or c is '(' | ')' | '[' | ']' | '{' | '}')
      .any(word => word.lower_ascii() == "or")
}

// Each bracket has its partner, and so does a quote at the start.
fn is_closed(name: Str) -> Bool {
  for (open, close) in [("'", "'"), ("\"", "\""), ("‘", "’"), ("“", "”")] {
    if name.strip_prefix(open) is some(rest) and not rest.contains(close) { return false }
  }

  var depth = 0
  for byte in name.bytes {
    if byte is '(' | '[' | '{' { depth += 1 }
    if byte is ')' | ']' | '}' { depth -= 1 }
    if depth < 0 { return false }
  }

  depth == 0
}

// Why a table's cell is unknown, has one state or several, or is refused.
//
// The first of these that's true of a cell gives the names in it (`names_in`):
// 1. It's a word for unknown, or a name that's safe to join to others. That's one name.
// 2. It's codes in brackets, as in {01}. Each code is a name.
// 3. It's names that are joined, as in "red or blue", and each is safe to join or is in backticks.
// 4. It looks like a list in some other way, as 0+1 does. The table is refused, since to take that
//    for a state of its own would give a wrong count.
// 5. It's one name, whatever else is in it.
//
// The cell is then unknown if any of its names means that in its column (`known_cells`). Otherwise
// its names are its states, and those with the same `state_key` are one.
//
// So two things are asked of a name, and they aren't opposites. `looks_like_list` says that it may
// be meant as several states, and `is_joinable` that it can be a part of a list. "red, brown" is
// neither. Alone it's one state, but "red, brown or blue" is refused.
import unicode
import ./names

// The first cell in a column that's spelled as a list which could be misread.
pub data UnclearList { row: Size }

// The names in each kind of known cell, given a column's tidied cells.
pub fn known_cells(cells: [Text]) -> Map<Text, List<Text>> fails UnclearList {
  var meanings = Map<Text, List<Text>>()
  for row, cell in cells {
    if not meanings.has(cell) {
      meanings[cell] = names_in(cell) else fail UnclearList { row }
    }
  }

  words = names_among(meanings)
  meanings.retain((_, listed) => not listed.any(word => means_unknown(word, words)))
  meanings
}

pub fn names_among(meanings: Map<Text, List<Text>>) -> List<Text> {
  Set.of(meanings.values().flat_map(listed => listed)).into_list()
}

// Any of the names may be a word for unknown. It's none if the cell is refused.
pub fn names_in(cell: Str) -> List<Text>? {
  if is_always_unknown(cell) or is_joinable(cell) { return [with_plain_dash(cell)] }
  spaced = unicode.words(cell).join(" ")
  if codes_in_brackets(spaced) is some(codes) { return codes }
  if joined_names(spaced) is some(parts) { return parts }
  if looks_like_list(cell) { none } else { [cell] }
}

expect names_in("red, brown") == ["red, brown"] and names_in("red, brown or blue") is none
expect not looks_like_list("red, brown") and not is_joinable("red, brown")

// How an export spells a cell, so that `names_in` gives these states back. A spreadsheet would take
// 1/2 for a date, and N/A is unknown, so they're joined by "or".
pub fn cell_for(states: [Text]) -> Text {
  if states is [only] and names_in(only) == [with_plain_dash(only)] { return only }
  states
    .map(name => if is_joinable(name) { name } else { "`{name.replace("`", "``")}`" })
    .join(" or ")
}

// Words for unknown.

// Whether a word in a table is a way to write "unknown", given all the words in its column.
pub fn means_unknown(word: Str, column: [Text]) -> Bool {
  match with_plain_dash(word).lower_ascii() {
    "-" => not column.has("+")
    "n" => column.any(other => is_base(other))
      and column.all(
        other => is_base(other)
          or with_plain_dash(other) is "-" | "n" | "N"
          or is_always_unknown(other)
      )
    else => is_always_unknown(word)
  }
}

expect means_unknown("-", ["0", "1", "-"]) and not means_unknown("-", ["+", "-"])
expect means_unknown("N", ["A", "G", "N"]) and not means_unknown("N", ["Y", "N"])

pub fn is_always_unknown(word: Str) -> Bool {
  word.lower_ascii() is "" | "?" | "na" | "n/a" | "#n/a" | "n.a." | "nan" | "unknown"
}

// Word processors and spreadsheets put an en dash, an em dash or a minus sign in place of "-".
pub fn with_plain_dash(word: Str) -> Str {
  if word is "–" | "—" | "−" { "-" } else { word }
}

fn is_base(word: Str) -> Bool { word.upper_ascii() is "A" | "C" | "G" | "T" | "U" }

// Whether a state may be meant as a code for an uncertain base. It may as well be an amino acid.
pub fn has_base_codes(states: [Text]) -> Bool {
  states.any(state => is_base(state))
    and states.any(state => state.upper_ascii() is "N" | "R" | "Y")
}

// Lists that are read.

const joiners: List<Text> = [" or ", "&", "|"]

// As in {01}, (0,1) or [A G].
fn codes_in_brackets(cell: Str) -> List<Text>? {
  if cell.size < 2 or (cell[0], cell[cell.size - 1]) is not ('(', ')') | ('[', ']') | ('{', '}') {
    return none
  }

  items = split_outside_backticks(cell[1..cell.size - 1], joiners + ["/", ",", ";", " "])
    .filter(item => not item.is_empty())
  codes: List<Text> = if items is [run] { run.chars.list().map(code => "{code}") } else { items }
  known = codes.filter(code => code != "?")
  is_list = known.all(code => code.size == 1 and code[0].is_digit())
    or known.all(code => is_base(code) and code == code.upper_ascii())
  if is_list and codes.size >= 2 { codes } else { none }
}

// As in 0/1, "herb & shrub" or "`red or brown` or N/A".
fn joined_names(cell: Str) -> List<Text>? {
  // The slash in N/A joins nothing.
  pieces = split_outside_backticks(cell, joiners)
  if pieces.any(piece => piece.has('/') and is_always_unknown(piece)) { return ["?"] }

  // "or" comes last, since it's a name in WA | OR | CA.
  var found = List<Text>()
  for piece in split_outside_backticks(cell, ["/", "&", "|"]) {
    for part in split_outside_backticks(piece, [" or "]) {
      found.push(
        if is_joinable(part) { with_plain_dash(part) } else { try without_backticks(part) }
      )
    }
  }

  found
}

fn split_outside_backticks(text: Str, separators: [Text]) -> List<Text> {
  lower = text.lower_ascii()
  var parts = List<Text>(), start: Size = 0, is_in_backticks = false
  for at, byte in text.bytes {
    if byte == '`' { is_in_backticks = not is_in_backticks }
    if is_in_backticks or at < start { continue }
    separator = separators.first_where(one => lower.bytes[at..].starts_with(one)) else continue
    parts.push(text[start..at].trim())
    start = at + separator.size
  }

  parts.push(text[start..].trim())
  parts
}

// Backticks round a name that doesn't need them are a part of it.
fn without_backticks(part: Str) -> Text? {
  inside = try part.strip_prefix("`")?.strip_suffix("`")
  name = inside.replace("``", "`")
  is_tidy = not name.is_empty() and name.trim() == name
  if is_tidy and not inside.replace("``", "").has('`') and not is_joinable(name) {
    name
  } else {
    none
  }
}

const unjoinable_marks = ascii_set("/&|,;`")

// Whether a name can be joined to others as it is. One that can't may be a piece of a longer
// phrase, as in "red, green or blue", "red (dark or light)" or "spines and/or hairs".
fn is_joinable(name: Str) -> Bool {
  words = unicode.words(name)
  not words.is_empty()
    and name.find_in(unjoinable_marks) is none
    and not has_stray_or(name)
    and is_closed(name)
    and not looks_like_list(name)
    and codes_in_brackets(words.join(" ")) is none
}

// By itself, OR may be Oregon.
fn has_stray_or(name: Str) -> Bool { not is_or(name) and words_apart(name).any(is_or) }

// Each bracket has its partner, and so does a quote at the start.
fn is_closed(name: Str) -> Bool {
  for (open, close) in [("'", "'"), ("\"", "\""), ("‘", "’"), ("“", "”")] {
    if name.strip_prefix(open) is some(rest) and not rest.contains(close) { return false }
  }

  var depth = 0
  for byte in name.bytes {
    if byte is '(' | '[' | '{' { depth += 1 }
    if byte is ')' | ']' | '}' { depth -= 1 }
    if depth < 0 { return false }
  }

  depth == 0
}

// Anything that looks like a list, whether or not it can be read as one.

// N/A looks like one too, so ask first whether a name is a word for unknown.
pub fn looks_like_list(name: Str) -> Bool {
  spaced = unicode.words(name).join(" ")
  is_digit_list(name) or is_bracketed_list(spaced) or is_sum(spaced) or has_joiner(spaced)
}

const marks_among_digits = ascii_set(`/&{}(), `)

// As in 0/1, 0&1, {01} or (01).
fn is_digit_list(name: Str) -> Bool {
  name.find_in(marks_among_digits) is not none and is_digits_among(name, marks_among_digits)
}

const marks_in_brackets = ascii_set(" ,;+")

// As in [01] or [0 1].
fn is_bracketed_list(name: Str) -> Bool {
  inside = name.strip_prefix("[")?.strip_suffix("]") else return false
  is_digits_among(inside, marks_in_brackets)
}

// Whether the text has two or more digits, and otherwise only these marks.
fn is_digits_among(text: Str, marks: AsciiSet) -> Bool {
  text.bytes.count(byte => byte.is_digit()) >= 2
    and text.bytes.all(byte => byte.is_digit() or marks.has(byte))
}

// As in 0+1. A number may have a decimal comma.
fn is_sum(name: Str) -> Bool {
  parts = name.replace(",", ".").split('+').list()
  parts.size >= 2 and parts.all(part => part.trim().to_float() is not none)
}

// As in A/G, "herb & shrub", 0|1 or "red (or brown)".
fn has_joiner(name: Str) -> Bool {
  has_inside(name.bytes, byte => byte is '/' | '&' | '|') or has_inside(words_apart(name), is_or)
}

// Whether any item but the first and the last is wanted.
fn has_inside<T>(items: [T], is_wanted: fn(T) -> Bool) -> Bool {
  items.size >= 3 and items[1..items.size - 1].any(is_wanted)
}

// Brackets, commas and semicolons set a word apart as spaces do, but a hyphen doesn't.
fn words_apart(name: Str) -> List<Str> {
  unicode
    .split_where(name, c => c.is_space() or c is ',' | ';' | '(' | ')' | '[' | ']' | '{' | '}')
    .filter(word => not word.is_empty())
}

fn is_or(word: Str) -> Bool { word.equals_no_case_ascii("or") }

// Names that are one state.

const signs: List<Text> = ["-", "−", "+"]

// In a table's column, names with the same key are one state. A whole number may have a point and
// zeros after it, as some programs write it.
pub fn state_key(name: Str) -> Text {
  key = names.key_of(with_plain_dash(name))
  (whole, fraction) = key.cut('.')
  digits = signs.filter_map(sign => whole.strip_prefix(sign)).first() else whole
  is_whole = fraction is some(zeros) and is_run_of(zeros, "0") and is_run_of(digits, "0123456789")
  if is_whole { whole } else { key }
}

fn is_run_of(text: Str, allowed: Str) -> Bool {
  not text.is_empty() and text.bytes.all(byte => allowed.bytes.has(byte))
}

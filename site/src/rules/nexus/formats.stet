// What the symbols of a NEXUS matrix mean, as its FORMAT says.
import scan { Scanner }
import unicode
import ../names
import ../readings { Refusal }
import ./blocks { Block }

// A cell, by its symbols' places among the declared ones. One with no symbol is unknown.
pub type Entry = symbols(List<Size>) | same_as_first

// The keys of `meanings` are in upper case.
pub type Format {
  pub readonly symbols: List<Text>,
  pub readonly is_interleaved: Bool,
  meanings: Map<Char, Entry>,
}

// The IUPAC codes, by the places of their bases in ACGT or ACGU.
const base_codes: List<(Char, List<Size>)> = [
  ('R', [0, 2]), ('Y', [1, 3]), ('S', [1, 2]), ('W', [0, 3]), ('K', [2, 3]), ('M', [0, 1]),
  ('B', [1, 2, 3]), ('D', [0, 2, 3]), ('H', [0, 1, 3]), ('V', [0, 1, 2]), ('N', []),
]

// LABELS and NOTOKENS only say what's so by default, and RESPECTCASE is passed over.
const known_settings: List<Text> = [
  "datatype", "symbols", "missing", "gap", "matchchar", "interleave", "labels", "notokens",
  "respectcase",
]

// Each word of a command such as FORMAT, in lower case, with the value after its "=" or else "".
pub fn settings_of(block: Block, command: Str) -> Map<Text, Text> fails Refusal {
  var settings = Map<Text, Text>()
  for body in block.bodies_of(command) {
    var input = scan.new(body)
    while blocks.read_word(edit input, enders: "=") is some(word) {
      value = if blocks.eat_mark(edit input, "=") { blocks.read_word(edit input) } else { none }
      settings[word.lower_ascii()] = value else ""
    }

    if not input.is_at_end() {
      fail Refusal { message: "{command.upper_ascii()} has a “=” with no word before it." }
    }
  }

  settings
}

pub fn Format.of(block: Block) -> Format fails Refusal {
  settings = settings_of(block, "format")
  bases = bases_of(settings.get("datatype") else "standard")
  check_settings(settings)
  declared = declared_symbols(settings, bases)
  check_case(declared, settings)

  // Any bases that aren't declared come first.
  symbols =
    bases.filter(base => not declared.any(symbol => symbol.upper_ascii() == base)) + declared
  Format {
    symbols: symbols.map(
      symbol => "{if bases.has(symbol.upper_ascii()) { symbol.upper_ascii() } else { symbol }}"
    ),
    is_interleaved: settings.get("interleave") is some(value) and is_yes(value),
    meanings: meanings_of(symbols, bases, settings),
  }
}

// A setting that isn't understood may change what the cells mean.
fn check_settings(settings: Map<Text, Text>) fails Refusal {
  for word, value in settings {
    if not known_settings.has(word) { fail unread(word) }
    if word is "interleave" | "labels" | "notokens" and not is_yes(value) {
      if word != "interleave" or value.lower_ascii() != "no" { fail unread("{word}={value}") }
    }
  }
}

fn is_yes(value: Str) -> Bool { value.lower_ascii() is "" | "yes" }

fn unread(setting: Str) -> Refusal {
  Refusal { message: "The matrix's format has “{setting}”, which this page doesn't read." }
}

fn bases_of(data_type: Str) -> List<Char> fails Refusal {
  match data_type.lower_ascii() {
    "standard" => []
    "dna" => ['A', 'C', 'G', 'T']
    "rna" => ['A', 'C', 'G', 'U']
    else => fail Refusal {
      message: "The matrix's data type is “{data_type}”, and this page reads only STANDARD, DNA and RNA.",
    }
  }
}

fn declared_symbols(settings: Map<Text, Text>, bases: [Char]) -> List<Char> fails Refusal {
  declared = settings.get("symbols") else if bases.is_empty() { "0123456789" } else { "" }
  if declared.has('~') { fail unread("symbols={declared}") }
  Set.of(declared.chars.list().filter(c => c != ',' and not c.is_space())).into_list()
}

// Cells are read in either case. So a symbol can't differ only in case from another, or from a mark
// for an unknown cell.
fn check_case(declared: [Char], settings: Map<Text, Text>) fails Refusal {
  symbols: List<Text> = declared.map(symbol => "{symbol}")
  if names.first_repeat(symbols) is some(symbol) { fail too_alike("“{symbol}” in both cases") }
  for word in ["missing", "gap"] {
    mark = settings.get(word) else continue
    symbol =
      symbols.first_where(one => one != mark and unicode.equals_no_case(one, mark)) else continue
    fail too_alike("“{symbol}” and {word.upper_ascii()} is “{mark}”")
  }
}

fn too_alike(symbols: Str) -> Refusal {
  Refusal { message: "SYMBOLS has {symbols}, which this page can't tell apart." }
}

// If one character has two meanings, the later one here is used.
fn meanings_of(symbols: [Char], bases: [Char], settings: Map<Text, Text>) -> Map<Char, Entry>
    fails Refusal {
  keys = symbols.map(symbol => symbol.upper_ascii())
  var meanings = Map<Char, Entry>()
  for place, key in keys { meanings[key] = :symbols([place]) }
  if not bases.is_empty() {
    places = bases.map(base => keys.find(base) else panic("each base is a symbol"))
    for (code, meant) in base_codes { meanings[code] = :symbols(meant.map(base => places[base])) }
  }

  if mark_for(settings, "matchchar") is some(mark) { meanings[mark] = :same_as_first }
  if mark_for(settings, "gap") is some(mark) { meanings[mark] = :symbols([]) }
  meanings[mark_for(settings, "missing") else '?'] = :symbols([])
  meanings
}

fn mark_for(settings: Map<Text, Text>, word: Str) -> Char? fails Refusal {
  value = try settings.get(word)
  [mark] = value.chars.list() else fail unread("{word}={value}")
  mark.upper_ascii()
}

// Reads the cells up to the next space that's outside brackets.
pub fn Format.read_cells(self, edit input: Scanner, species: Str) -> List<Entry> fails Refusal {
  var cells = List<Entry>()
  while input.next() is some(mark) and not mark.is_space() {
    cells.push(match mark {
      '{' => @read_list(edit input, '}', species)
      '(' => @read_list(edit input, ')', species)
      else => @meaning_of(mark, species)
    })
  }

  cells
}

fn Format.meaning_of(self, mark: Char, species: Str) -> Entry fails Refusal {
  @meanings.get(mark.upper_ascii()) else fail Refusal {
    message: "The row for “{species}” has “{mark}”, which isn't one of the file's symbols.",
  }
}

// An unknown part makes the whole cell unknown.
fn Format.read_list(self, edit input: Scanner, closing: Ascii, species: Str) -> Entry
    fails Refusal {
  marks = input.eat_until(closing).chars.list().filter(mark => mark != ',' and not mark.is_space())
  unclear = Refusal {
    message: "The row for “{species}” has brackets that don't hold a list of states.",
  }

  if input.next() is none or marks.is_empty() { fail unclear }

  var parts = List<List<Size>>()
  for mark in marks {
    :symbols(places) = @meaning_of(mark, species) else fail unclear
    parts.push(places)
  }

  :symbols(if parts.any(part => part.is_empty()) { [] } else { parts.flat_map(part => part) })
}

// A trait is one column of the grid.
import unicode
import ./state_sets { State, StateSet, max_states }

// `cells` has the states of each species, by name. Several mean "one of these", and a species that
// isn't there is unknown.
pub type Trait {
  pub name: Text,
  pub readonly states: List<Text>,
  pub readonly cells: Map<Text, StateSet> = Map(),
}
  claim 2 <= @states.size <= max_states
  claim every _, cell in @cells { not cell.is_empty() and cell.is_among(@states.size) }

pub fn Trait.new(name: Str, states: [Text]) -> Trait {
  require 2 <= states.size <= max_states

  Trait { name, states }
}

// An unknown cell is empty.
pub fn Trait.cell_of(self, species: Str) -> StateSet { @cells.get(species) else StateSet {} }

// This is none for a cell of several states, as well as for an unknown one.
pub fn Trait.state_of(self, species: Str) -> State? { @cell_of(species).only() }

pub fn Trait.has_cell_of_several(self) -> Bool { @cells.any((_, cell) => cell.is_several()) }

pub fn Trait.set_cell(edit self, species: Str, cell: StateSet) {
  require cell.is_among(@states.size)
  claim @cell_of(species) == cell and @states == old @states and @name == old @name
  claim every other: Text { other == species or @cell_of(other) == old @cell_of(other) }

  if cell.is_empty() { _ = @cells.swap_remove(species) } else { @cells[species] = cell }
}

// Gives a cell just one state, or makes it unknown.
pub fn Trait.paint(edit self, species: Str, state: State?) {
  require (state else 0) < @states.size
  claim @cell_of(species) == StateSet.just(state) and @states == old @states and @name == old @name
  claim every other: Text { other == species or @cell_of(other) == old @cell_of(other) }

  @set_cell(species, StateSet.just(state))
}

// Each species has the cell that it had under its former name, and all the others are unknown.
pub spec fn Trait.is_carried(self, former_names: Map<Text, Text>, after: Trait) -> Bool {
  after.name == @name and after.states == @states and every species: Text {
    after.cell_of(species)
      == if former_names.get(species) is some(former) { @cell_of(former) } else { StateSet {} }
  }
}

pub fn Trait.carried_to(self, former_names: Map<Text, Text>) -> Trait {
  claim @is_carried(former_names, result)

  var carried = Trait(@name, @states)
  for species, former in former_names {
    invariant every other: Text {
      carried.cell_of(other)
        == if former_names.get(other) is some(name) and not _rest.has(other) {
          @cell_of(name)
        } else {
          StateSet {}
        }
    }

    carried.set_cell(species, @cell_of(former))
  }

  carried
}

// Word processors and spreadsheets put an en dash, an em dash or a minus sign in place of "-".
pub fn with_plain_dash(word: Str) -> Str {
  if word is "–" | "—" | "−" { "-" } else { word }
}

// Whether a word in a table is a way to write "unknown", given all the words in its column.
pub fn means_unknown(word: Str, column: [Text]) -> Bool {
  match with_plain_dash(word).lower_ascii() {
    "-" => not column.has("+")
    "n" => column.any(other => is_base(other))
      and column.all(
        other => is_base(other)
          or with_plain_dash(other) is "-" | "n" | "N"
          or is_always_unknown(other)
      )
    else => is_always_unknown(word)
  }
}

pub fn is_always_unknown(word: Str) -> Bool {
  word.lower_ascii() is "" | "?" | "na" | "n/a" | "#n/a" | "n.a." | "nan" | "unknown"
}

pub fn is_base(word: Str) -> Bool { word.upper_ascii() is "A" | "C" | "G" | "T" | "U" }

// Whether a state may be meant as a code for an uncertain base. It may as well be an amino acid.
pub fn Trait.has_base_codes(self) -> Bool {
  @states.any(state => is_base(state))
    and @states.any(state => state.upper_ascii() is "N" | "R" | "Y")
}

expect means_unknown("-", ["0", "1", "-"]) and not means_unknown("-", ["+", "-"])
expect means_unknown("N", ["A", "G", "N"]) and not means_unknown("N", ["Y", "N"])

// Whether a tidied name is spelled as a list of states. To take that for a state of its own would
// give a wrong count. Ask `means_unknown` first, since N/A is spelled like a list.
pub fn lists_several(name: Str) -> Bool {
  spaced = unicode.words(name).join(" ")
  is_digit_list(name) or is_bracketed_list(spaced) or is_sum(spaced) or has_joiner(spaced)
}

const list_marks = ascii_set(`/&{}(), `)

// As in 0/1, 0&1, {01} or (01).
fn is_digit_list(name: Str) -> Bool {
  name.find_in(list_marks) is not none and is_digits_among(name, list_marks)
}

const marks_in_brackets = ascii_set(" ,;+")

// As in [01] or [0 1].
fn is_bracketed_list(name: Str) -> Bool {
  inside = name.strip_prefix("[")?.strip_suffix("]") else return false
  is_digits_among(inside, marks_in_brackets)
}

// Whether the text has two or more digits, and otherwise only these marks.
fn is_digits_among(text: Str, marks: AsciiSet) -> Bool {
  text.bytes.count(byte => byte.is_digit()) >= 2
    and text.bytes.all(byte => byte.is_digit() or marks.has(byte))
}

// As in 0+1. A number may have a decimal comma.
fn is_sum(name: Str) -> Bool {
  parts = name.replace(",", ".").split('+').list()
  parts.size >= 2 and parts.all(part => part.trim().to_float() is not none)
}

// As in A/G, "herb & shrub", 0|1 or "red (or brown)". A hyphen doesn't set a word apart.
fn has_joiner(name: Str) -> Bool {
  words = unicode
    .split_where(name, c => c is ' ' | ',' | ';' | '(' | ')' | '[' | ']' | '{' | '}')
    .filter(word => not word.is_empty())
  has_inside(name.bytes, byte => byte is '/' | '&' | '|')
    or has_inside(words, word => word.lower_ascii() == "or")
}

// Whether any item but the first and the last is wanted.
fn has_inside<T>(items: [T], is_wanted: fn(T) -> Bool) -> Bool {
  items.size >= 3 and items[1..items.size - 1].any(is_wanted)
}

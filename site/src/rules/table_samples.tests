// What the tests of tables share: ways to read one back, and awkward names to put in one.
import ./helpers { described, six_species, study_of, table_with }
import ./names
import ./readings { Reading }
import ./spreadsheet { read }

// Each trait of a table, or else why it's refused.
pub fn traits_in(text: Str, newick: Str = six_species) -> List<Text> {
  study = study_of(newick)
  reading = read(text, study) catch e { return [e.message] }
  reading.columns.map(column => described(study.tree, column))
}

pub fn refusal(text: Str, newick: Str = six_species) -> Text? {
  _ = read(text, study_of(newick)) catch e { return e.message }
  none
}

// How a table of one trait is read, with these cells from A downward.
pub fn reading_of(cells: [Text]) -> Reading {
  read(table_with(cells), study_of(six_species)) catch e { panic("{e.message}") }
}

pub const with_turtle = "(A,(B,(C,Sea_turtle)))"

pub fn pick(choices: [Text], number: u8) -> Text { choices[Int(number) % choices.size] }

pub type Pieces = List<u8> where it.size <= 7

const marks: List<Text> = ["a", "1", " ", ",", ";", "|", "\"", "'", "=", "+", "-", "@", "_"]

pub fn marked_name(chosen: Pieces) -> Text {
  names.tidy(chosen.map(number => pick(marks, number)).join(""))
}

pub const separators: List<Text> = [",", ";", "|", "\t"]

// Each of these is the name of one state, though most have a piece of a list's spelling.
pub const single_names: List<Text> = [
  "annual",
  "dark red",
  "blue-green",
  "orange",
  "color morph",
  "thorn",
  "OR",
  "or less",
  "d'or type",
  "gold-or-so",
  "é",
  "A",
  "0",
  "10",
  "1.5",
  "2+",
  "+1",
  "A+B",
  "1e+5",
  "[1]",
  "[red]",
  "[10-20]",
  "[12 mm]",
  "/a",
  "a&",
  "|",
  "red, brown",
  `{ag}`,
  `{AN}`,
  "(2C)",
  "(01]",
  "0;1",
  "`red`",
  "a`b",
]

// These can be joined to others as they are.
const joinable_names: List<Text> = [
  "annual", "dark red", "color morph", "OR", "d'or type", "é", "A", "0", "10", "1.5", "2+", "A+B",
  "[1]", "[10-20]",
]

const numbers: List<Text> = ["0", "1", "12", "0.5", "2,5", "-1"]

pub type Way =
  | slash
  | ampersand
  | bar
  | word
  | loud_word
  | aside
  | plus
  | brackets
  | bracketed_commas

pub type Gap = tight | space | no_break_space

// A cell that lists two or more states. The numbers choose which.
pub data Listing { way: Way, gap: Gap, first: u8, second: u8, more: u8? }

pub fn Listing.names(self) -> List<Text> {
  chosen = [@first, @second] + (@more.map(number => List.filled(1, number)) else [])
  match @way {
    :plus => chosen.map(number => pick(numbers, number))
    :brackets | :bracketed_commas => chosen.map(number => "{number % 10}")
    :aside => chosen.map(number => pick(single_names, number))
    else => chosen.map(number => pick(joinable_names, number))
  }
}

pub fn Listing.is_refused(self) -> Bool { @way is :aside | :plus }

pub fn Listing.cell(self) -> Text {
  words = @names()
  gap = match @gap {
    :tight => ""
    :space => " "
    :no_break_space => "\u{a0}"
  }

  space = if @gap == :tight { " " } else { gap }
  match @way {
    :slash => words.join("{gap}/{gap}")
    :ampersand => words.join("{gap}&{gap}")
    :bar => words.join("{gap}|{gap}")
    :word => words.join("{space}or{space}")
    :loud_word => words.join("{space}OR{space}")
    :aside => "{words[0]}{gap}(Or{space}{words[1]})"
    :plus => words.join("{gap}+{gap}")
    :brackets => "[{words.join(gap)}]"
    :bracketed_commas => "[{gap}{words.join(",{gap}")}{gap}]"
  }
}

const wholes: List<Text> = ["0", "1", "10", "100", "-1", "+1", "−2", "01"]

pub table Ending | spelling: Str | is_whole: Bool {
  bare           | ""            | true
  one_zero       | ".0"          | true
  three_zeros    | ".000"        | true
  half           | ".5"          | false
  padded_half    | ".50"         | false
  hundredth      | ".01"         | false
  two_points     | ".0.0"        | false
  unit           | ".0 m"        | false
}

pub data Number { whole: u8, ending: Ending }

// Few numbers are used at once, so that a column often has one of them twice.
fn Number.digits(self, shift: u8) -> Text { pick(wholes, @whole % 3 + shift % 8) }

pub fn Number.text(self, shift: u8) -> Text { "{@digits(shift)}{@ending.spelling}" }

pub fn Number.is_same(self, other: Number) -> Bool {
  @whole % 3 == other.whole % 3
    and (@ending == other.ending or (@ending.is_whole and other.ending.is_whole))
}

// Splits a NEXUS file into its blocks and their commands, and reads the words of a command.
import scan { Scanner }
import unicode
import ../names
import ../quoting
import ../readings { Refusal }

// `name` is in lower case. Comments in `body` are blanked, so each byte is still as far past
// `start` as it is in the file.
pub data Command { name: Text, body: Text, start: Size }

pub data Block { name: Text, commands: List<Command> = [] }

const signature = "#nexus"

pub fn is_nexus(text: Str) -> Bool {
  unicode.trim(text).first_bytes(signature.size).lower_ascii() == signature
}

pub fn blocks_in(text: Str) -> List<Block> fails Refusal {
  require is_nexus(text)

  var input = scan.new(text)
  _ = input.eat_until('#')
  _ = input.eat(input.rest.first_bytes(signature.size))

  var blocks = List<Block>(), is_inside = false
  while not input.is_at_end() {
    command = read_command(edit input)
    match command.name {
      "begin" => {
        blocks.push(Block { name: unicode.trim(command.body).lower_ascii() })
        is_inside = true
      }
      "end" | "endblock" => is_inside = false
      else => if is_inside { blocks[blocks.size - 1].commands.push(command) }
    }
  }

  blocks
}

pub fn Block.bodies_of(self, name: Str) -> List<Text> {
  @commands.filter(command => command.name == name).map(command => command.body)
}

const command_marks = ascii_set(`;['"`)
const before_quote = ascii_set(" \t\r\n=,;()]/*")
const letters = ascii_set_where(byte => byte.is_letter())

fn read_command(edit input: Scanner) -> Command fails Refusal {
  start = input.offset()
  var text = ""
  loop {
    text.add(input.eat_until_one_of(command_marks))
    if input.is_at_end() or input.eat(";") { break }
    at = input.offset()
    if input.peek_byte() == '[' {
      skip_comment(edit input)
      text.add(" ".repeat(input.offset() - at))
      continue
    }

    // Inside a word, as in 5'_end, a quote is a character like any other.
    is_opening = before_quote.has(input.text[at - 1])
    if is_opening { _ = read_quoted(edit input) } else { _ = input.next() }
    text.add(input.text_since(at))
  }

  var words = scan.new(text)
  skip_spaces(edit words)
  name = words.eat_while(letters).lower_ascii()
  Command { name, body: words.rest, start: start + words.offset() }
}

const comment_marks = ascii_set("[]")

// One comment may be inside another.
fn skip_comment(edit input: Scanner) fails Refusal {
  opening = input.offset()
  var depth = 0
  loop {
    _ = input.eat_until_one_of(comment_marks)
    mark = input.next() else fail refusal_at(input.text, opening, "This comment is never closed.")
    depth += if mark == '[' { 1 } else { -1 }
    if depth == 0 { return }
  }
}

fn read_quoted(edit input: Scanner) -> Text fails Refusal {
  quoting.read_quoted(edit input) catch mistake {
    fail refusal_at(input.text, mistake.offset, mistake.message)
  }
}

pub fn refusal_at(text: Str, offset: Size, message: Str) -> Refusal {
  place = scan.position(text, offset)
  Refusal { message: "Line {place.line}, column {place.column}: {message}" }
}

pub fn skip_spaces(edit input: Scanner) { _ = input.eat_chars_while(c => c.is_space()) }

// Skips spaces, and then the mark if it's next.
pub fn eat_mark(edit input: Scanner, mark: Str) -> Bool {
  skip_spaces(edit input)
  input.eat(mark)
}

// A word ends at a space or at one of `enders`, and it's none if there's nothing before that. NEXUS
// would end it at any punctuation, but many files leave a hyphen or a bracket unquoted.
pub fn read_word(edit input: Scanner, enders: Str = "") -> Text? fails Refusal {
  skip_spaces(edit input)
  if is_quote_next(input) { return read_quoted(edit input) }
  word = input.eat_chars_while(c => not c.is_space() and not enders.contains("{c}"))
  if word.is_empty() { none } else { word }
}

// The same for a name, in which an underscore outside quotes stands for a space.
pub fn read_name(edit input: Scanner, enders: Str = "") -> Text? fails Refusal {
  skip_spaces(edit input)
  is_quoted = is_quote_next(input)
  word = try read_word(edit input, enders: enders)
  names.tidy(if is_quoted { word } else { word.replace("_", " ") })
}

fn is_quote_next(input: Scanner) -> Bool { input.peek_byte() is some('\'' | '"') }

// The names up to the next comma, which is skipped, or up to the end.
pub fn read_names(edit input: Scanner) -> List<Text> fails Refusal {
  var found = List<Text>()
  while read_name(edit input, enders: ",") is some(name) { found.push(name) }
  _ = input.eat(",")
  found
}

// Names the traits of a NEXUS matrix, and their states.
import scan { Scanner }
import ../names
import ../readings { Refusal }
import ../spellings { means_unknown, with_plain_dash }
import ./blocks { Block, read_name, read_names }

// `states` has a label for each of the first symbols. A label that's missing is blank.
pub data Labels { name: Text = "", states: List<Text> = [] }

pub fn labels_of(block: Block, count: Size) -> List<Labels> fails Refusal {
  var all = List.filled(count, Labels {})
  for command in block.commands {
    var input = scan.new(command.body)
    match command.name {
      "charlabels" => {
        var given = List<Text>()
        while not input.is_at_end() { given.append(read_names(edit input)) }
        if given.size > count {
          fail Refusal { message: "CHARLABELS has {given.size} names, but NCHAR is {count}." }
        }

        for position, name in given { all[position].name = name }
      }
      "statelabels" => while read_position(edit input, command.name, count) is some(position) {
        all[position].states = read_names(edit input)
      }
      "charstatelabels" => while read_position(edit input, command.name, count) is some(position) {
        var words = List<Text>()
        while read_name(edit input, enders: ",/") is some(word) { words.push(word) }
        _ = input.eat("/")
        all[position] = Labels { name: names.tidy(words.join(" ")), states: read_names(edit input) }
      }
      else => {}
    }
  }

  all
}

// Reads the number that starts an entry, which counts from 1. It's none at the end.
fn read_position(edit input: Scanner, command: Str, count: Size) -> Size? fails Refusal {
  while blocks.eat_mark(edit input, ",") {}
  if input.is_at_end() { return none }
  word = blocks.read_word(edit input, enders: ",/") else "/"
  if word.to_int() is some(number) and 1 <= number <= count { return number - 1 }
  fail Refusal {
    message: "{command.upper_ascii()} has “{word}” where a trait's number, from 1 to {count}, should be.",
  }
}

pub fn Labels.trait_name(self, position: Size) -> Text {
  if @name.is_empty() { "Character {position + 1}" } else { "{position + 1}. {@name}" }
}

// The places of a trait's states among the symbols. If every species is alike, it still needs a
// second state to paint with.
pub fn Labels.places(self, used: [Size]) -> List<Size> {
  var places = Set.of(used)
  for place, label in @states {
    if not label.is_empty() { places.add(place) }
  }

  for spare in 0..2 {
    if places.size < 2 { places.add(spare) }
  }

  places.into_list().sorted()
}

// A state is named by its symbol if its label won't do. That name may then be another's label.
pub fn Labels.state_names(self, places: [Size], symbols: [Text]) -> List<Text> {
  plain: List<Text> = places.map(place => symbols.get(place) else "state {place + 1}")
  var chosen = List.filled_by(places.size, state => {
    label: Text = with_plain_dash(@states.get(places[state]) else "")
    if names.key_of(label).is_empty() { plain[state] } else { label }
  })

  loop {
    next = List.filled_by(places.size, state => if is_unfit(chosen[state], chosen) {
      plain[state]
    } else {
      chosen[state]
    })

    if next == chosen { return chosen }
    chosen = next
  }
}

fn is_unfit(name: Str, all: [Text]) -> Bool {
  means_unknown(name, all) or all.count(other => names.key_of(other) == names.key_of(name)) > 1
}

const state_names: List<Text> = ["absent", "present", "Absent", "Present", "0", "dark red"]

fn headline_for(names: [Text]) -> Text {
  // The trait has one more state, which isn't in doubt.
  column = Trait("X", ["certain"] + names)
  doubts = List.filled_by(names.size, index => Origins { state: index + 1, least: 1, most: 2 })
  headline(column, :unclear(doubts))
}

test "a verdict on one state in doubt" {
  expect headline_for(["present"]) == "May have arisen more than once"
  expect headline_for(["absent"]) == "May have been lost more than once"
  expect headline_for(["bare"]) == "“bare” may have arisen more than once"
}

type Choices = List<u8> where 2 <= it.size <= 5

test "whichever states are in doubt, each thing that may have happened is said to be repeated" (
  choices: Choices,
) {
  var left = copy state_names
  var names = List<Text>()
  for choice in choices { names.push(left.remove(Int(choice) % left.size)) }

  verdict = headline_for(names)
  for verb in ["arisen", "lost"] {
    for position, rest in verdict.split_text(verb).list() {
      expect position == 0 or rest.starts_with(" more than once")
    }
  }

  if names.map(name => name.lower_ascii()).sorted() == ["absent", "present"] {
    expect verdict == "May have been lost more than once, or arisen more than once"
  } else {
    quoted = verdict.split_text("“").list()[1..].map(rest => Text(rest.cut_text("”").0))
    expect quoted == names and verdict.ends_with("” may have arisen more than once")
  }
}

const mixed_names: List<Text> = ["0", "1", "2", "7", "10", "1.5", "-1", "a", "B", "é", "2+", "red"]

type Picks = List<u8> where 2 <= it.size <= 8

test "each state has a symbol of its own, which can't be taken for another number" (picks: Picks) {
  var left = copy mixed_names
  var names = List<Text>()
  for pick in picks { names.push(left.remove(Int(pick) % left.size)) }

  shown = List.filled_by(names.size, state => symbol(Trait("X", names), state).lower_ascii())
  expect Set.of(shown).size == names.size
  for state, mark in shown {
    expect mark.char_count() == 1 and mark != "?"

    // It isn't the name of any other state.
    expect (names.find_where(name => name.lower_ascii() == mark) else state) == state
    if names[state].to_float() is not none and mark.to_float() is not none {
      expect mark == names[state]
    }
  }
}

// Reads a verdict as a person does, into each state and how often it's said to have arisen. A
// clause with no name goes on about the state before it, or else is about the feature itself.
fn understood(verdict: Str) -> List<Text> {
  var found = List<Text>(), subject: Text? = none
  for clause in verdict.replace(" and ", ", ").split_text(", ") {
    (before, after) = clause.cut_text("” ")
    if after is not none { subject = before.replace("“", "") }
    rest = (after else clause).lower_ascii()
    found.push(
      if rest.strip_prefix("was lost ") is some(often) {
        if subject is some(name) { "a loss of {name} {often}" } else { "absent {often}" }
      } else {
        "{subject else "present"} {rest.replace("arose ", "")}"
      }
    )
  }

  found
}

type Arisen = List<u8> where 1 <= it.size <= 5

test "whichever states arose repeatedly, each is understood to have arisen as often as it did" (
  choices: Arisen,
) {
  var left = copy state_names
  var names = List<Text>()
  for choice in choices { names.push(left.remove(Int(choice) % left.size)) }

  repeats = List.filled_by(names.size, index => Origins {
    state: index + 1,
    least: index + 3,
    most: index + 3,
  })

  verdict = headline(Trait("X", ["at the root"] + names), :convergent(repeats))
  expect understood(verdict)
    == List.filled_by(names.size, index => "{names[index]} {index + 3} times")

  is_plain = names.all(name => name is "absent" | "present")
  expect verdict.split_text("“").list().size - 1 == if is_plain { 0 } else { names.size }
}

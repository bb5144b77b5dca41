const state_names: List<Text> = ["absent", "present", "Absent", "Present", "0", "dark red"]

fn headline_for(names: [Text]) -> Text {
  // The trait has one more state, which isn't in doubt.
  column = Trait("X", ["certain"] + names)
  doubts = List.filled_by(names.size, index => Origins { state: index + 1, least: 1, most: 2 })
  headline(column, :unclear(doubts))
}

test "a verdict on one state in doubt" {
  expect headline_for(["present"]) == "May have arisen more than once"
  expect headline_for(["absent"]) == "May have been lost more than once"
  expect headline_for(["bare"]) == "“bare” may have arisen more than once"
}

type Choices = List<u8> where 2 <= it.size <= 5

test "whichever states are in doubt, each thing that may have happened is said to be repeated" (
  choices: Choices,
) {
  var left = copy state_names
  var names = List<Text>()
  for choice in choices { names.push(left.remove(Int(choice) % left.size)) }

  verdict = headline_for(names)
  for verb in ["arisen", "lost"] {
    for position, rest in verdict.split_text(verb).list() {
      expect position == 0 or rest.starts_with(" more than once")
    }
  }

  if names.map(name => name.lower_ascii()).sorted() == ["absent", "present"] {
    expect verdict == "May have been lost more than once, or arisen more than once"
  } else {
    quoted = verdict.split_text("“").list()[1..].map(rest => Text(rest.cut_text("”").0))
    expect quoted == names and verdict.ends_with("” may have arisen more than once")
  }
}

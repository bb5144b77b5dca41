// A trait's name and states while they're being edited.
import ./names
import ./spellings { means_unknown, with_plain_dash }
import ./studies { max_traits }
import ./state_sets { State, StateSet, max_states }
import ./traits { Trait }

// `source` is the state that this one was before the edit, or none if it's new.
pub data StateDraft { key id: Int, name: Text, source: State? }

pub data Draft { name: Text, states: List<StateDraft> }

pub fn Draft.of(column: Trait) -> Draft {
  claim result.name == column.name and result.states.size == column.states.size
  claim every state in 0..column.states.size {
    result.states[state].name == column.states[state]
      and result.states[state].source == State(state)
  }

  states = List.filled_by(column.states.size, state => StateDraft {
    id: state,
    name: column.states[state],
    source: State(state),
  })

  Draft { name: column.name, states }
}

pub fn Draft.add_state(edit self) {
  id = (@states.map(state => state.id).max() else 0) + 1
  @states.push(StateDraft { id, name: "", source: none })
}

fn Draft.state_names(self) -> List<Text> { @states.map(state => names.tidy(state.name)) }

// Says what has to be mended first, if anything does. `taken` has the other traits' names.
pub fn Draft.problem(self, taken: [Text]) -> Text? {
  states = @state_names()
  if taken.size >= max_traits { return "This page takes up to {max_traits} traits." }
  if names.key_of(@name).is_empty() { return "Give the trait a name." }
  if taken.any(other => names.key_of(other) == names.key_of(@name)) {
    return "Another trait has that name."
  }

  if not 2 <= states.size <= max_states { return "A trait has from 2 to {max_states} states." }
  if states.any(state => state.is_empty()) { return "Give each state a name." }
  if names.first_repeat(states.map(state => Text(with_plain_dash(state)))) is some(state) {
    return "Two states are called “{state}”."
  }

  if states.first_where(state => means_unknown(state, states)) is some(state) {
    return "“{state}” stands for an unknown cell, which every trait can have already."
  }

  none
}

// The cell has just the states whose sources it had before.
pub spec fn Draft.is_followed(self, before: StateSet, after: StateSet) -> Bool {
  every state: State {
    after.has(state)
      == (state < @states.size and @states[state].source is some(source) and before.has(source))
  }
}

fn Draft.followed(self, before: StateSet) -> StateSet {
  require @states.size <= max_states
  claim @is_followed(before, result)

  places = List.filled_by(@states.size, state => State(state))
  StateSet.of(places.filter(state => @states[state].source is some(source) and before.has(source)))
}

// A cell follows its states to their new places. If they're all gone, it becomes unknown.
pub fn Draft.applied_to(self, original: Trait) -> Trait {
  require 2 <= @states.size <= max_states
  claim result.name == names.tidy(@name)
  claim result.states == @states.map(state => names.tidy(state.name))
  claim every species: Text {
    @is_followed(original.cell_of(species), result.cell_of(species))
  }

  var revised = Trait(names.tidy(@name), @state_names())
  for species, cell in original.cells {
    invariant every other: Text {
      if _rest.has(other) {
        revised.cell_of(other).is_empty()
      } else {
        @is_followed(original.cell_of(other), revised.cell_of(other))
      }
    }

    revised.set_cell(species, @followed(cell))
  }

  revised
}

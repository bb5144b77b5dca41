// The states that one cell has. They're kept as bits, since every step of Undo copies the grid.

// The page has a color for each state, and more than this many are hard to tell apart.
pub const max_states = 8

// A state's position among its trait's states.
pub type State = Size

pub data StateSet { bits: u8 = 0 }

pub fn StateSet.has(self, state: State) -> Bool {
  state < max_states and ((@bits >> state) & 1) == 1
}

// The set of one state, or the empty one for none.
pub fn StateSet.just(state: State?) -> StateSet {
  require (state else 0) < max_states
  claim every other: State { result.has(other) == (state == other) }
  claim result.only() == state and result.is_empty() == (state is none)

  StateSet { bits: u8(1) << (state else return StateSet {}) }
}

pub fn StateSet.of(states: [State]) -> StateSet {
  require every state in states { state < max_states }
  claim every state: State { result.has(state) == states.has(state) }

  var set = StateSet {}
  for state in states { set = set.union(StateSet.just(state)) }

  set
}

pub fn StateSet.union(self, other: StateSet) -> StateSet {
  claim every state: State { result.has(state) == (@has(state) or other.has(state)) }

  StateSet { bits: @bits | other.bits }
}

pub fn StateSet.overlaps(self, other: StateSet) -> Bool {
  claim result == any state in 0..max_states { @has(state) and other.has(state) }

  (@bits & other.bits) != 0
}

pub fn StateSet.is_empty(self) -> Bool {
  claim result == every state in 0..max_states { not @has(state) }

  @bits == 0
}

// Whether a trait with this many states has all of these.
pub fn StateSet.is_among(self, count: Size) -> Bool {
  claim result == every state in 0..max_states { state < count or not @has(state) }

  count >= max_states or (@bits >> count) == 0
}

pub fn StateSet.size(self) -> Int {
  claim result == range_list(0, max_states).count(state => @has(state))

  @bits.count_ones()
}

pub fn StateSet.is_several(self) -> Bool { @size() > 1 }

// The state, if there's exactly one.
pub fn StateSet.only(self) -> State? {
  claim if result is some(state) {
    state < max_states and every other: State { @has(other) == (other == state) }
  }

  claim (result is none) == (@is_empty() or @is_several())

  if @is_empty() or @is_several() { none } else { State(@bits.trailing_zeros()) }
}

pub fn StateSet.list(self) -> List<State> {
  claim every state: State { result.has(state) == @has(state) }

  List.filled_by(max_states, state => State(state)).filter(state => @has(state))
}

// An empty cell is unknown, and so rules nothing out.
pub fn StateSet.allows(self, state: State) -> Bool { @is_empty() or @has(state) }

expect StateSet.of([7, 0, 2, 0]).list() == [0, 2, 7]
expect StateSet.of([7]).only() == 7 and StateSet.of([1, 2]).only() is none

// A valve's reports, as it sent them. One that has its moment to itself is stored as a position,
// and two that share a moment are stored as a tie. Callers needn't know which.
import ./state { Position, State, Tie }
import ./units { Id }

// The reports that a tie stands for, in the order that they're listed.
const tied: [Position; 2] = [:closed, :open]

pub fn has(state: State, valve: Id, at: Moment, position: Position) -> Bool {
  state.positions.get((valve, at)) == position or state.ties.has((valve, at))
}

// Returns them in order of time.
pub fn between(state: State, valve: Id, from: Moment, to: Moment) -> List<(Moment, Position)> {
  positions = state.positions.all().from((valve, from)).before((valve, to))
  var reports = positions.map(row => (row.key().1, row.value()))
  for (_, at) in state.ties.all().from((valve, from)).before((valve, to)).keys() {
    for position in tied { reports.push((at, position)) }
  }

  reports.sorted_by(((at, _)) => at)
}

// How many `between` would return. This doesn't read them.
pub fn count(state: State, valve: Id, from: Moment, to: Moment) -> Int {
  positions = state.positions.all().from((valve, from)).before((valve, to)).count()
  ties = state.ties.all().from((valve, from)).before((valve, to)).count()
  positions + ties * tied.size
}

pub fn has_any_before(state: State, valve: Id, moment: Moment) -> Bool {
  count(state, valve, Moment.epoch(), moment) > 0
}

// Adds a report that the valve doesn't have yet. If it has the opposite one, they make a tie.
pub fn add(edit state: State, valve: Id, at: Moment, position: Position) {
  if state.positions.has((valve, at)) {
    state.positions.remove((valve, at))
    state.ties.insert((valve, at), Tie {})
  } else {
    state.positions.insert((valve, at), position)
  }
}

// Removes a report that the valve has. If that was half of a tie, the opposite one is left.
pub fn remove(edit state: State, valve: Id, at: Moment, position: Position) {
  if state.ties.has((valve, at)) {
    state.ties.remove((valve, at))
    state.positions.insert((valve, at), if position is :open { :closed } else { :open })
  } else {
    state.positions.remove((valve, at))
  }
}

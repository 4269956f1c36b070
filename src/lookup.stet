// A lookup table, which has a row for each state and a column for each duty.
import graph { Graph }
import ./rules { Duty, Rule, permits }

part proofs/lookup

// A row's position in its table.
pub type State = Size

// For each duty, the state that it leads to, or none if it isn't allowed.
pub type Row = List<State?>

pub data Table {
  duty_count: Size,
  rows: List<Row>,
  starts: List<State>,  // The state after each of the pasts that the table was compiled for.
}

pub fn Table.next(self, state: State, duty: Duty) -> State? { @rows[state][duty] }

pub fn Table.allows_nothing(self, state: State) -> Bool { @rows[state].all(cell => cell is none) }

// Returns which states lead to which, whatever the duty.
pub fn Table.graph(self) -> Graph {
  Graph.of(@rows, (edges, row) => {
    for cell in row { edges.add(cell else continue) }
  })
}

pub spec fn Table.cell(self, state: Int, duty: Duty) -> State? {
  if 0 <= state < @rows.size and duty < @rows[state].size { @rows[state][duty] } else { none }
}

// Every state that the table names has a row.
pub spec fn Table.is_closed(self) -> Bool {
  (every start in @starts { start < @rows.size }) and every row in @rows {
    every cell in row {
      if cell is some(next) { next < @rows.size }
    }
  }
}

// The state after the first `count` days of the roster, or none if the table refuses one of them.
pub spec fn Table.walk(self, start: State, roster: [Duty], count: Int) -> State? {
  if count <= 0 or count > roster.size { return start }
  state = @walk(start, roster, count - 1) else return none
  @cell(state, roster[count - 1])
}

pub spec fn Table.accepts(self, start: State, roster: [Duty]) -> Bool {
  @walk(start, roster, roster.size) is not none
}

// Unlike a List in code, this can be any length, so another day can always be added.
pub spec data AnyRoster { days: List<Duty> }

// A number of days, with no limit.
pub spec data Horizon { days: Int }

// At least this many days can be filled from the state.
pub spec fn Table.lasts(self, state: State, days: Int) -> Bool {
  any later: AnyRoster { later.days.size >= days and @accepts(state, later.days) }
}

pub spec fn Table.is_endless(self, state: State) -> Bool {
  every horizon: Horizon { @lasts(state, horizon.days) }
}

// This table's `state` accepts the same rosters as the other table's `other_state`.
pub spec fn Table.has_same_future(self, state: State, other: Table, other_state: State) -> Bool {
  every roster: AnyRoster {
    @accepts(state, roster.days) == other.accepts(other_state, roster.days)
  }
}

pub spec fn Table.has_distinct_futures(self) -> Bool {
  every a in 0..@rows.size {
    every b in 0..@rows.size {
      if @has_same_future(a, self, b) { a == b }
    }
  }
}

pub spec fn Table.is_reachable(self, state: State) -> Bool {
  any start in @starts {
    any roster: AnyRoster { @walk(start, roster.days, roster.days.size) == state }
  }
}

pub spec fn Table.has_no_unused_state(self) -> Bool {
  every state in 0..@rows.size { @is_reachable(state) }
}

// From each start, the two tables accept the same rosters.
pub spec fn Table.is_equivalent_to(self, other: Table) -> Bool {
  other.starts.size == @starts.size
    and every index, start in @starts { @has_same_future(start, other, other.starts[index]) }
}

// No table that accepts the same rosters has fewer states.
pub spec fn Table.is_smallest(self) -> Bool {
  every other: Table {
    if other.is_closed() and @is_equivalent_to(other) { @rows.size <= other.rows.size }
  }
}

// From each start, the table accepts exactly the rosters that the rules accept after that past.
pub spec fn Table.is_exact(self, rules: [Rule], duty_count: Int, pasts: [List<Duty>]) -> Bool {
  @starts.size == pasts.size and every index in 0..pasts.size {
    every roster: AnyRoster {
      @accepts(@starts[index], roster.days) == permits(rules, duty_count, pasts[index], roster.days)
    }
  }
}

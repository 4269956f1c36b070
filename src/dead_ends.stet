// Looks past a roster's last day. A state is doomed if, however the days after it are filled, one
// comes with no possible duty.
import bitset { BitSet }
import ./completion { Outcome }
import ./lookup { Row, State, Table }
import ./rules { Duties }

pub type DeadEnds =
  | every_way             // No way to fill the roster can be carried on for ever.
  | by_day(List<Duties>)  // For each day, the offers that no such way has there.

// Returns the table without its steps into doomed states, or none if it has no doomed state.
pub fn pruned(lookup: Table) -> Table? {
  doomed = doomed_states(lookup)
  if doomed.is_empty() { return none }
  Table { ..lookup, rows: lookup.rows.map(row => without_steps_into(doomed, row)) }
}

fn without_steps_into(doomed: BitSet, row: Row) -> Row {
  row.map(cell => if cell is some(next) and doomed.has(next) { none } else { cell })
}

fn doomed_states(lookup: Table) -> BitSet {
  var doomed = BitSet.new()
  while any state, row in lookup.rows { leads_only_into(doomed, row) and not doomed.has(state) } {
    // In this order a doomed state comes after all that it leads to, so one pass finds them all.
    for state in lookup.graph().strongly_connected_components().order {
      if leads_only_into(doomed, lookup.rows[state]) { doomed.add(state) }
    }
  }

  doomed
}

fn leads_only_into(doomed: BitSet, row: Row) -> Bool {
  row.all(cell => if cell is some(next) { doomed.has(next) } else { true })
}

// `outcome` is what the whole table gave for these slots, and `pruning` is what `pruned` returned.
pub fn find(pruning: Table?, start: State, slots: [Duties], outcome: Outcome) -> DeadEnds {
  :offers(offers) = outcome else return :every_way
  safe = pruning else return :by_day(List.filled(offers.size, Duties()))
  if safe.allows_nothing(start) { return :every_way }
  :offers(lasting) = completion.complete(safe, start, slots) else return :every_way
  :by_day(
    List.filled_by(offers.size, day => offers[day].filter(duty => not lasting[day].has(duty)))
  )
}

// Looks past a roster's last day. A state is doomed if, however the days after it are filled, one
// comes with no possible duty.
import bitset { BitSet }
import ./completion { Outcome, fits, is_solvable, solves }
import ./lookup { AnyRoster, Horizon, Row, State, Table, walk_joined }
import ./rules { Duties, Duty }

part proofs/dead_ends

pub type DeadEnds =
  | every_way             // No way to fill the roster can be carried on for ever.
  | by_day(List<Duties>)  // For each day, the offers that no such way has there.

pub spec fn is_pruning(lookup: Table, pruning: Table?) -> Bool {
  if pruning is some(safe) {
    is_pruned(lookup, safe)
  } else {
    every state in 0..lookup.rows.size { lookup.is_endless(state) }
  }
}

// Returns the table without its steps into doomed states, or none if it has no doomed state.
pub fn pruned(lookup: Table) -> Table? {
  proved require lookup.is_closed()
  claim is_pruning(lookup, result)

  doomed = doomed_states(lookup)
  if doomed.is_empty() { return none }
  Table { ..lookup, rows: lookup.rows.map(row => without_steps_into(doomed, row)) }
}

fn without_steps_into(doomed: BitSet, row: Row) -> Row {
  row.map(cell => if cell is some(next) and doomed.has(next) { none } else { cell })
}

fn doomed_states(lookup: Table) -> BitSet {
  proved require lookup.is_closed()
  claim every state in 0..lookup.rows.size { result.has(state) != lookup.is_endless(state) }
  claim every state in 0..lookup.rows.size {
    result.has(state) != has_way_out(lookup, result, state)
  }

  var doomed = BitSet.new()
  spec var bound = 0
  while any state, row in lookup.rows { leads_only_into(doomed, row) and not doomed.has(state) } {
    // In this order a doomed state comes after all that it leads to, so one pass finds them all.
    for state in lookup.graph().strongly_connected_components().order {
      // Each state that's added lasts at most a day longer than those before it.
      invariant bound >= 0 and all_end_within(lookup, doomed, bound)
      invariant every other: State {
        if doomed.has(other) { not has_way_out(lookup, doomed, other) }
      }

      if leads_only_into(doomed, lookup.rows[state]) {
        proof cornered_state_ends(lookup, doomed, state, bound)
        spec bound += 1
        doomed.add(state)
      }
    }
  }

  prove every state in 0..lookup.rows.size {
    if not doomed.has(state) { lookup.is_endless(state) }
  } by {
    others_are_endless(lookup, doomed, state)
  }

  doomed
}

fn leads_only_into(doomed: BitSet, row: Row) -> Bool {
  row.all(cell => if cell is some(next) { doomed.has(next) } else { true })
}

// The roster fills the slots, and ends in a state that can go on for ever.
pub spec fn escapes(lookup: Table, start: State, slots: [Duties], roster: [Duty]) -> Bool {
  fits(slots, roster)
    and lookup.walk(start, roster, roster.size) is some(end)
    and lookup.is_endless(end)
}

// `outcome` is what `lookup` gave for these slots, and `pruning` is what `pruned` made of it.
pub fn find(
  lookup: Table,
  pruning: Table?,
  start: State,
  slots: [Duties],
  outcome: Outcome,
) -> DeadEnds {
  proved require lookup.is_closed() and start < lookup.rows.size and is_pruning(lookup, pruning)
  proved require completion.is_outcome(lookup, start, slots, outcome)
  claim (result is :by_day(_)) == any roster: List<Duty> { escapes(lookup, start, slots, roster) }
  claim if result is :by_day(named) {
    outcome is :offers(offers) and named.size == slots.size and every day in 0..slots.size {
      every duty: Duty {
        named[day].has(duty)
          == (offers[day].has(duty) and not any roster: List<Duty> {
            escapes(lookup, start, slots, roster) and roster[day] == duty
          })
      }
    }
  }

  :offers(offers) = outcome else return :every_way
  safe = pruning else return :by_day(List.filled(offers.size, Duties()))

  proof pruning_leaves_the_escapes(lookup, pruning, start, slots)
  if safe.allows_nothing(start) { return :every_way }
  :offers(lasting) = completion.complete(safe, start, slots) else return :every_way
  :by_day(
    List.filled_by(offers.size, day => offers[day].filter(duty => not lasting[day].has(duty)))
  )
}

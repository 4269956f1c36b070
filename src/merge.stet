// Merges the states that have the same future choices.
import ./lookup { AnyRoster, Row, State, Table }
import ./partition
import ./rules { Duty }

part proofs/merge

// Returns the smallest table that accepts the same rosters from each start.
pub fn minimize(full: Table) -> Table {
  proved require full.is_closed()
  claim result.is_closed() and result.has_distinct_futures()
  claim if full.has_no_unused_state() { result.has_no_unused_state() }
  claim result.starts.size == full.starts.size
  claim every index in 0..full.starts.size {
    every roster: AnyRoster {
      result.accepts(result.starts[index], roster.days)
        == full.accepts(full.starts[index], roster.days)
    }
  }

  (merged_as, first_members) = number_groups(partition.groups(full))
  merged = Table {
    duty_count: full.duty_count,
    rows: first_members.map(state => renumbered(full.rows[state], merged_as)),
    starts: full.starts.map(state => merged_as[state]),
  }

  // The grouping isn't proved, so its answer is checked.
  if not is_faithful(full, merged, merged_as) { panic("states with different choices were merged") }
  prove every index in 0..full.starts.size {
    every roster: AnyRoster {
      merged.accepts(merged.starts[index], roster.days)
        == full.accepts(full.starts[index], roster.days)
    }
  } by {
    walks_agree(full, merged, merged_as, full.starts[index], roster.days, roster.days.size)
  }

  proof futures_are_distinct(full, merged, merged_as, first_members)
  proof reached_states_stay_reached(full, merged, merged_as, first_members)
  merged
}

// Returns each state's new number, and the first state that has each number. Numbering the groups
// by their first members makes the result independent of how they were found.
fn number_groups(groups: [Size]) -> (List<State>, List<State>) {
  claim result.0.size == groups.size and are_members(result.0, result.1)
  claim every a in 0..groups.size {
    every b in 0..groups.size {
      if groups[a] == groups[b] { result.0[a] == result.0[b] }
    }
  }

  var numbers = Map<Size, State>(), merged_as = List<State>(), first_members = List<State>()
  for state, group in groups {
    invariant merged_as.size == state and first_members.size == numbers.size
    invariant every done in 0..state { numbers.get(groups[done]) == merged_as[done] }

    if not numbers.has(group) { first_members.push(state) }
    merged_as.push(numbers.get_or_insert(group, numbers.size))
  }

  (merged_as, first_members)
}

// Returns true if each state has the same row as the one that it was merged into.
fn is_faithful(full: Table, merged: Table, merged_as: [State]) -> Bool {
  claim if result { mirrors(full, merged, merged_as) }

  merged_as.size == full.rows.size and every state, row in full.rows {
    merged.rows[merged_as[state]] == renumbered(row, merged_as)
  }
}

fn renumbered(row: Row, merged_as: [State]) -> Row {
  claim is_renumbered(row, merged_as, result)

  row.map(cell => cell.map(state => merged_as[state]))
}

// Merges the states that have the same future choices.
import ./lookup { Row, State, Table }
import ./partition
import ./rules { Duty }

// Returns the smallest table that accepts the same rosters from each start.
pub fn minimize(full: Table) -> Table {
  proved require full.is_closed()
  claim result.starts.size == full.starts.size
  claim every index in 0..full.starts.size {
    every roster: List<Duty> {
      result.accepts(result.starts[index], roster) == full.accepts(full.starts[index], roster)
    }
  }

  // Numbering the groups by their first members makes the result independent of how they were
  // found.
  var numbers = Map<Size, State>(), merged_as = List<State>(), first_members = List<State>()
  for state, group in partition.groups(full) {
    if not numbers.has(group) { first_members.push(state) }
    merged_as.push(numbers.get_or_insert(group, numbers.size))
  }

  merged = Table {
    duty_count: full.duty_count,
    rows: first_members.map(state => renumbered(full.rows[state], merged_as)),
    starts: full.starts.map(state => merged_as[state]),
  }

  // The grouping isn't proved, so its answer is checked.
  if not is_faithful(full, merged, merged_as) { panic("states with different choices were merged") }
  prove every index in 0..full.starts.size {
    every roster: List<Duty> {
      merged.accepts(merged.starts[index], roster) == full.accepts(full.starts[index], roster)
    }
  } by {
    walks_agree(full, merged, merged_as, full.starts[index], roster, roster.size)
  }

  merged
}

// Returns true if each state has the same row as the one that it was merged into.
fn is_faithful(full: Table, merged: Table, merged_as: [State]) -> Bool {
  claim if result { mirrors(full, merged, merged_as) }

  merged_as.size == full.rows.size and every state, row in full.rows {
    merged.rows[merged_as[state]] == renumbered(row, merged_as)
  }
}

fn renumbered(row: Row, merged_as: [State]) -> Row {
  claim is_renumbered(row, merged_as, result)

  row.map(cell => cell.map(state => merged_as[state]))
}

spec fn is_renumbered(row: [State?], merged_as: [State], new_row: [State?]) -> Bool {
  new_row.size == row.size and every duty, cell in row {
    if cell is some(next) {
      next < merged_as.size and new_row[duty] == merged_as[next]
    } else {
      new_row[duty] is none
    }
  }
}

spec fn mirrors(full: Table, merged: Table, merged_as: [State]) -> Bool {
  merged_as.size == full.rows.size and every state, row in full.rows {
    merged_as[state] < merged.rows.size
      and is_renumbered(row, merged_as, merged.rows[merged_as[state]])
  }
}

proof fn walks_agree(
  full: Table,
  merged: Table,
  merged_as: [State],
  start: State,
  roster: [Duty],
  count: Int,
) {
  require mirrors(full, merged, merged_as) and start < merged_as.size and 0 <= count <= roster.size
  claim if full.walk(start, roster, count) is some(state) {
    state < merged_as.size and merged.walk(merged_as[start], roster, count) == merged_as[state]
  } else {
    merged.walk(merged_as[start], roster, count) is none
  }

  if count > 0 {
    walks_agree(full, merged, merged_as, start, roster, count - 1)
  }
}

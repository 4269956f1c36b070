// Merges the states that have the same future choices.
import ./lookup { Row, State, Table }
import ./partition

// Returns the smallest table that accepts the same rosters from each start.
pub fn minimize(full: Table) -> Table {
  // Numbering the groups by their first members makes the result independent of how they were
  // found.
  var numbers = Map<Size, State>(), merged_as = List<State>(), first_members = List<State>()
  for state, group in partition.groups(full) {
    if not numbers.has(group) { first_members.push(state) }
    merged_as.push(numbers.get_or_insert(group, numbers.size))
  }

  Table {
    duty_count: full.duty_count,
    rows: first_members.map(state => renumbered(full.rows[state], merged_as)),
    starts: full.starts.map(state => merged_as[state]),
  }
}

fn renumbered(row: Row, merged_as: [State]) -> Row {
  row.map(cell => cell.map(state => merged_as[state]))
}

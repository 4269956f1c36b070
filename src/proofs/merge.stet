// Why the merged table is exact and minimal: each state has the same future as the one that it was
// merged into.
part of merge

spec fn is_renumbered(row: [State?], merged_as: [State], new_row: [State?]) -> Bool {
  new_row.size == row.size and every duty, cell in row {
    if cell is some(next) {
      next < merged_as.size and new_row[duty] == merged_as[next]
    } else {
      new_row[duty] is none
    }
  }
}

spec fn mirrors(full: Table, merged: Table, merged_as: [State]) -> Bool {
  merged_as.size == full.rows.size and every state, row in full.rows {
    merged_as[state] < merged.rows.size
      and is_renumbered(row, merged_as, merged.rows[merged_as[state]])
  }
}

proof fn walks_agree(
  full: Table,
  merged: Table,
  merged_as: [State],
  start: State,
  roster: [Duty],
  count: Int,
) {
  require mirrors(full, merged, merged_as) and start < merged_as.size and 0 <= count <= roster.size
  claim if full.walk(start, roster, count) is some(state) {
    state < merged_as.size and merged.walk(merged_as[start], roster, count) == merged_as[state]
  } else {
    merged.walk(merged_as[start], roster, count) is none
  }

  if count > 0 {
    walks_agree(full, merged, merged_as, start, roster, count - 1)
  }
}

// For each merged state, `members` has one of the states that were merged into it.
spec fn are_members(merged_as: [State], members: [State]) -> Bool {
  every state, member in members { member < merged_as.size and merged_as[member] == state }
}

proof fn merging_keeps_future(full: Table, merged: Table, merged_as: [State], state: State) {
  require mirrors(full, merged, merged_as) and state < merged_as.size
  claim full.has_same_future(state, merged, merged_as[state])

  prove every roster: AnyRoster {
    full.accepts(state, roster.days) == merged.accepts(merged_as[state], roster.days)
  } by {
    walks_agree(full, merged, merged_as, state, roster.days, roster.days.size)
  }
}

proof fn futures_are_distinct(full: Table, merged: Table, merged_as: [State], members: [State]) {
  require mirrors(full, merged, merged_as) and partition.keeps_futures_together(full, merged_as)
  require members.size == merged.rows.size and are_members(merged_as, members)
  claim merged.has_distinct_futures()

  prove every a in 0..merged.rows.size {
    every b in 0..merged.rows.size {
      if merged.has_same_future(a, merged, b) { a == b }
    }
  } by {
    merging_keeps_future(full, merged, merged_as, members[a])
    merging_keeps_future(full, merged, merged_as, members[b])
  }
}

proof fn reached_states_stay_reached(
  full: Table,
  merged: Table,
  merged_as: [State],
  members: [State],
) {
  require full.is_closed() and mirrors(full, merged, merged_as)
  require every start in full.starts { merged.starts.has(merged_as[start]) }
  require members.size == merged.rows.size and are_members(merged_as, members)
  claim if full.has_no_unused_state() { merged.has_no_unused_state() }

  prove every state in 0..merged.rows.size {
    if full.is_reachable(members[state]) { merged.is_reachable(state) }
  } by {
    prove every start in full.starts {
      every roster: AnyRoster {
        if full.walk(start, roster.days, roster.days.size) == members[state] {
          merged.is_reachable(state)
        }
      }
    } by {
      walks_agree(full, merged, merged_as, start, roster.days, roster.days.size)
    }
  }
}

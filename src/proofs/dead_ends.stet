// Why the pruned table finds the dead ends. A doomed state runs out of days, and any other can step
// to one that isn't doomed. So a walk stays in the pruned table just if its end is endless.
part of dead_ends

// No doomed state can fill this many days.
spec fn all_end_within(lookup: Table, doomed: BitSet, days: Int) -> Bool {
  every state: State {
    if doomed.has(state) { not lookup.lasts(state, days) }
  }
}

spec fn has_way_out(lookup: Table, doomed: BitSet, state: State) -> Bool {
  state < lookup.rows.size and any duty in 0..lookup.rows[state].size {
    lookup.cell(state, duty) is some(next) and not doomed.has(next)
  }
}

proof fn cornered_state_ends(lookup: Table, doomed: BitSet, state: State, days: Int) {
  require days >= 0 and all_end_within(lookup, doomed, days)
  require not has_way_out(lookup, doomed, state)
  claim not lookup.lasts(state, days + 1)

  prove every later: AnyRoster {
    if later.days.size > days { not lookup.accepts(state, later.days) }
  } by {
    rest = AnyRoster { days: later.days[1..] }
    walk_joined(lookup, state, [later.days[0]], rest.days, rest.days.size)
  }
}

// These days lead from the state to one that isn't doomed.
spec fn way_on(lookup: Table, doomed: BitSet, state: State, days: Int) -> [Duty] {
  require lookup.is_closed() and state < lookup.rows.size and not doomed.has(state)
  require every other in 0..lookup.rows.size {
    doomed.has(other) or has_way_out(lookup, doomed, other)
  }

  claim result.size >= days
  claim lookup.walk(state, result, result.size) is some(end)
    and end < lookup.rows.size
    and not doomed.has(end)
  decreases days

  if days <= 0 { return [] }
  first = way_on(lookup, doomed, state, days - 1)
  end = lookup.walk(state, first, first.size) else return first
  duty = range_list(0, lookup.rows[end].size)
      .first_where(candidate => lookup.cell(end, candidate) is some(next) and not doomed.has(next))
    else return first
  proof walk_joined(lookup, state, first, [duty], 1)
  first + [duty]
}

proof fn others_are_endless(lookup: Table, doomed: BitSet, state: State) {
  require lookup.is_closed() and state < lookup.rows.size and not doomed.has(state)
  require every other in 0..lookup.rows.size {
    doomed.has(other) or has_way_out(lookup, doomed, other)
  }

  claim lookup.is_endless(state)

  prove every horizon: Horizon { lookup.lasts(state, horizon.days) } by {
    later = AnyRoster { days: way_on(lookup, doomed, state, horizon.days) }
    prove later.days.size >= horizon.days and lookup.accepts(state, later.days)
  }
}

// The doomed states are those that the pruned table allows nothing in.
spec fn is_pruned(lookup: Table, safe: Table) -> Bool {
  safe.rows.size == lookup.rows.size
    and safe.starts == lookup.starts
    and (every state in 0..safe.rows.size {
      lookup.is_endless(state) == any cell in safe.rows[state] { cell is not none }
    })
    and every state: State {
      every duty: Duty {
        if lookup.cell(state, duty) is some(next) and lookup.is_endless(next) {
          safe.cell(state, duty) == next
        } else {
          safe.cell(state, duty) is none
        }
      }
    }
}

proof fn pruned_walk(lookup: Table, safe: Table, start: State, roster: [Duty], count: Int) {
  require is_pruned(lookup, safe) and 0 <= count <= roster.size
  claim if lookup.walk(start, roster, count) is some(end) and lookup.is_endless(end) {
    lookup.is_endless(start) and safe.walk(start, roster, count) == end
  } else {
    not lookup.is_endless(start) or safe.walk(start, roster, count) is none
  }

  if count == 0 { return }
  pruned_walk(lookup, safe, start, roster, count - 1)
}

pub proof fn pruning_leaves_the_escapes(
  lookup: Table,
  pruning: Table?,
  start: State,
  slots: [Duties],
) {
  require lookup.is_closed() and start < lookup.rows.size and is_pruning(lookup, pruning)
  claim if pruning is some(safe) { safe.is_closed() and start < safe.rows.size }
  claim every roster: List<Duty> {
    escapes(lookup, start, slots, roster)
      == (lookup.is_endless(start) and solves(pruning else lookup, start, slots, roster))
  }

  safe = pruning else return

  prove every roster: List<Duty> {
    escapes(lookup, start, slots, roster)
      == (lookup.is_endless(start) and solves(safe, start, slots, roster))
  } by {
    pruned_walk(lookup, safe, start, roster, roster.size)
  }
}
